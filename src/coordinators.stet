// A coordinator's connection, after they have signed in.
import cores
import server/listener { Connection }
import ./needs
import ./quotas { Answers }
import ./sample { holders }
import ./state { database }
import ./survey { Survey }
import ./wire

pub fn serve(edit connection: Connection, survey: Survey) {
  wire.send(edit connection, "OK")
  loop {
    request = wire.read_request(edit connection)
    match (request.verb, request.rest) {
      ("QUOTAS", "") => send_listing(edit connection, quota_lines())
      ("NEEDED", filter) => send_needs(edit connection, survey, filter)
      else => return wire.send(edit connection, "BYE bad-command")
    }
  }
}

fn quota_lines() -> List<Text> {
  saved = database.state()
  saved.sample.tallies.map(tally => {
    counts = "completed={tally.completed} active={holders(saved.sample.active, tally.quota)}"
    "{tally.quota.name} target={tally.quota.target} {counts} free={saved.sample.free_places(tally)}"
  })
}

fn send_needs(edit connection: Connection, survey: Survey, filter: Str) {
  fixed = parse_filter(survey, filter) else return wire.send(edit connection, "ERR bad-answer")
  connection.flush()

  // A large survey takes a while, and conversations have to go on meanwhile.
  saved = database.state()
  lines = cores.compute(() => {
    needs.list(saved.sample, survey.questions, fixed)
      .map(need => { "{need.free} {wire.describe_answers(need.answers)}" })
  }) else return wire.send(edit connection, "ERR busy")

  send_listing(edit connection, lines)
}

// Reads words such as "sex=female area=rural".
fn parse_filter(survey: Survey, filter: Str) -> Answers? {
  var fixed: Answers = Map()
  for word in filter.words() {
    (name, answer) = word.cut('=')
    question = try survey.question(name)
    if fixed.has(question.name) { return none }
    fixed[question.name] = try question.answer(try answer)
  }

  fixed
}

fn send_listing(edit connection: Connection, lines: [Text]) {
  wire.send(edit connection, "OK {lines.size}")
  for line in lines { wire.send(edit connection, line) }
}
