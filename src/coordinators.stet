// A coordinator's connection, after they have signed in.
import cores
import server/listener { Connection }
import ./needs
import ./sample { holders }
import ./state { database }
import ./survey { Question, Survey }
import ./wire

pub fn serve(edit connection: Connection, survey: Survey) {
  wire.send(edit connection, "OK")
  loop {
    request = wire.read_request(edit connection)
    match (request.verb, request.rest) {
      ("QUOTAS", "") => send_quotas(edit connection)
      ("NEEDED", filter) => send_needs(edit connection, survey, filter)
      else => return wire.send(edit connection, "BYE bad-command")
    }
  }
}

fn send_quotas(edit connection: Connection) {
  saved = database.state()
  wire.send(edit connection, "OK {saved.sample.tallies.size}")
  for tally in saved.sample.tallies {
    counts = "completed={tally.completed} active={holders(saved.sample.active, tally.quota)}"
    free = saved.sample.free_places(tally)
    wire.send(
      edit connection,
      "{tally.quota.name} target={tally.quota.target} {counts} free={free}",
    )
  }
}

fn send_needs(edit connection: Connection, survey: Survey, filter: Str) {
  questions =
    narrow(survey.questions, filter) else return wire.send(edit connection, "ERR bad-answer")
  connection.flush()

  // A large survey takes a while, and conversations have to go on meanwhile.
  saved = database.state()
  needed = cores.compute(() => needs.list(saved.sample, questions))
    else return wire.send(edit connection, "ERR busy")

  wire.send(edit connection, "OK {needed.size}")
  for need in needed {
    answers = needs.combination(questions, need.position)
    wire.send(edit connection, "{need.free} {wire.describe_answers(answers)}")
  }
}

// Leaves just one answer to each question that's in a filter such as "sex=female area=rural".
fn narrow(questions: [Question], filter: Str) -> List<Question>? {
  var narrowed = copy questions
  for word in filter.words() {
    (name, answer) = word.cut('=')
    edit question = narrowed.first_where(each => each.name == name) else return none
    question.answers = [try question.answer(try answer)]
  }

  narrowed
}
