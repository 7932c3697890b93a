// A coordinator's connection, after they have signed in.
import server/listener { Connection }
import ./lists { NoList }
import ./needs
import ./pairs { parse_needed_filter }
import ./query { Query, Vocabulary }
import ./records { Record }
import ./sample { Refusal, holders }
import ./state { Down, database }
import ./survey { Survey }
import ./wire
import ./words { Name }

// `interviewers` has their names as a record would show them.
pub fn serve(edit connection: Connection, survey: Survey, interviewers: [Text]) {
  wire.send(edit connection, "OK")
  loop {
    request = wire.read_request(edit connection)
    match (request.verb, request.rest) {
      ("QUOTAS", "") => send_quotas(edit connection)
      ("NEEDED", filter) => send_needs(edit connection, survey, filter)
      ("SAMPLE", filters) => send_records(edit connection, survey, interviewers, filters)
      ("COUNT", fields) => send_counts(edit connection, survey, interviewers, fields)
      ("STRIKE", rest) => wire.send(edit connection, strike(rest))
      ("RESTORE", digits) => wire.send(edit connection, restore(digits))
      else => return wire.send(edit connection, "BYE bad-command")
    } catch NoList(why) {
      wire.send(edit connection, "ERR {why.word}")
    }
  }
}

fn send_quotas(edit connection: Connection) {
  saved = database.state()
  wire.send(edit connection, "OK {saved.sample.tallies.size}")
  for tally in saved.sample.tallies {
    counts = "completed={tally.completed} active={holders(saved.sample.active, tally.quota)}"
    free = saved.sample.free_places(tally)
    wire.send(
      edit connection,
      "{tally.quota.name} target={tally.quota.target} {counts} free={free}",
    )
  }
}

fn send_needs(edit connection: Connection, survey: Survey, filter: Str) {
  connection.flush()
  found = lists.make(saved => {
    chosen = parse_needed_filter(survey, filter) else fail NoList.bad_answer
    narrowed = needs.narrow(survey.questions, chosen)
    (needs.list(saved.sample, narrowed), narrowed)
  })

  (needed, questions) = found.value
  lists.send(edit connection, needed, need => {
    "{need.free} {wire.describe_answers(needs.combination(questions, need.position))}"
  })
}

// ## The register

// Every line comes from one saved state, however long the coordinator takes to read them.
fn send_records(edit connection: Connection, survey: Survey, interviewers: [Text], filters: Str) {
  connection.flush()
  found = lists.make(saved => {
    known = Vocabulary { survey, interviewers, register: saved.register }
    asked = Query.parse_filters(known, filters) else fail NoList.bad_answer
    (asked.find(saved.register), copy saved.register)
  })

  (numbers, register) = found.value
  lists.send(edit connection, numbers, number => {
    describe_record(number, register.get(number) else panic("it was found in this state"))
  })
}

fn describe_record(number: Int, record: Record) -> Text {
  answers = wire.describe_answers(record.answers)
  status: Text = if record.struck_for is some(reason) { "struck:{reason}" } else { "counted" }
  "{number} {status} {record.day} {record.interviewer} {record.language} {answers}"
}

fn send_counts(edit connection: Connection, survey: Survey, interviewers: [Text], fields: Str) {
  connection.flush()
  lines = lists.make(saved => {
    known = Vocabulary { survey, interviewers, register: saved.register }
    asked = Query.parse(known, fields) else fail NoList.bad_answer
    asked.count(saved.register)
  })

  lists.send(edit connection, lines.value, line => line)
}

// Returns the reply.
fn strike(rest: Str) -> Text {
  claim (result == "OK") == state.strike returned _

  (digits, word) = rest.cut(' ')
  number = find_record(digits) else return "ERR no-record"
  reason = Name.of(word else "") else return "ERR bad-text"
  state.strike(number, reason) catch _ { return "ERR down" }
  "OK"
}

// Returns the reply.
fn restore(digits: Str) -> Text {
  claim (result == "OK") == state.restore returned _

  number = find_record(digits) else return "ERR no-record"
  state.restore(number) catch e {
    return match e {
      Refusal(refusal) => "ERR {refusal.name}"
      Down(_) => "ERR down"
    }
  }

  "OK"
}

// A record is never removed, so a later change will still find it.
fn find_record(digits: Str) -> Int? {
  number = try digits.parse_digits(10)
  if database.state().register.has(number) { number } else { none }
}
