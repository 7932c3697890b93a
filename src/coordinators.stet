// A coordinator's connection, after they have signed in.
import cores
import tasks
import server/listener { Connection }
import ./needs
import ./query { Query, Vocabulary }
import ./records { Record }
import ./sample { Full, holders }
import ./state { Down, database }
import ./survey { Question, Survey }
import ./wire
import ./words { Name }

const lines_per_batch = 100

// `interviewers` has their names as a record would show them.
pub fn serve(edit connection: Connection, survey: Survey, interviewers: [Text]) {
  wire.send(edit connection, "OK")
  loop {
    request = wire.read_request(edit connection)
    match (request.verb, request.rest) {
      ("QUOTAS", "") => send_quotas(edit connection)
      ("NEEDED", filter) => send_needs(edit connection, survey, filter)
      ("SAMPLE", filters) => send_records(edit connection, survey, interviewers, filters)
      ("COUNT", fields) => send_counts(edit connection, survey, interviewers, fields)
      ("STRIKE", rest) => wire.send(edit connection, strike(rest))
      ("RESTORE", digits) => wire.send(edit connection, restore(digits))
      else => return wire.send(edit connection, "BYE bad-command")
    }
  }
}

fn send_quotas(edit connection: Connection) {
  saved = database.state()
  wire.send(edit connection, "OK {saved.sample.tallies.size}")
  for tally in saved.sample.tallies {
    counts = "completed={tally.completed} active={holders(saved.sample.active, tally.quota)}"
    free = saved.sample.free_places(tally)
    wire.send(
      edit connection,
      "{tally.quota.name} target={tally.quota.target} {counts} free={free}",
    )
  }
}

fn send_needs(edit connection: Connection, survey: Survey, filter: Str) {
  questions =
    narrow(survey.questions, filter) else return wire.send(edit connection, "ERR bad-answer")
  connection.flush()

  // A large survey takes a while, and conversations have to go on meanwhile.
  saved = database.state()
  needed = cores.compute(() => needs.list(saved.sample, questions))
    else return wire.send(edit connection, "ERR busy")

  wire.send(edit connection, "OK {needed.size}")
  for need in needed {
    answers = needs.combination(questions, need.position)
    wire.send(edit connection, "{need.free} {wire.describe_answers(answers)}")
  }
}

// Leaves just one answer to each question that's in a filter such as "sex=female area=rural".
fn narrow(questions: [Question], filter: Str) -> List<Question>? {
  var narrowed = copy questions
  for word in filter.words() {
    (name, answer) = word.cut('=')
    edit question = narrowed.first_where(each => each.name == name) else return none
    question.answers = [try question.answer(try answer)]
  }

  narrowed
}

// ## The register

// Every line comes from one saved state, however long the coordinator takes to read them.
fn send_records(edit connection: Connection, survey: Survey, interviewers: [Text], filters: Str) {
  saved = database.state()
  numbers = work_out(edit connection, () => {
    known = Vocabulary { survey, interviewers, register: saved.register }
    (try Query.parse_filters(known, filters)).find(saved.register)
  }) else return

  send_list(edit connection, numbers, number => {
    describe_record(number, saved.register.get(number) else panic("it was found in this state"))
  })
}

fn describe_record(number: Int, record: Record) -> Text {
  answers = wire.describe_answers(record.answers)
  status: Text = if record.struck_for is some(reason) { "struck:{reason}" } else { "counted" }
  "{number} {status} {record.day} {record.interviewer} {record.language} {answers}"
}

fn send_counts(edit connection: Connection, survey: Survey, interviewers: [Text], fields: Str) {
  saved = database.state()
  lines = work_out(edit connection, () => {
    known = Vocabulary { survey, interviewers, register: saved.register }
    (try Query.parse(known, fields)).count(saved.register)
  }) else return

  send_list(edit connection, lines, line => line)
}

// Makes a list while calls go on. `make` returns none if the request isn't acceptable. If this
// returns none, the coordinator has been told why.
fn work_out<T: Copy + Owned>(
  edit connection: Connection,
  make: pure fn() -> List<T>? allowing tasks.Pauses,
) -> List<T>? {
  connection.flush()
  match cores.compute(make) {
    some(some(items)) => return items
    some(none) => wire.send(edit connection, "ERR bad-answer")
    none => wire.send(edit connection, "ERR busy")
  }

  none
}

// Makes each batch of lines only when the last has been sent, and lets calls go on between them.
fn send_list<T>(edit connection: Connection, items: [T], describe: fn(T) -> Text) {
  wire.send(edit connection, "OK {items.size}")
  for batch in items.chunks(lines_per_batch) {
    wire.send(edit connection, batch.map(item => describe(item)).join("\n"))
    if not tasks.yield_now() { fail listener.EndReason.aborted }
  }
}

// Returns the reply.
fn strike(rest: Str) -> Text {
  claim (result == "OK") == state.strike returned _

  (digits, word) = rest.cut(' ')
  number = find_record(digits) else return "ERR no-record"
  reason = Name.of(word else "") else return "ERR bad-text"
  state.strike(number, reason) catch _ { return "ERR down" }
  "OK"
}

// Returns the reply.
fn restore(digits: Str) -> Text {
  claim (result == "OK") == state.restore returned _

  number = find_record(digits) else return "ERR no-record"
  state.restore(number) catch e {
    return match e {
      Full(_) => "ERR full"
      Down(_) => "ERR down"
    }
  }

  "OK"
}

// A record is never removed, so a later change will still find it.
fn find_record(digits: Str) -> Int? {
  number = try digits.parse_digits(10)
  if database.state().register.has(number) { number } else { none }
}
