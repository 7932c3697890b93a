// A coordinator's connection, after they have signed in.
import cores
import tasks
import server/listener { Connection }
import ./memory
import ./needs
import ./pairs { parse_needed_filter }
import ./query { Query, Vocabulary }
import ./records { Record }
import ./sample { Full, holders }
import ./state { Down, State, database }
import ./survey { Survey }
import ./wire
import ./words { Name }

const bytes_per_batch = 8 << 10

data BadAnswer {}

// `interviewers` has their names as a record would show them.
pub fn serve(edit connection: Connection, survey: Survey, interviewers: [Text]) {
  wire.send(edit connection, "OK")
  loop {
    request = wire.read_request(edit connection)
    match (request.verb, request.rest) {
      ("QUOTAS", "") => send_quotas(edit connection)
      ("NEEDED", filter) => send_needs(edit connection, survey, filter)
      ("SAMPLE", filters) => send_records(edit connection, survey, interviewers, filters)
      ("COUNT", fields) => send_counts(edit connection, survey, interviewers, fields)
      ("STRIKE", rest) => wire.send(edit connection, strike(rest))
      ("RESTORE", digits) => wire.send(edit connection, restore(digits))
      else => return wire.send(edit connection, "BYE bad-command")
    }
  }
}

fn send_quotas(edit connection: Connection) {
  saved = database.state()
  wire.send(edit connection, "OK {saved.sample.tallies.size}")
  for tally in saved.sample.tallies {
    counts = "completed={tally.completed} active={holders(saved.sample.active, tally.quota)}"
    free = saved.sample.free_places(tally)
    wire.send(
      edit connection,
      "{tally.quota.name} target={tally.quota.target} {counts} free={free}",
    )
  }
}

fn send_needs(edit connection: Connection, survey: Survey, filter: Str) {
  found = work_out(edit connection, saved => {
    narrowed = needs.narrow(survey.questions, try parse_needed_filter(survey, filter))
    (needs.list(saved.sample, narrowed), narrowed)
  }) else return

  (needed, questions) = found.value
  send_list(edit connection, needed, need => {
    "{need.free} {wire.describe_answers(needs.combination(questions, need.position))}"
  })
}

// ## The register

// Every line comes from one saved state, however long the coordinator takes to read them.
fn send_records(edit connection: Connection, survey: Survey, interviewers: [Text], filters: Str) {
  found = work_out(edit connection, saved => {
    known = Vocabulary { survey, interviewers, register: saved.register }
    ((try Query.parse_filters(known, filters)).find(saved.register), copy saved.register)
  }) else return

  (numbers, register) = found.value
  send_list(edit connection, numbers, number => {
    describe_record(number, register.get(number) else panic("it was found in this state"))
  })
}

fn describe_record(number: Int, record: Record) -> Text {
  answers = wire.describe_answers(record.answers)
  status: Text = if record.struck_for is some(reason) { "struck:{reason}" } else { "counted" }
  "{number} {status} {record.day} {record.interviewer} {record.language} {answers}"
}

fn send_counts(edit connection: Connection, survey: Survey, interviewers: [Text], fields: Str) {
  lines = work_out(edit connection, saved => {
    known = Vocabulary { survey, interviewers, register: saved.register }
    (try Query.parse(known, fields)).count(saved.register)
  }) else return

  send_list(edit connection, lines.value, line => line)
}

// Returns the reply.
fn strike(rest: Str) -> Text {
  claim (result == "OK") == state.strike returned _

  (digits, word) = rest.cut(' ')
  number = find_record(digits) else return "ERR no-record"
  reason = Name.of(word else "") else return "ERR bad-text"
  state.strike(number, reason) catch _ { return "ERR down" }
  "OK"
}

// Returns the reply.
fn restore(digits: Str) -> Text {
  claim (result == "OK") == state.restore returned _

  number = find_record(digits) else return "ERR no-record"
  state.restore(number) catch e {
    return match e {
      Full(_) => "ERR full"
      Down(_) => "ERR down"
    }
  }

  "OK"
}

// A record is never removed, so a later change will still find it.
fn find_record(digits: Str) -> Int? {
  number = try digits.parse_digits(10)
  if database.state().register.has(number) { number } else { none }
}

// ## Long lists

// Makes a list from the saved state while calls go on. `make` returns none if the request isn't
// acceptable. If this returns none, the coordinator has been told why.
fn work_out<T: Copy + Owned>(
  edit connection: Connection,
  make: pure fn(State) -> T? allowing tasks.Pauses,
) -> Frozen<T>? {
  connection.flush()
  made = memory.make_list(state.reserve, () => {
    saved = database.state()
    cores.compute(() => Frozen.of(make(saved.value) else fail BadAnswer {}))
  }) catch e {
    wire.send(edit connection, match e {
      BadAnswer(_) => "ERR bad-answer"
      memory.Shortage(_) => "ERR no-memory"
    })

    return none
  }

  if made is none { wire.send(edit connection, "ERR busy") }
  made
}

// Makes each batch of lines only when the last has been sent, and lets calls go on between them.
fn send_list<T>(edit connection: Connection, items: [T], describe: fn(T) -> Text) {
  var batch = "OK {items.size}"
  for item in items {
    if batch.size < bytes_per_batch {
      batch.add("\n{describe(item)}")
    } else {
      wire.send(edit connection, replace(edit batch, describe(item)))
      if not tasks.yield_now() { fail listener.EndReason.aborted }
    }
  }

  wire.send(edit connection, batch)
}
