// Joins the connections of callers and interviewers to the switchboard and the saved sample.
import shared_state { SharedState }
import tasks
import server/listener { Connection }
import ./codes { Code }
import ./outcomes { OutcomeWithName }
import ./sample { Interview, Sample }
import ./state { database }
import ./switchboard { ClientId, Notice, Switchboard }
import ./wire { Request }
import ./words { Name, Speech }

const notice_added = tasks.Notify.new()

pub shared port Board = SharedState<Switchboard>

pub fn new(longest_life: Duration) -> SharedState<Switchboard> {
  shared_state.new(Switchboard.new(longest_life), Switchboard.visit_tables)
}

// Changes the switchboard in the light of the saved sample, and wakes whoever was told something.
pub fn change<T: Owned, E>(apply: pure fn(edit Switchboard, Sample) -> T fails E) -> T {
  saved = database.state()
  shared_state.change(Board, (board, tx) => {
    board.advance_to(Clock.monotonic())
    value = apply(edit board, saved.sample)
    for client in board.take_notified() { tx.wake_all(notice_added.derive(Int(client))) }
    value
  })
}

// A client's place on the switchboard, which it gives up however its connection ends.
pub unique type Seat { pub readonly client: ClientId } cleanup leave(client)

// Returns none if the interview is over.
pub fn seat_caller(code: Code) -> Seat? {
  claim if result is some(seat) {
    Switchboard.add_caller(code: code) returned some(seat.client)
  }

  Seat { client: try change((board, sample) => board.add_caller(sample, code)) }
}

pub fn seat_interviewer(languages: [Name]) -> Seat {
  Seat { client: change((board, _) => board.add_interviewer(languages)) }
}

fn leave(client: ClientId) {
  change((board, sample) => board.remove_client(sample, client))
}

// Sends a client's notices until it makes a request. Returns none after a notice that's a goodbye.
pub fn next_request(edit connection: Connection, seat: Seat) -> Request? {
  // A connection gets only its own notices.
  claim before Switchboard.take_notices(_, owner) { owner == seat.client }
  claim before describe(notice) {
    any Switchboard.take_notices(_, _) returned notices {
      any taken in notices { identical(taken, notice) }
    }
  }

  client = seat.client
  connection.idle_timeout = forever  // It may only be listening.
  loop {
    for notice in change((board, _) => board.take_notices(client)) {
      line = describe(notice)
      wire.send(edit connection, line)
      if line.starts_with("BYE ") { return none }
    }

    connection.mark_idle()
    line = connection.read_line_or(
      wire.max_line_size,
      notice_added.derive(Int(client)),
      () => shared_state.read(Board, board => board.has_notices(client)),
    ) else continue
    return wire.parse(line)
  }
}

fn describe(notice: Notice) -> Text {
  // Only speech and a saved interview have any text of their own, and neither is made from a code.
  claim match notice {
    :said(speech) => result == "SAID {speech}"
    :interview(interview) => result == describe_interview(interview)
    else => wire.is_fixed(result)
  }

  match notice {
    :said(speech) => "SAID {speech}"
    :waiting => "WAITING"
    :connected => "CONNECTED"
    :over(outcome) => "BYE {outcome.name}"
    :replaced => "BYE replaced"
    :interview(interview) => describe_interview(interview)
    :resumed => "RESUMED"
    :dropped => "DROPPED"
    :ended(outcome) => "ENDED {outcome.name}"
    :unresponsive => "BYE idle"
  }
}

fn describe_interview(interview: Interview) -> Text {
  answers = wire.describe_answers(interview.answers)
  line = "INTERVIEW {interview.number} {interview.language} {answers}"
  if interview.note is some(note) { "{line}\nNOTE {note}" } else { line }
}

// ## Requests that both sides can make

// Returns the reply.
pub fn say(seat: Seat, text: Str) -> Text {
  claim before Switchboard.say(_, speaker, said) { speaker == seat.client and said == text }

  speech = Speech.of(text) else return "ERR bad-text"
  change((board, _) => board.say(seat.client, speech)) catch obstacle {
    return "ERR {obstacle.name}"
  }

  "OK"
}

// Ends the interview that a client is in, and returns the reply.
pub fn finish(seat: Seat, outcome: OutcomeWithName) -> Text {
  // It ends only this client's interview, and confirms that only once it's on disk.
  claim before state.end(ending, saved) {
    saved == outcome
      and any Switchboard.record_activity(_, client) returned some(code) {
        client == seat.client and ending == [code]
      }
  }

  claim (result == "OK") == any state.end(_, _) returned ended { not ended.is_empty() }

  code = record_activity(seat) else return "ERR no-interview"
  ended = end([code], outcome) catch _ { return "ERR down" }
  if ended.is_empty() { "ERR no-interview" } else { "OK" }
}

pub fn record_activity(seat: Seat) -> Code? {
  change((board, _) => board.record_activity(seat.client))
}

// If two tasks end an interview at once, the store decides between them, and only the one that
// ended it tells its two sides.
fn end(ending: [Code], outcome: OutcomeWithName) -> List<Code> {
  // **The outcome that they're told is the one that has been saved.**
  claim before Switchboard.end_call(_, code, told) {
    any state.end(_, saved) returned ended { saved.without_name() == told and ended.has(code) }
  }

  ended = state.end(ending, outcome)
  change((board, _) => for code in ended { board.end_call(code, outcome.without_name()) })
  ended
}

// ## Expiry

// Runs until it's canceled.
pub fn expire_interviews(hold: Duration) {
  while tasks.sleep(1s) is :woke {
    tasks.isolated(() => expire_due(hold)) catch why { Log.line("a sweep failed: {why}") }
  }
}

fn expire_due(hold: Duration) {
  // What's ended is what the sweep has marked.
  claim before state.end(ending, outcome) {
    outcome is :expired
      and any Switchboard.sweep(_, _, time) returned due { time == hold and due == ending }
  }

  // A stop takes everybody off the line, and nobody can come back to keep an interview going.
  if listener.is_stopping() { return }

  change((board, sample) => board.dismiss_unresponsive(sample))
  due = change((board, sample) => board.sweep(sample, hold))
  if due.is_empty() { return }
  _ = end(due, :expired) catch _ { return }  // They're still due, so the next sweep tries again.
}
