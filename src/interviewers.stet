// An interviewer's connection, after they have signed in.
import server/listener { Connection }
import ./pairs { parse_corrections }
import ./quotas { Answers }
import ./relay { Seat }
import ./sample { Refusal, Sample }
import ./state
import ./survey { Survey }
import ./switchboard { Switchboard }
import ./wire
import ./words { Name, Note }

pub fn serve(edit connection: Connection, survey: Survey, name: Str, spoken: Str) {
  // **An interviewer is never shown the code.** They're sent only fixed lines and their notices.
  claim before wire.send(_, line) { wire.is_fixed(line) or relay.describe returned line }
  claim never uses network except [wire.send, Connection.read_line_or]

  languages =
    parse_languages(survey, spoken) else return wire.send(edit connection, "BYE bad-language")
  seat = relay.seat_interviewer(languages)
  wire.send(edit connection, "OK")

  while relay.next_request(edit connection, seat) is some(request) {
    reply = match (request.verb, request.rest) {
      ("READY", "") => make_ready(seat)
      ("SAY", text) => relay.say(seat, text)
      ("NOTE", text) => save_note(seat, text)
      ("CORRECT", pairs) => correct(seat, survey, pairs)
      ("DONE", "") => relay.finish(seat, :completed_by(name))
      ("CANCEL", "") => relay.finish(seat, :canceled)
      else => return wire.send(edit connection, "BYE bad-command")
    }

    wire.send(edit connection, reply)
  }
}

fn parse_languages(survey: Survey, spoken: Str) -> List<Name>? {
  var languages = List<Name>()
  for word in spoken.split(',') { languages.push(try survey.language(word)) }
  languages
}

fn make_ready(seat: Seat) -> Text {
  relay.change((board, sample) => board.make_ready(sample, seat.client)) catch obstacle {
    return "ERR {obstacle.name}"
  }

  "OK"
}

fn save_note(seat: Seat, text: Str) -> Text {
  claim before Sample.set_note(_, _, saved) { saved == text }

  note = Note.of(text) else return "ERR bad-text"
  code = relay.record_activity(seat) else return "ERR no-interview"
  is_saved = state.set_note(code, note) catch _ { return "ERR down" }
  if is_saved { "OK" } else { "ERR no-interview" }
}

fn correct(seat: Seat, survey: Survey, pairs: Str) -> Text {
  // **It corrects only this interviewer's own interview,** and with the pairs that they sent.
  claim before Sample.correct(_, code, saved) {
    Switchboard.record_activity(client: seat.client) returned some(code)
      and any parse_corrections(_, text) returned some(parsed) {
        text == pairs and identical(parsed, saved)
      }
  }

  claim (result == "OK") == state.correct returned true

  corrections = parse_corrections(survey, pairs) else return "ERR bad-answer"
  is_saved = save_corrections(seat, corrections) catch e {
    return match e {
      Refusal(refusal) => "ERR {refusal.name}"
      state.Down(_) => "ERR down"
    }
  }

  if is_saved { "OK" } else { "ERR no-interview" }
}

// Returns false if this interviewer has no interview.
fn save_corrections(seat: Seat, corrections: Answers) -> Bool {
  // The activity comes before the save, or the interview could expire during it. A refusal undoes
  // the activity here. The save checks again, since someone else may take the place first.
  code = relay.change((board, sample) => {
    own = try board.record_activity(seat.client)
    if sample.active.has(own) { _ = sample.check_correction(own, corrections) }
    some(own)
  }) else return false

  state.correct(code, corrections)
}
