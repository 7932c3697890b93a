// A caller's connection: the screening questions, and then the interview.
import server/listener { Connection }
import ./codes { Code }
import ./doorway
import ./memory
import ./quotas { Answers }
import ./relay
import ./sample { Refusal }
import ./state
import ./survey { Question, Survey }
import ./wire
import ./words { Name }

pub fn call(edit connection: Connection, survey: Survey, spoken: Str) {
  language = survey.language(spoken) else return wire.send(edit connection, "BYE bad-language")

  var answers: Answers = Map()
  for question in survey.questions {
    if memory.is_exhausted(state.reserve()) { return wire.send(edit connection, "BYE down") }
    answers[question.name] = ask(edit connection, question, language) else return
  }

  code = state.admit(language, answers) catch e {
    return wire.send(edit connection, match e {
      Refusal(refusal) => "BYE {refusal.name}"
      state.Down(_) => "BYE down"
    })
  }

  attend(edit connection, code)
}

// Asks until it gets one of the question's answers. Returns none if the call is over.
fn ask(edit connection: Connection, question: Question, language: Name) -> Name? {
  loop {
    choices = question.answers.join(",")
    wire.send(edit connection, "ASK {question.name} {choices} {question.prompts[language]}")
    request = wire.read_request(edit connection)
    if request.verb != "ANSWER" {
      wire.send(
        edit connection,
        if request.verb == "QUIT" { "BYE withdrawn" } else { "BYE bad-command" },
      )
      return none
    }

    if question.answer(request.rest) is some(answer) { return answer }
    wire.send(edit connection, "ERR bad-answer")
  }
}

pub fn resume(edit connection: Connection, digits: Str) {
  given = codes.parse(digits)
  match (doorway.check_code(connection.socket, given), given) {
    (:valid, some(code)) => attend(edit connection, code)
    (:valid, none) | (:invalid, _) => wire.send(edit connection, "BYE bad-code")
    (:try_later, _) => wire.send(edit connection, "BYE busy")
  }
}

fn attend(edit connection: Connection, code: Code) {
  // **A code is given out only while its interview is on disk.**
  claim before codes.digits(shown) { shown == code and relay.seat_caller(code) returned some(_) }

  seat = relay.seat_caller(code) else return wire.send(edit connection, "BYE bad-code")
  wire.send(edit connection, "HELD {codes.digits(code)}")

  while relay.next_request(edit connection, seat) is some(request) {
    reply = match (request.verb, request.rest) {
      ("SAY", text) => relay.say(seat, text)
      ("QUIT", "") => relay.finish(seat, :withdrawn)
      else => return wire.send(edit connection, "BYE bad-command")
    }

    wire.send(edit connection, reply)
  }
}
