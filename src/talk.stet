// Greets each connection, and finds out from its first line what kind of client it is.
import net
import server/config
import server/listener { Connection }
import ./callers
import ./coordinators
import ./doorway { CallsPerHour }
import ./interviewers
import ./relay
import ./state
import ./survey { Survey }
import ./wire
import ./words

// A connection has no memory limit of its own, since saving a change charges it for a copy of the
// whole sample. What a client can send or have queued is bounded, and so is the survey.
pub const options: listener.Options = listener.Options {
  idle_timeout: 5m,
  request_read_timeout: 1m,
  shutdown_timeout: 4s,
  files_per_connection: 0,
}

pub data Setup {
  survey: Survey,
  interviewers: config.Tokens,
  coordinators: config.Tokens,
  calls_per_hour: CallsPerHour,
}

// Whether this connection has given one of these tokens.
spec fn has_shown(tokens: config.Tokens) -> Bool {
  doorway.check_token(tokens: tokens) returned :valid(_)
}

pub fn handle_connection(edit connection: Connection, setup: Setup) {
  // **Interviewers never see the caller's network address.** Outside the doorway, the code that
  // serves clients can only read and write lines, so it has no address to pass on.
  claim never uses network except [
    Connection.send,
    Connection.flush,
    Connection.read_line,
    Connection.read_line_or,
    doorway.check_token,
    doorway.check_code,
    doorway.may_call,
  ]

  // **Only interviewers can hear a caller or complete an interview, and only coordinators can see
  // the counts and the records.**
  claim before relay.seat_interviewer(_) { has_shown(setup.interviewers) }
  claim before state.end(_, outcome) { outcome is :withdrawn or has_shown(setup.interviewers) }
  claim before state.set_note(_, _) { has_shown(setup.interviewers) }
  claim before state.correct(_, _) { has_shown(setup.interviewers) }
  claim before coordinators.serve(_, _, _) { has_shown(setup.coordinators) }

  // The name for a record comes from the token, so it can't be a caller's code or address.
  claim before state.end(_, outcome) {
    if outcome is :completed_by(word) {
      any words.as_one_word(name) returned word_made {
        word_made == word and doorway.check_token(tokens: setup.interviewers) returned :valid(name)
      }
    }
  }

  // A caller is seated only on the interview that they've started, or whose code they gave.
  claim before relay.seat_caller(code) {
    state.admit returned code or doorway.check_code(code: some(code)) returned :valid
  }

  wire.send(edit connection, "HELLO {setup.survey.languages.join(",")}")
  request = wire.read_request(edit connection)
  match request.verb {
    "CALL" => if doorway.may_call(connection.socket, setup.calls_per_hour) {
      callers.call(edit connection, setup.survey, request.rest)
    } else {
      wire.send(edit connection, "BYE busy")
    }
    "RESUME" => callers.resume(edit connection, request.rest)
    "INTERVIEWER" => {
      (token, languages) = request.rest.cut(' ')
      if sign_in(edit connection, token, setup.interviewers) is some(name) {
        interviewers.serve(
          edit connection,
          setup.survey,
          words.as_one_word(name),
          languages else "",
        )
      }
    }
    "COORDINATOR" => if sign_in(edit connection, request.rest, setup.coordinators) is not none {
      names = setup.interviewers.names().map(name => words.as_one_word(name))
      coordinators.serve(edit connection, setup.survey, names)
    }
    else => wire.send(edit connection, "BYE bad-command")
  }
}

// Returns the name on the token. If it returns none, the client has been told why.
fn sign_in(edit connection: Connection, token: Str, tokens: config.Tokens) -> Text? {
  match doorway.check_token(connection.socket, token, tokens) {
    :valid(name) => return name
    :invalid => wire.send(edit connection, "BYE bad-token")
    :try_later => wire.send(edit connection, "BYE busy")
  }

  none
}

pub fn send_goodbye(socket: net.Conn, reason: listener.EndReason) {
  word = match reason {
    :full => "busy"
    :idle => "idle"
    :draining => "restarting"
    :too_long => "too-long"
    :stopped(_) | :closed | :aborted => return
  }

  _ = Net.write(socket, "BYE {word}\n")
}
