// Reading requests and sending replies, for every kind of client.
import server/listener { Connection }
import ./quotas { Answers }
import ./words

pub const max_line_size = 2 * words.max_speech_size

// A line's first word, and whatever follows the space after it.
pub data Request { verb: Text, rest: Text }

pub fn parse(line: [u8]) -> Request {
  text = line.utf8_lossy()
  (verb, rest) = text.cut(' ')
  Request { verb, rest: rest else "" }
}

pub fn read_request(edit connection: Connection) -> Request {
  connection.mark_idle()  // A shutdown doesn't wait for a connection that is between requests.
  parse(connection.read_line(max_line_size))
}

pub fn send(edit connection: Connection, line: Str) {
  claim before Connection.send(_, bytes) { bytes == "{line}\n".bytes }

  connection.send("{line}\n")
}

// The lines that are always spelled the same, and so have no room for a secret.
pub spec fn is_fixed(line: Str) -> Bool {
  line is "OK" | "WAITING" | "CONNECTED" | "RESUMED" | "DROPPED"
    or line is "ERR alone" | "ERR backlog" | "ERR bad-text" | "ERR busy" | "ERR down"
      | "ERR no-interview" | "ERR bad-answer" | "ERR full" | "ERR unneeded"
    or line is "BYE bad-command" | "BYE bad-language" | "BYE idle" | "BYE replaced"
    or line is "BYE completed" | "BYE canceled" | "BYE withdrawn" | "BYE expired"
    or line is "ENDED completed" | "ENDED canceled" | "ENDED withdrawn" | "ENDED expired"
}

pub fn describe_answers(answers: Answers) -> Text {
  answers.map((question, answer) => "{question}={answer}").join(" ")
}
