// Reading requests and sending replies, for every kind of client.
import server/listener { Connection }
import ./quotas { Answers }
import ./words

pub const max_line_size = 2 * words.max_speech_size

// A line's first word, and whatever follows the space after it.
pub data Request { verb: Text, rest: Text }

// A line that isn't UTF-8 has no verb, so it's treated as an unknown command.
pub fn parse(line: [u8]) -> Request {
  (verb, rest) = (line.utf8() else "").cut(' ')
  Request { verb, rest: rest else "" }
}

pub fn read_request(edit connection: Connection) -> Request {
  connection.mark_idle()  // A shutdown doesn't wait for a connection that is between requests.
  parse(connection.read_line(max_line_size))
}

pub fn send(edit connection: Connection, line: Str) { connection.send("{line}\n") }

pub fn describe_answers(answers: Answers) -> Text {
  answers.map((question, answer) => "{question}={answer}").join(" ")
}
