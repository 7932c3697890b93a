// Helpers for the tests that run the real main on a simulated network, disk and clock.
import fake_net
import net
import server/scenarios { Reply, close, wait, write_bytes, write_bytes_until }

pub const interviewer_token = "interviewer-token-0001"
pub const joes_token = "interviewer-token-0002"
pub const coordinator_token = "coordinator-token-0001"

// Women under thirty are in two quotas, older men are in none, and children are shut out.
pub const survey_file = """
  \{
    "languages": ["en", "lg"],
    "hold_minutes": 10,
    "questions": [
      \{"name": "age", "answers": ["child", "young", "old"], "prompts": \{"en": "Age?", "lg": "Emyaka?"}},
      \{"name": "sex", "answers": ["f", "m"], "prompts": \{"en": "Sex?", "lg": "Ekikula?"}}
    ],
    "quotas": [
      \{"name": "children", "target": 0, "group": \{"age": ["child"]}},
      \{"name": "young", "target": 2, "group": \{"age": ["young"]}},
      \{"name": "women", "target": 3, "group": \{"sex": ["f"]}}
    ]
  }
  """

const example_file: [u8] = embed "../survey.example.json"

// The example survey, with settings such as `"hold_minutes": 10,` added.
pub fn example_survey(settings: Str = "") -> Text {
  example_file.utf8_lossy().replace(`"languages"`, "{settings} \"languages\"")
}

// The usual caller on the example survey, who is in under-thirty, rural-women and gulu.
pub const gulu_woman = "en 18-29 female gulu rural"

pub fn wait_until(time: MonotonicTime) { wait(time - Clock.monotonic()) }

// Sends a line on the named connection, which stays open, and returns the lines that arrive.
// If the server then closes the connection, they end with " [closed]".
pub fn send(connection: Str, line: Str) -> Text { exchange(connection, "{line}\n") }

pub fn receive(connection: Str) -> Text { exchange(connection, "") }

// Like `send`, but goes on listening for long enough that a slow disk has finished.
pub fn send_and_listen(connection: Str, line: Str) -> Text {
  describe(write_bytes_until(connection, "{line}\n", 15s, _ => false))
}

fn exchange(connection: Str, text: Str) -> Text { describe(write_bytes(connection, text, 1s)) }

fn describe(reply: Reply) -> Text {
  lines = reply.bytes().utf8_lossy()
  if reply.is_closed() { "{lines.trim_end()} [closed]" } else { lines.trim_end() }
}

// Opens the named connection, and sends its first line after the greeting.
pub fn dial(connection: Str, line: Str) -> Text {
  expect receive(connection) == "HELLO en,lg"
  send(connection, line)
}

// Sends lines from an Internet address, and returns the last line before the server closes.
pub fn last_line_from(address: Str, lines: Str) -> Text {
  fake_net.at(address)
  socket = net.connect("127.0.0.1", 8090)
  socket.add("{lines}\n")
  var heard = List<u8>()
  while socket.next() is some(bytes) { heard.append(bytes) }
  heard.utf8_lossy().lines().last() else ""
}

pub fn ask_as_coordinator(line: Str) -> Text {
  expect dial("coordinator", "COORDINATOR {coordinator_token}") == "OK"
  reply = send("coordinator", line)
  close("coordinator")
  reply
}

// What `QUOTAS` shows after this quota's name.
pub fn quota_line(name: Str) -> Text {
  for line in ask_as_coordinator("QUOTAS").lines() {
    if line.strip_prefix("{name} ") is some(rest) { return rest }
  }

  panic("no such quota")
}

// Each quota's completed and active interviews, as in "young 1+0 women 1+2".
pub fn counts() -> Text {
  ask_as_coordinator("QUOTAS")
    .lines()[2..]
    .map(line => {
      [name, _, completed, active, _] = line.words().list() else panic("a malformed line")
      "{name} {completed.trim_prefix("completed=")}+{active.trim_prefix("active=")}"
    })
    .join(" ")
}

// Calls with a language and answers such as "en young f", and returns the lines that follow the
// last answer.
pub fn screen(caller: Str, who: Str) -> Text {
  words = who.words().list()
  var reply = dial(caller, "CALL {words[0]}")
  for answer in words[1..] {
    expect offers(reply, answer)
    reply = send(caller, "ANSWER {answer}")
  }

  reply
}

// Whether this is a question that has this among its answers.
fn offers(reply: Str, answer: Str) -> Bool {
  reply.words().list() is ["ASK", _, choices, ..] and choices.split(',').has(answer)
}

// Screens a caller who has to be admitted, and returns their code.
pub fn admit(caller: Str, who: Str) -> Text {
  screen(caller, who).lines()[0].strip_prefix("HELD ") else panic("not admitted")
}

pub fn sign_in(interviewer: Str, languages: Str, token: Str = interviewer_token) {
  expect dial(interviewer, "INTERVIEWER {token} {languages}") == "OK"
}

// Connects a young woman on "caller" with "ivy", and returns her code.
pub fn start_interview() -> Text {
  code = admit("caller", "en young f")
  sign_in("ivy", "en")
  expect send("ivy", "READY") == "OK\nINTERVIEW 1 en age=young sex=f"
  expect receive("caller") == "CONNECTED"
  code
}
