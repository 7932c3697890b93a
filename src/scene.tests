// Helpers for the tests that run the real main on a simulated network, disk and clock.
import server/scenarios { close, write_bytes }

pub const coordinator_token = "coordinator-token-0001"

// Women under thirty are in two quotas, older men are in none, and children are shut out.
pub const survey_file = """
  \{
    "languages": ["en", "lg"],
    "questions": [
      \{"name": "age", "answers": ["child", "young", "old"], "prompts": \{"en": "Age?", "lg": "Emyaka?"}},
      \{"name": "sex", "answers": ["f", "m"], "prompts": \{"en": "Sex?", "lg": "Ekikula?"}}
    ],
    "quotas": [
      \{"name": "children", "target": 0, "group": \{"age": ["child"]}},
      \{"name": "young", "target": 2, "group": \{"age": ["young"]}},
      \{"name": "women", "target": 3, "group": \{"sex": ["f"]}}
    ]
  }
  """

// Sends a line on the named connection, which stays open, and returns the lines that arrive.
// If the server then closes the connection, they end with " [closed]".
pub fn send(connection: Str, line: Str) -> Text { exchange(connection, "{line}\n") }

pub fn receive(connection: Str) -> Text { exchange(connection, "") }

fn exchange(connection: Str, text: Str) -> Text {
  reply = write_bytes(connection, text, 1s)
  lines = reply.bytes().utf8_lossy()
  if reply.is_closed() { "{lines.trim_end()} [closed]" } else { lines.trim_end() }
}

// Opens the named connection, and sends its first line after the greeting.
pub fn dial(connection: Str, line: Str) -> Text {
  expect receive(connection) == "HELLO en,lg"
  send(connection, line)
}

pub fn ask_as_coordinator(line: Str) -> Text {
  expect dial("coordinator", "COORDINATOR {coordinator_token}") == "OK"
  reply = send("coordinator", line)
  close("coordinator")
  reply
}
