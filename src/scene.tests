// The helpers that the scenes share. A scene runs the real main on a simulated network, disk and
// clock.
import fake_net
import net
import time
import server/scenarios {
  Reply, checkpoint, close, move_clock, set_disk_fault, start, wait, write_bytes, write_bytes_until,
  write_file,
}
import ./main { run_scene }

// ## Surveys

// Women under thirty are in two quotas, older men are in none, and children are shut out.
pub const survey_file = """
  \{
    "languages": ["en", "lg"],
    "hold_minutes": 10,
    "questions": [
      \{"name": "age", "answers": ["child", "young", "old"], "prompts": \{"en": "Age?", "lg": "Emyaka?"}},
      \{"name": "sex", "answers": ["f", "m"], "prompts": \{"en": "Sex?", "lg": "Ekikula?"}}
    ],
    "quotas": [
      \{"name": "children", "target": 0, "group": \{"age": ["child"]}},
      \{"name": "young", "target": 2, "group": \{"age": ["young"]}},
      \{"name": "women", "target": 3, "group": \{"sex": ["f"]}}
    ]
  }
  """

const example_file: [u8] = embed "../survey.example.json"

// The example survey, with settings such as `"hold_minutes": 10,` added.
pub fn example_survey(settings: Str = "") -> Text {
  example_file.utf8_lossy().replace(`"languages"`, "{settings} \"languages\"")
}

pub fn survey_with_life(minutes: Str) -> Text {
  example_survey("\"hold_minutes\": 10, \"max_minutes\": {minutes},")
}

// The example survey, with a fifth question.
pub fn survey_with_water() -> Text {
  water = `"name": "water", "answers": ["tap", "well"], "prompts": {"en": "Water?", "lg": "Amazzi?"`
  example_survey().replace(`kibuga?"`, "kibuga?\"}}, \{{water}")
}

// ## Starting the server

pub const interviewer_token = "interviewer-token-0001"
pub const joes_token = "interviewer-token-0002"
pub const coordinator_token = "coordinator-token-0001"

// The scene begins on 2027-03-01, just after 09:00 UTC.
pub fn with_survey(file: Str, other_files: [(Str, [u8])] = [], scenario: fn()) {
  run_scene(
    settings: [
      "--listen",
      "127.0.0.1:8090",
      "--survey",
      "survey.json",
      "--data",
      "data",
      "INTERVIEWERS=ivy:{interviewer_token},joe:{joes_token}",
      "COORDINATORS=cora:{coordinator_token}",
    ],
    files: [("survey.json", file.bytes)] + other_files,
    scenario,
  )
}

pub fn with_server(scenario: fn()) { with_survey(survey_file, scenario) }

pub fn restart_with(file: Str) {
  write_file("survey.json", file)
  start([])
}

// Restarts the server with another survey, and returns whether it refused that for this reason.
pub fn refuses_survey(file: Str, reason: Str) -> Bool {
  since = checkpoint()
  restart_with(file)
  since.exit_codes().last() == 2 and since.was_logged(reason)
}

// ## The clock and the disk

// Changes the server's date and time, without letting any time pass.
pub fn set_clock(timestamp: Str) {
  moment = time.parse(timestamp) else panic("not a timestamp")
  move_clock(moment - Moment.from_ms(checkpoint().at))
}

pub fn wait_until(moment: MonotonicTime) { wait(moment - Clock.monotonic()) }

// Lets ten minutes pass since the last activity, and returns while the expiry is still being saved.
pub fn wait_until_expiring() {
  wait(9m + 50s)
  set_disk_fault(:slow(20s))
  wait(13s)
}

// Mends a slow disk, and waits for the saves that it held up.
pub fn finish_saving() {
  set_disk_fault(:ok)
  wait(1m)
}

// ## Connections

// Sends a line on the named connection, which stays open, and returns the lines that arrive.
// If the server then closes the connection, they end with " [closed]".
pub fn send(connection: Str, line: Str) -> Text { exchange(connection, "{line}\n") }

pub fn receive(connection: Str) -> Text { exchange(connection, "") }

// Like `send`, but goes on listening for long enough that a slow disk has finished.
pub fn send_and_listen(connection: Str, line: Str) -> Text {
  describe(write_bytes_until(connection, "{line}\n", 15s, _ => false))
}

fn exchange(connection: Str, text: Str) -> Text { describe(write_bytes(connection, text, 1s)) }

fn describe(reply: Reply) -> Text {
  lines = reply.bytes().utf8_lossy()
  if reply.is_closed() { "{lines.trim_end()} [closed]" } else { lines.trim_end() }
}

// Opens the named connection, and sends its first line after the greeting.
pub fn dial(connection: Str, line: Str) -> Text {
  expect receive(connection) == "HELLO en,lg"
  send(connection, line)
}

// Sends lines from an Internet address, and returns the last line before the server closes.
pub fn last_line_from(address: Str, lines: Str) -> Text {
  fake_net.at(address)
  socket = net.connect("127.0.0.1", 8090)
  socket.add("{lines}\n")
  var heard = List<u8>()
  while socket.next() is some(bytes) { heard.append(bytes) }
  heard.utf8_lossy().lines().last() else ""
}

// ## Callers and interviewers

// The usual caller on the example survey, who is in under-thirty, rural-women and gulu.
pub const gulu_woman = "en 18-29 female gulu rural"

// Calls with a language and answers such as "en young f", and returns the lines that follow the
// last answer.
pub fn screen(caller: Str, who: Str) -> Text {
  words = who.words().list()
  var reply = dial(caller, "CALL {words[0]}")
  for answer in words[1..] {
    expect offers(reply, answer)
    reply = send(caller, "ANSWER {answer}")
  }

  reply
}

// Whether this is a question that has this among its answers.
fn offers(reply: Str, answer: Str) -> Bool {
  reply.words().list() is ["ASK", _, choices, ..] and choices.split(',').has(answer)
}

// Screens a caller who has to be admitted, and returns their code.
pub fn admit(caller: Str, who: Str) -> Text {
  screen(caller, who).lines()[0].strip_prefix("HELD ") else panic("not admitted")
}

pub fn sign_in(interviewer: Str, languages: Str, token: Str = interviewer_token) {
  expect dial(interviewer, "INTERVIEWER {token} {languages}") == "OK"
}

pub fn take_call(interviewer: Str, number: Int) {
  expect send(interviewer, "READY").starts_with("OK\nINTERVIEW {number} ")
}

pub fn complete(interviewer: Str, number: Int) {
  take_call(interviewer, number)
  expect send(interviewer, "DONE") == "OK\nENDED completed"
}

// ## Coordinators

pub fn sign_in_coordinator(name: Str) {
  expect dial(name, "COORDINATOR {coordinator_token}") == "OK"
}

pub fn ask_as_coordinator(line: Str) -> Text {
  sign_in_coordinator("coordinator")
  reply = send("coordinator", line)
  close("coordinator")
  reply
}

pub fn expect_list(request: Str, lines: [Str]) {
  expect ask_as_coordinator(request).lines() == ["OK {lines.size}"[..]] + lines
}

// What `QUOTAS` shows after this quota's name.
pub fn quota_line(name: Str) -> Text {
  for line in ask_as_coordinator("QUOTAS").lines() {
    if line.strip_prefix("{name} ") is some(rest) { return rest }
  }

  panic("no such quota")
}

// Each quota's completed and active interviews, as in "young 1+0 women 1+2".
pub fn counts() -> Text {
  ask_as_coordinator("QUOTAS")
    .lines()[2..]
    .map(line => {
      [name, _, completed, active, _] = line.words().list() else panic("a malformed line")
      "{name} {completed.trim_prefix("completed=")}+{active.trim_prefix("active=")}"
    })
    .join(" ")
}

// Expects that no place is held, and that just the Gulu caller's quotas have this many completed.
pub fn expect_only_completed(completed: Int) {
  lines = ask_as_coordinator("QUOTAS").lines()
  expect lines.size == 10
  for line in lines[1..] {
    is_hers = line.cut(' ').0 is "under-thirty" | "rural-women" | "gulu"
    expect line.contains(" completed={if is_hers { completed } else { 0 }} active=0 ")
  }
}

// ## Openings that several subjects share

// Connects a young woman on "caller" with "ivy", and returns her code.
pub fn start_interview() -> Text {
  code = admit("caller", "en young f")
  sign_in("ivy", "en")
  expect send("ivy", "READY") == "OK\nINTERVIEW 1 en age=young sex=f"
  expect receive("caller") == "CONNECTED"
  code
}

// Has "caller" and "ivy" talk until their interview is 16 minutes old, while "joy" is ready for a
// caller. Returns the code.
pub fn talk_for_16_minutes() -> Text {
  for interviewer in ["ivy", "joy"] {
    sign_in(interviewer, "en")
    expect send(interviewer, "READY") == "OK"
  }

  began = Clock.monotonic()
  code = admit("caller", gulu_woman)
  expect receive("ivy").starts_with("INTERVIEW 1 ")
  for minute in 1..=16 {
    wait_until(began + 1m * minute)
    expect send("caller", "SAY yes") == "OK"
    expect send("ivy", "SAY go on") == "SAID yes\nOK"
    expect receive("caller") == "SAID go on"
  }

  code
}

// Begins with "caller" connected to "ivy" and "joe" not ready. Passes on the code.
pub fn with_gulu_interview(file: Str = example_survey(), scenario: fn(Str)) {
  with_survey(file, () => {
    set_clock("2027-01-08T09:00:00Z")
    sign_in("ivy", "en")
    sign_in("joe", "en", joes_token)
    code = admit("caller", gulu_woman)
    take_call("ivy", 1)
    expect receive("caller") == "CONNECTED"
    scenario(code)
  })
}

// Expects that the only record is `with_gulu_interview`'s, and has these answers.
pub fn expect_record(answers: Str) {
  expect_list("SAMPLE", ["1 counted 2027-01-08 ivy en {answers}"])
}

// Completes a young woman's interview, and signs "cora" in.
pub fn with_one_record(is_counted: Bool, scenario: fn()) {
  with_server(() => {
    _ = start_interview()
    expect send("ivy", "DONE") == "OK\nENDED completed"
    sign_in_coordinator("cora")
    if not is_counted { expect send("cora", "STRIKE 1 duplicate") == "OK" }
    scenario()
  })
}

// Interviews 1, 2 and 4 are completed, 3 is canceled and 5 is still active.
pub fn with_five_interviews(file: Str = example_survey(), scenario: fn()) {
  with_survey(file, () => {
    set_clock("2027-01-07T09:00:00Z")
    sign_in("ivy", "en,lg")
    sign_in("joe", "en,lg", joes_token)
    _ = admit("1", gulu_woman)
    take_call("ivy", 1)
    _ = admit("2", "lg 50+ male wakiso urban")
    complete("joe", 2)
    expect send("ivy", "DONE") == "OK\nENDED completed"

    _ = admit("3", "en 30-49 female mbale rural")
    expect send("ivy", "READY\nCANCEL").ends_with("OK\nENDED canceled")

    _ = admit("4", "en 18-29 male gulu urban")
    take_call("ivy", 4)
    expect send("ivy", "NOTE halfway") == "OK"
    close("ivy")
    sign_in("ivy", "en,lg")
    complete("joe", 4)

    _ = admit("5", "lg 18-29 female gulu rural")
    close("5")
    scenario()
  })
}

// The records that `with_five_interviews` leaves.
pub const record_1 = "1 counted 2027-01-07 ivy en age=18-29 sex=female district=gulu area=rural"
pub const record_2 = "2 counted 2027-01-07 joe lg age=50+ sex=male district=wakiso area=urban"
pub const record_4 = "4 counted 2027-01-07 joe en age=18-29 sex=male district=gulu area=urban"
