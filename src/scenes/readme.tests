// Plays README.md's example, so that it stays true.
import server/scenarios
import ../scene { example_survey, receive, send, set_clock, with_survey }

with scenarios

const readme: [u8] = embed "../../README.md"
const terminals = ["caller", "interviewer", "coordinator"]

test "the example in README.md runs as shown" {
  with_survey(example_survey(), () => {
    scenarios.start([
      "INTERVIEWERS=ivy:change-me-interviewer",
      "COORDINATORS=cora:change-me-coordinator",
    ])
    set_clock("2027-01-08T09:00:00Z")

    var shown = Map<Text, List<Text>>(), heard = Map<Text, Text>()
    for line in readme.utf8_lossy().lines() {
      (terminal, rest) = (line.strip_prefix("    ") else continue).cut(' ')
      if not terminals.has(terminal) { continue }
      text = (rest else panic("a terminal with no line")).trim()
      if text.strip_prefix("> ") is some(typed) {
        heard.get_or_insert(terminal, "").add("{send(terminal, typed)}\n")
      } else {
        shown.get_or_insert(terminal, []).push(text)
      }
    }

    code = (heard["caller"].cut_text("HELD ").1 else panic("not admitted")).first_bytes(12)
    for terminal in terminals {
      all = "{heard[terminal]}{receive(terminal)}".replace(code, "482019377561")
      expect all.trim_suffix(" [closed]").trim_end() == shown[terminal].join("\n")
    }
  })
}
