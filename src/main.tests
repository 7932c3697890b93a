// These tests run the real main on a simulated network, disk and clock.
import server/scenarios { checkpoint, close, send_sigterm, start, write_file }
import ./scene { ask_as_coordinator, dial, receive, send, survey_file }

with scenarios

fn with_server(scenario: fn()) {
  scenarios.run(
    main,
    settings: [
      "--listen",
      "127.0.0.1:8090",
      "--survey",
      "survey.json",
      "--data",
      "data",
      "COORDINATORS=cora:{scene.coordinator_token}",
    ],
    files: [("survey.json", survey_file)],
    scenario,
  )
}

// Restarts the server with another survey, and returns whether it refused that for this reason.
fn refuses_survey(file: Str, reason: Str) -> Bool {
  send_sigterm()
  write_file("survey.json", file)
  since = checkpoint()
  start([])
  since.exit_codes() == [2] and since.was_logged(reason)
}

// ## Starting, stopping and signing in

test "a coordinator sees the quotas" {
  with_server(() => {
    expect ask_as_coordinator("QUOTAS").lines() == [
      "OK 3",
      "children target=0 completed=0 active=0 free=0",
      "young target=2 completed=0 active=0 free=2",
      "women target=3 completed=0 active=0 free=3",
    ]
  })
}

test "a stranger is sent away, and their later lines aren't run" {
  with_server(() => {
    for (line, goodbye) in [
      ("QUOTAS", "BYE bad-command"),
      ("", "BYE bad-command"),
      ("COORDINATOR", "BYE bad-token"),
      ("COORDINATOR guess", "BYE bad-token"),
      ("x".repeat(5_000)[..], "BYE too-long"),
    ] {
      expect dial("stranger", "{line}\nQUOTAS") == "{goodbye} [closed]"
    }
  })
}

test "the server doesn't start with a mistake in its survey" {
  with_server(() => {
    expect refuses_survey(survey_file.replace(`["f"]`, `["w"]`), "unknown answer sex=w")
  })
}

test "a shutdown says goodbye to an idle client, and doesn't wait for it" {
  with_server(() => {
    expect receive("a") == "HELLO en,lg"
    since = checkpoint()
    send_sigterm()
    expect since.exit_codes() == [0]
    expect checkpoint().at - since.at < 1000
    expect receive("a") == "BYE restarting [closed]"
  })
}
