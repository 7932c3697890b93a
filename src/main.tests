// These tests run the real main on a simulated network, disk and clock.
import tasks
import server/scenarios {
  checkpoint, close, power_loss, send_sigterm, set_disk_fault, start, write_file,
}
import ./scene { admit, ask_as_coordinator, counts, dial, receive, screen, send, survey_file }

with scenarios

fn with_server(scenario: fn()) {
  scenarios.run(
    main,
    settings: [
      "--listen",
      "127.0.0.1:8090",
      "--survey",
      "survey.json",
      "--data",
      "data",
      "COORDINATORS=cora:{scene.coordinator_token}",
    ],
    files: [("survey.json", survey_file)],
    scenario,
  )
}

// Restarts the server with another survey, and returns whether it refused that for this reason.
fn refuses_survey(file: Str, reason: Str) -> Bool {
  write_file("survey.json", file)
  since = checkpoint()
  start([])
  since.exit_codes().last() == 2 and since.was_logged(reason)
}

// ## Starting, stopping and signing in

test "a coordinator sees the quotas" {
  with_server(() => {
    expect ask_as_coordinator("QUOTAS").lines() == [
      "OK 3",
      "children target=0 completed=0 active=0 free=0",
      "young target=2 completed=0 active=0 free=2",
      "women target=3 completed=0 active=0 free=3",
    ]
  })
}

test "a stranger is sent away, and their later lines aren't run" {
  with_server(() => {
    for (line, goodbye) in [
      ("QUOTAS", "BYE bad-command"),
      ("", "BYE bad-command"),
      ("CALL fr", "BYE bad-language"),
      ("COORDINATOR", "BYE bad-token"),
      ("COORDINATOR guess", "BYE bad-token"),
      ("x".repeat(5_000)[..], "BYE too-long"),
    ] {
      expect dial("stranger", "{line}\nQUOTAS") == "{goodbye} [closed]"
    }
  })
}

test "the server doesn't start with a mistake in its survey" {
  with_server(() => {
    expect refuses_survey(survey_file.replace(`["f"]`, `["w"]`), "unknown answer sex=w")
  })
}

test "a shutdown says goodbye to an idle client, and doesn't wait for it" {
  with_server(() => {
    expect receive("a") == "HELLO en,lg"
    since = checkpoint()
    send_sigterm()
    expect since.exit_codes() == [0]
    expect checkpoint().at - since.at < 1000
    expect receive("a") == "BYE restarting [closed]"
  })
}

// ## Screening

test "a caller is screened in their language, and holds a place in each of their quotas" {
  with_server(() => {
    expect dial("a", "CALL lg") == "ASK age child,young,old Emyaka?"
    expect send("a", "ANSWER 25") == "ERR bad-answer\nASK age child,young,old Emyaka?"
    expect send("a", "ANSWER young") == "ASK sex f,m Ekikula?"
    expect counts() == "young 0+0 women 0+0"
    expect send("a", "ANSWER f").starts_with("HELD ")
    expect counts() == "young 0+1 women 0+1"
  })
}

test "a caller who isn't needed takes no place" {
  with_server(() => {
    for caller in ["a", "b"] { _ = admit(caller, "en", "young", "m") }
    for (age, sex) in [("young", "f"), ("child", "f"), ("old", "m")] {
      expect screen("c", "en", age, sex) == "BYE unneeded [closed]"
    }

    expect counts() == "young 0+2 women 0+0"
  })
}

test "a caller can withdraw, during the screening or after it" {
  with_server(() => {
    _ = dial("a", "CALL en")
    expect send("a", "QUIT") == "BYE withdrawn [closed]"

    _ = admit("b", "en", "young", "f")
    expect send("b", "QUIT") == "BYE withdrawn [closed]"
    expect counts() == "young 0+0 women 0+0"
  })
}

test "callers who answer at once can't overfill a quota" {
  with_server(() => {
    for i in 0..4 { _ = dial("caller-{i}", "CALL en\nANSWER young") }
    replies = simulate(only: [], () => tasks.map_index(4, i => send("caller-{i}", "ANSWER f")))
    expect replies.count(reply => reply.starts_with("HELD ")) == 2
    expect replies.count(reply => reply == "BYE unneeded [closed]") == 2
    expect counts() == "young 0+2 women 0+2"
  })
}

test "a place that can't be saved isn't promised" {
  with_server(() => {
    set_disk_fault(:full)
    expect screen("a", "en", "young", "f") == "BYE down [closed]"
    set_disk_fault(:ok)
    expect counts() == "young 0+0 women 0+0"
  })
}

test "held places outlast a restart, at which a target can change but a group can't" {
  with_server(() => {
    for caller in ["a", "b"] { _ = admit(caller, "en", "young", "f") }
    power_loss()
    write_file("survey.json", survey_file.replace(`"target": 2`, `"target": 5`))
    start([])
    expect ask_as_coordinator("QUOTAS").contains("young target=5 completed=0 active=2 free=3")

    expect refuses_survey(
      survey_file.replace(`"target": 2`, `"target": 1`),
      "is below its completed",
    )
    expect refuses_survey(survey_file.replace(`["f"]`, `["m"]`), "only the quotas' targets")
  })
}
