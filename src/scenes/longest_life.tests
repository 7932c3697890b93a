// Expiry for age, which only an interviewer who stays can put off.
import tasks
import server/scenarios { close, start, wait }
import ../scene {
  admit, dial, example_survey, expect_only_completed, gulu_woman, quota_line, receive,
  refuses_survey, send, survey_with_life, talk_for_16_minutes, wait_until, with_survey,
}

with scenarios

test "callers who keep redialing give their places back after two hours" {
  with_survey(example_survey(), () => {
    began = Clock.monotonic()
    codes = tasks.map_index(150, i => admit("caller-{i}", gulu_woman))
    for i in 0..150 { close("caller-{i}") }
    for minute in [25, 50, 75, 100] {
      wait_until(began + 1m * minute)
      expect redial_all(codes) == codes.map(code => "HELD {code}\nWAITING")
    }

    wait_until(began + 119m)
    expect quota_line("gulu") == "target=150 completed=0 active=150 free=0"
    wait_until(began + 121m)
    expect quota_line("gulu") == "target=150 completed=0 active=0 free=150"
    expect redial_all(codes).all(reply => reply == "BYE bad-code [closed]")
    _ = admit("new", gulu_woman)
  })
}

// Resumes these interviews at once and hangs up, and returns what each caller heard.
fn redial_all(codes: [Text]) -> List<Text> {
  tasks.map(codes, code => {
    reply = dial(code, "RESUME {code}")
    close(code)
    reply
  })
}

test "max_minutes has to be a whole number from hold_minutes to 172,800" {
  with_survey(survey_with_life(each("10", "172800")), () => {
    expect receive("caller") == "HELLO en,lg"
    for minutes in ["9", "0", "172801", "-15", "15.5", `"15"`, "null", "99999999999999999999"] {
      expect refuses_survey(survey_with_life(minutes), "max_minutes")
    }
  })
}

fn expect_expiry_at(caller: Str, time: MonotonicTime) {
  wait_until(time - 1s)
  expect receive(caller) == ""  // This listens for a second.
  wait(2s)
  expect receive(caller) == "BYE expired [closed]"
}

test "resuming doesn't extend a waiting caller's life" {
  with_survey(survey_with_life("15"), () => {
    began = Clock.monotonic()
    code = admit("caller", gulu_woman)
    wait_until(began + 8m)
    expect dial("again", "RESUME {code}") == "HELD {code}\nWAITING"
    expect_expiry_at("again", began + 15m)
  })
}

test "after a restart, an interview gets its whole life again" {
  with_survey(survey_with_life("15"), () => {
    began = Clock.monotonic()
    code = admit("caller", gulu_woman)
    wait_until(began + 9m)
    start([])
    wait_until(began + 16m)
    expect dial("again", "RESUME {code}") == "HELD {code}\nWAITING"
    expect_expiry_at("again", began + 24m)
  })
}

test "a conversation goes on past the longest life, even if the caller drops and resumes" {
  with_survey(survey_with_life("15"), () => {
    code = talk_for_16_minutes()
    close("caller")
    wait(1m)
    expect dial("again", "RESUME {code}") == "HELD {code}\nCONNECTED"
    wait(1m)
    expect receive("ivy") == "DROPPED\nRESUMED"
    expect send("ivy", "NOTE last question") == "OK"

    (client, command, reply) = each(
      ("ivy", "DONE", "OK\nENDED completed"),
      ("ivy", "CANCEL", "OK\nENDED canceled"),
      ("again", "QUIT", "OK\nBYE withdrawn [closed]"),
    )
    expect send(client, command) == reply
    expect_only_completed(if command == "DONE" { 1 } else { 0 })
  })
}

test "an old interview expires if its interviewer disconnects or keeps the caller waiting" {
  with_survey(survey_with_life("15"), () => {
    _ = talk_for_16_minutes()
    if each(true, false) {
      close("ivy")
    } else {
      expect send("caller", "SAY hello?") == "OK"
      wait(5m + 1s)
      expect receive("ivy") == "SAID hello?\nBYE idle [closed]"
    }

    wait(1s)
    expect receive("caller") == "BYE expired [closed]"
    expect_only_completed(0)
    expect receive("joy") == ""
    _ = admit("next", gulu_woman)
    expect receive("joy").starts_with("INTERVIEW 2 ")
  })
}

test "an old interview can't be resumed once its interviewer has moved on" {
  with_survey(survey_with_life("15"), () => {
    code = talk_for_16_minutes()
    close("caller")
    expect receive("ivy") == "DROPPED"
    wait(250ms * each(0..4))  // So some runs resume before the next sweep.
    expect send("ivy", "READY") == "OK"
    expect dial("again", "RESUME {code}") == "BYE bad-code [closed]"
    expect receive("ivy") == "" and receive("joy") == ""
    expect_only_completed(0)
  })
}

test "a caller who resumes an old interview as its interviewer moves on keeps them, or is refused" {
  with_survey(survey_with_life("15"), () => {
    code = talk_for_16_minutes()
    close("caller")
    expect receive("ivy") == "DROPPED" and receive("again") == "HELLO en,lg"
    (to_ivy, to_caller) = simulate(only: [], () => {
      tasks.all(() => send("ivy", "READY"), () => send("again", "RESUME {code}"))
    })

    expect receive("joy") == ""
    if to_ivy == "OK" {
      expect to_caller == "BYE bad-code [closed]"
      expect_only_completed(0)
    } else {
      expect to_ivy.lines().sorted() == ["ERR busy", "RESUMED"]
      expect to_caller == "HELD {code}\nCONNECTED"
      expect send("ivy", "DONE") == "OK\nENDED completed"
    }
  })
}

test "an old interview still expires for inactivity, though its interviewer stays" {
  with_survey(survey_with_life("15"), () => {
    _ = talk_for_16_minutes()
    spoken = Clock.monotonic()
    expect send("ivy", "SAY take your time") == "OK"
    expect receive("caller") == "SAID take your time"
    expect_expiry_at("caller", spoken + 10m)
    expect receive("ivy") == "ENDED expired"
    expect_only_completed(0)
  })
}
