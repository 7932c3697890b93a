// An interviewer's corrections to the screening answers.
import tasks
import server/scenarios { close, kill, power_loss, set_disk_fault, start, wait }
import ../scene {
  admit, ask_as_coordinator, counts, dial, example_survey, expect_list, expect_only_completed,
  expect_record, finish_saving, quota_line, receive, restart_with, send, send_and_listen, sign_in,
  start_interview, survey_with_life, survey_with_water, take_call, talk_for_16_minutes, wait_until,
  wait_until_expiring, with_gulu_interview, with_one_record, with_server, with_survey,
}

with scenarios

test "a correction moves an interview's places, and its record and a strike follow it" {
  with_gulu_interview(_ => {
    var quotas = ask_as_coordinator("QUOTAS").lines().map(line => "{line}")
    expect send("ivy", "CORRECT district=mbale") == "OK"
    expect receive("caller") == "" and receive("joe") == ""
    quotas[7] = "gulu target=150 completed=0 active=0 free=150"
    quotas[8] = "mbale target=150 completed=0 active=1 free=149"
    expect ask_as_coordinator("QUOTAS") == quotas.join("\n")

    expect send("ivy", "DONE") == "OK\nENDED completed"
    expect quota_line("mbale") == "target=150 completed=1 active=0 free=149"
    expect_record("age=18-29 sex=female district=mbale area=rural")
    expect ask_as_coordinator("STRIKE 1 duplicate") == "OK"
    expect_only_completed(0)
  })
}

test "the next interviewer and NEEDED go by the corrected answers" {
  with_gulu_interview(_ => {
    expect send("ivy", "NOTE at question 7\nCORRECT area=urban age=30-49") == "OK\nOK"
    close("ivy")
    expect send("joe", "READY")
      == "OK\nINTERVIEW 1 en age=30-49 sex=female district=gulu area=urban\nNOTE at question 7"
    expect_list("NEEDED age=50+ sex=male district=wakiso area=urban", [
      "159 age=50+ sex=male district=wakiso area=urban",
    ])
  })
}

test "a dropped caller's answers can be corrected, and that outlasts a crash" {
  with_gulu_interview(code => {
    close("caller")
    expect receive("ivy") == "DROPPED"
    expect send("ivy", "CORRECT sex=male") == "OK"
    if each(true, false) { kill() } else { power_loss() }
    start([])
    expect quota_line("rural-men") == "target=220 completed=0 active=1 free=219"
    expect quota_line("rural-women") == "target=220 completed=0 active=0 free=220"
    expect dial("again", "RESUME {code}") == "HELD {code}\nWAITING"
    expect send("again", "QUIT") == "OK\nBYE withdrawn [closed]"
    expect_only_completed(0)
  })
}

test "a correction needs pairs of different questions and their answers, and may change nothing" {
  with_gulu_interview(_ => {
    before = ask_as_coordinator("QUOTAS")
    for rest in [
      "",
      " district",
      " LANG=lg",
      " sex=male sex=male",
      " district=mbale area=town",
      " ",
      " district=",
      " =mbale",
      " district=mbale=gulu",
      " district=mbale now",
      " district=urban",
    ] {
      expect send("ivy", "CORRECT{rest}") == "ERR bad-answer"
      expect ask_as_coordinator("QUOTAS") == before
    }

    expect send("ivy", "CORRECT district=gulu") == "OK"
    expect ask_as_coordinator("QUOTAS") == before
  })
}

test "a caller who waits again takes their turn by the corrected answers" {
  with_gulu_interview(_ => {
    expect send("ivy", "DONE") == "OK\nENDED completed"
    for caller in ["2", "3"] { _ = admit(caller, "en 30-49 male wakiso urban") }
    take_call("ivy", 2)
    expect send("ivy", "CORRECT age=18-29 sex=female district=gulu area=rural") == "OK"
    close("ivy")
    take_call("joe", 3)
  })
}

// Restarts the server with this survey, and connects the caller to "ivy" again.
fn resume_on_survey(file: Str, code: Str) {
  for client in ["caller", "ivy"] { close(client) }
  restart_with(file)
  expect dial("caller", "RESUME {code}") == "HELD {code}\nWAITING"
  sign_in("ivy", "en")
  take_call("ivy", 1)
}

test "the answer to a question that was added later goes last" {
  with_gulu_interview(code => {
    water = `{"name": "water", "answers": ["tap", "well"], "prompts": {"en": "?", "lg": "?"}},`
    resume_on_survey(example_survey().replace(`"questions": [`, `"questions": [` + water), code)
    expect dial("new", "CALL en").starts_with("ASK water ")
    expect send("ivy", "CORRECT water=tap district=mbale\nDONE") == "OK\nOK\nENDED completed"
    expect_record("age=18-29 sex=female district=mbale area=rural water=tap")
  })
}

test "a correction can't name what has left the survey, and leaves it on the interview" {
  with_gulu_interview(code => {
    resume_on_survey(survey_with_water(), code)
    expect send("ivy", "CORRECT water=well district=mbale") == "OK"
    resume_on_survey(each(example_survey(), survey_with_water().replace("well", "spring")), code)
    expect send("ivy", "CORRECT water=well") == "ERR bad-answer"
    expect send("ivy", "CORRECT district=wakiso\nDONE") == "OK\nOK\nENDED completed"
    expect_record("age=18-29 sex=female district=wakiso area=rural water=well")
  })
}

test "after a correction that the quotas can't take, the interview goes on as it was" {
  with_server(() => {
    _ = admit("caller", "en old f")
    sign_in("ivy", "en")
    take_call("ivy", 1)
    for man in ["a", "b"] { _ = admit(man, "en young m") }
    expect send("ivy", "CORRECT age=young\nCORRECT age=child") == "ERR full\nERR full"
    expect send("ivy", "CORRECT sex=m") == "ERR unneeded"
    expect counts() == "young 0+2 women 0+1" and receive("caller") == "CONNECTED"
    expect send("ivy", "DONE") == "OK\nENDED completed"
    expect_list("SAMPLE", ["1 counted 2027-03-01 ivy en age=old sex=f"])
  })
}

test "a correction can't leave the caller in no quota" {
  only_gulu = `"quotas": [{"name": "gulu", "target": 150, "group": {"district": ["gulu"]}}]}`
  with_gulu_interview(example_survey().cut_text(`"quotas"`).0 + only_gulu, _ => {
    expect send("ivy", "CORRECT district=mbale") == "ERR unneeded"
    expect_list("QUOTAS", ["gulu target=150 completed=0 active=1 free=149"])
  })
}

test "a correction puts off the expiry only if it's accepted" {
  with_gulu_interview(example_survey(`"hold_minutes": 1,`), _ => {
    connected = Clock.monotonic()
    (pairs, reply, expiry) = each(
      ("district=mbale", "OK", 100s),
      ("district=gulu", "OK", 100s),
      ("age=under-18", "ERR full", 60s),
      ("district=jinja", "ERR bad-answer", 60s),
    )
    wait_until(connected + 40s)
    expect send("ivy", "CORRECT {pairs}") == reply
    wait_until(connected + expiry - 5s)
    expect quota_line("under-thirty") == "target=300 completed=0 active=1 free=299"
    wait_until(connected + expiry + 2s)
    expect receive("caller") == "BYE expired [closed]"
    expect_only_completed(0)
  })
}

test "a correction ends the caller's wait only if it's accepted" {
  with_server(() => {
    _ = start_interview()
    (pairs, reply, later) =
      each(("age=old", "OK", ""), ("age=child", "ERR full", "BYE idle [closed]"))
    wait(4m)
    expect send("ivy", "CORRECT {pairs}") == reply
    wait(2m)
    expect receive("ivy") == later
  })
}

test "a correction doesn't extend the longest life" {
  with_survey(survey_with_life("15"), () => {
    _ = talk_for_16_minutes()
    expect send("ivy", "CORRECT district=mbale") == "OK"
    close("ivy")
    wait(1s)
    expect receive("caller") == "BYE expired [closed]"
    expect_only_completed(0)
  })
}

test "an interview can't be corrected once it's expiring, or its interviewer has moved on" {
  with_server(() => {
    _ = start_interview()
    close("caller")
    expect receive("ivy") == "DROPPED"
    if each(true, false) { wait_until_expiring() } else { expect send("ivy", "READY") == "OK" }
    expect send("ivy", "CORRECT age=old\nCORRECT age=child") == "ERR no-interview\nERR no-interview"
    expect counts() == "young 0+1 women 0+1"
    finish_saving()
  })
}

test "a last-moment correction isn't confirmed until it's saved, and doesn't expire meanwhile" {
  with_server(() => {
    _ = start_interview()
    expect send("ivy", "SAY take your time") == "OK"
    wait(9m + 55s)
    set_disk_fault(:slow(20s))
    expect send("ivy", "CORRECT age=old") == ""
    expect counts() == "young 0+1 women 0+1"
    finish_saving()
    expect receive("ivy") == "OK" and counts() == "young 0+0 women 0+1"
  })
}

test "a correction that can't be saved isn't confirmed, and can be sent again" {
  with_server(() => {
    _ = start_interview()
    set_disk_fault(:full)
    expect send("ivy", "CORRECT age=old") == "ERR down" and counts() == "young 0+1 women 0+1"
    set_disk_fault(:ok)
    expect send("ivy", "CORRECT age=old") == "OK" and counts() == "young 0+0 women 0+1"
  })
}

test "whatever fails, a correction moves all its places or none, and a confirmed one is kept" {
  with_server(() => {
    _ = start_interview()
    expect send("ivy", "CORRECT age=old") == "OK"
    reply = simulate(() => send("ivy", "CORRECT age=young sex=m"))
    after = counts()
    expect after == "young 0+1 women 0+0"
      or (after == "young 0+0 women 0+1" and not reply.contains("OK"))
  })
}

test "of two corrections, a restore and a caller, just one gets the last place" {
  with_one_record(is_counted: false, () => {
    sign_in("joy", "en")
    for i, interviewer in ["ivy", "joy"] {
      _ = admit("woman-{i}", "en old f")
      take_call(interviewer, 2 + i)
    }

    _ = admit("man", "en young m")
    _ = dial("late", "CALL en\nANSWER young")
    (to_ivy, to_joy, to_cora, to_caller) = simulate(only: [], () => {
      tasks.all(
        () => send("ivy", "CORRECT age=young"),
        () => send("joy", "CORRECT age=young sex=m"),
        () => send("cora", "RESTORE 1"),
        () => send("late", "ANSWER m"),
      )
    })

    expect (to_ivy[..], to_joy[..], to_cora[..], to_caller.cut(' ').0, counts()[..]) is (
      "OK",
      "ERR full",
      "ERR full",
      "BYE",
      "young 0+2 women 0+2",
    )
      | ("ERR full", "OK", "ERR full", "BYE", "young 0+2 women 0+1")
      | ("ERR full", "ERR full", "OK", "BYE", "young 1+1 women 1+2")
      | ("ERR full", "ERR full", "ERR full", "HELD", "young 0+2 women 0+2")
  })
}

test "a caller who withdraws as they're corrected gives back every place" {
  with_server(() => {
    _ = start_interview()
    expect send("ivy", "CORRECT age=old") == "OK"
    set_disk_fault(:slow(2s))
    delay = 1s * each(0..4)
    (to_caller, to_ivy) = simulate(only: [], () => {
      tasks.all(
        () => {
          wait(1s)
          send_and_listen("caller", "QUIT")
        },
        () => {
          wait(delay)
          send_and_listen("ivy", "CORRECT age=young sex=m")
        },
      )
    })

    expect to_caller == "OK\nBYE withdrawn [closed]"
    expect to_ivy == "OK\nENDED withdrawn"
      or to_ivy.lines().sorted() == ["ENDED withdrawn", "ERR no-interview"]
    expect counts() == "young 0+0 women 0+0"
  })
}

test "if an interviewer leaves while their correction is being saved, the next one is shown it" {
  with_server(() => {
    _ = start_interview()
    sign_in("joy", "en")
    expect send("joy", "READY") == "OK"
    set_disk_fault(:slow(20s))
    expect send("ivy", "CORRECT age=old") == ""
    close("ivy")
    finish_saving()
    expect receive("joy") == "INTERVIEW 1 en age=old sex=f"
  })
}
