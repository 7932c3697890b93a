// Striking a record out of the counts, and restoring it.
import tasks
import server/scenarios { close, kill, power_loss, set_disk_fault, start, write_file }
import ../scene {
  admit, ask_as_coordinator, complete, counts, dial, example_survey, expect_list, finish_saving,
  gulu_woman, interviewer_token, quota_line, receive, record_1, record_2, record_4, restart_with,
  screen, send, sign_in, sign_in_coordinator, survey_with_water, take_call, with_five_interviews,
  with_gulu_interview, with_one_record,
}

with scenarios

fn survey_with_gulu_target(target: Int) -> Text {
  example_survey().replace(`"gulu", "target": 150`, `"gulu", "target": ` + "{target}")
}

test "a strike gives back its places once, and a second changes only the reason" {
  with_five_interviews(() => {
    var quotas = ask_as_coordinator("QUOTAS").lines().map(line => "{line}")
    expect ask_as_coordinator("STRIKE 4 duplicate\nSTRIKE 4 too-short") == "OK\nOK"
    quotas[2] = "under-thirty target=300 completed=1 active=1 free=298"
    quotas[6] = "urban target=160 completed=1 active=0 free=159"
    quotas[7] = "gulu target=150 completed=1 active=1 free=148"
    expect ask_as_coordinator("QUOTAS") == quotas.join("\n")
    expect_list("NEEDED age=50+ sex=male district=gulu area=urban", [
      "148 age=50+ sex=male district=gulu area=urban",
    ])
    expect_list("COUNT", ["2"])
    expect_list("SAMPLE", [record_1, record_2, record_4.replace("counted", "struck:too-short")])
    expect receive("ivy") == "" and receive("joe") == ""
  })
}

test "a struck interview's place can go to a caller, and it's restored only if all have room" {
  with_five_interviews(survey_with_gulu_target(3), () => {
    expect screen("early", gulu_woman) == "BYE unneeded [closed]"
    expect ask_as_coordinator("STRIKE 4 duplicate") == "OK"
    _ = admit("6", gulu_woman)
    before = ask_as_coordinator("QUOTAS\nSAMPLE")
    expect ask_as_coordinator("RESTORE 4") == "ERR full"
    expect ask_as_coordinator("QUOTAS\nSAMPLE") == before
    expect quota_line("urban").contains(" completed=1 ")

    expect send("6", "QUIT") == "OK\nBYE withdrawn [closed]"
    expect ask_as_coordinator("RESTORE 4\nRESTORE 4") == "OK\nOK"
    expect quota_line("gulu") == "target=3 completed=2 active=1 free=0"
    expect quota_line("urban").contains(" completed=2 ")
    expect_list("SAMPLE", [record_1, record_2, record_4])
  })
}

test "a target can be lowered to where a struck interview can't be restored, and raised again" {
  with_gulu_interview(_ => {
    expect send("ivy", "DONE") == "OK\nENDED completed"
    expect ask_as_coordinator("STRIKE 1 duplicate") == "OK"
    restart_with(survey_with_gulu_target(0))
    expect ask_as_coordinator("RESTORE 1") == "ERR full"
    restart_with(survey_with_gulu_target(1))
    expect ask_as_coordinator("RESTORE 1") == "OK"
    expect quota_line("gulu") == "target=1 completed=1 active=0 free=0"
  })
}

test "a strike changes which waiting caller is the scarcest" {
  with_five_interviews(() => {
    _ = admit("6", "en 30-49 male wakiso urban")
    _ = admit("7", gulu_woman)
    is_struck = each(false, true)
    if is_struck { expect ask_as_coordinator("STRIKE 1 duplicate") == "OK" }
    take_call("joe", if is_struck { 7 } else { 6 })
  })
}

test "a strike or a restore needs a record's number, and a strike needs a reason" {
  with_five_interviews(() => {
    for line in [
      "STRIKE 3 duplicate",
      "STRIKE 5 duplicate",
      "STRIKE x duplicate",
      "STRIKE 99",
      "RESTORE 99",
      "STRIKE",
      "RESTORE",
      "STRIKE +1 duplicate",
      "RESTORE 1 now",
      "RESTORE 18446744073709551617",
    ] {
      expect ask_as_coordinator(line) == "ERR no-record"
    }

    for rest in ["", " ", " two words", " Duplicate", " a=b", " {"x".repeat(33)}"[..]] {
      expect ask_as_coordinator("STRIKE 1{rest}") == "ERR bad-text"
    }

    expect ask_as_coordinator("RESTORE 001") == "OK"
    expect_list("SAMPLE", [record_1, record_2, record_4])
  })
}

test "records and strikes outlast a kill, a lost token and a new question" {
  with_five_interviews(() => {
    expect ask_as_coordinator("STRIKE 2 duplicate") == "OK"
    kill()
    close("ivy")
    write_file("survey.json", survey_with_water())
    start(["INTERVIEWERS=ivy:{interviewer_token}"])
    _ = admit("6", "{gulu_woman} tap")
    sign_in("ivy", "en,lg")
    complete("ivy", 6)
    expect_list("COUNT water BY", ["1 water=? BY=ivy", "1 water=? BY=joe", "1 water=tap BY=ivy"])
    expect_list("COUNT water=tap", ["1"])
    expect quota_line("wakiso").contains(" completed=0 ")
    expect ask_as_coordinator("RESTORE 2") == "OK"
    expect quota_line("wakiso").contains(" completed=1 ")
  })
}

// Expects the quotas to agree with the one record, and returns whether it's counted.
fn is_record_counted() -> Bool {
  seen = (ask_as_coordinator("SAMPLE"), counts())
  facts = "2027-03-01 ivy en age=young sex=f"
  if seen == ("OK 1\n1 counted {facts}", "young 1+0 women 1+0") { return true }
  expect seen == ("OK 1\n1 struck:duplicate {facts}", "young 0+0 women 0+0")
  false
}

test "a strike or a restore that can't be saved isn't confirmed" {
  (was_counted, line) = each((true, "STRIKE 1 duplicate"), (false, "RESTORE 1"))
  with_one_record(was_counted, () => {
    set_disk_fault(:full)
    expect send("cora", line) == "ERR down"
    expect send("cora", "RESTORE 2\nSTRIKE 1") == "ERR no-record\nERR bad-text"
    if was_counted { expect send("cora", "RESTORE 1") == "OK" }  // There's nothing to save.
    expect is_record_counted() == was_counted
    set_disk_fault(:ok)
    expect send("cora", line) == "OK"
    expect is_record_counted() != was_counted
  })
}

test "whatever fails, the quotas agree with the record, and a confirmed strike or restore is kept" {
  (was_counted, line) = each((true, "STRIKE 1 duplicate"), (false, "RESTORE 1"))
  with_one_record(was_counted, () => {
    reply = simulate(() => send("cora", line))
    expect is_record_counted() != was_counted or not reply.contains("OK")
    expect ask_as_coordinator(line) == "OK"
    power_loss()
    start([])
    expect is_record_counted() != was_counted
  })
}

test "a repeated strike or restore isn't confirmed while the first is still being saved" {
  (was_counted, line) = each((true, "STRIKE 1 duplicate"), (false, "RESTORE 1"))
  with_one_record(was_counted, () => {
    sign_in_coordinator("cleo")
    set_disk_fault(:slow(20s))
    expect send("cora", line) == "" and send("cleo", line) == ""
    expect is_record_counted() == was_counted
    finish_saving()
    expect receive("cora") == "OK" and receive("cleo") == "OK"
    expect is_record_counted() != was_counted
  })
}

test "coordinators who strike or restore at once move the places just once" {
  (was_counted, line) = each((true, "STRIKE 1 duplicate"), (false, "RESTORE 1"))
  with_one_record(was_counted, () => {
    sign_in_coordinator("cleo")
    replies = simulate(only: [], () => tasks.map(["cora", "cleo"], name => send(name, line)))
    expect replies == ["OK", "OK"] and is_record_counted() != was_counted
  })
}

test "a restore and a caller can't both have the last place" {
  with_one_record(is_counted: false, () => {
    _ = admit("man", "en young m")
    _ = dial("late", "CALL en\nANSWER young")
    (to_cora, to_caller) = simulate(only: [], () => {
      tasks.all(() => send("cora", "RESTORE 1"), () => send("late", "ANSWER m"))
    })

    if to_cora == "OK" {
      expect to_caller == "BYE unneeded [closed]" and counts() == "young 1+1 women 1+0"
    } else {
      expect to_cora == "ERR full" and to_caller.starts_with("HELD ")
      expect counts() == "young 0+2 women 0+0"
    }
  })
}
