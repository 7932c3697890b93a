// These tests run the real main on a simulated network, disk and clock.
import tasks
import server/scenarios {
  close, kill, power_loss, set_disk_fault, start, wait, write_bytes, write_file,
}
import ./scene {
  admit, ask_as_coordinator, complete, coordinator_token, counts, dial, example_survey, expect_list,
  expect_only_completed, expect_record, finish_saving, gulu_woman, interviewer_token, joes_token,
  quota_line, receive, record_1, record_2, record_4, restart_with, screen, send, send_and_listen,
  set_clock, sign_in, sign_in_coordinator, start_interview, survey_with_life, survey_with_water,
  take_call, talk_for_16_minutes, wait_until, wait_until_expiring, with_five_interviews,
  with_gulu_interview, with_one_record, with_server, with_survey,
}

with scenarios

// This is here because no other file's tests can see `main`.
pub fn run_scene(settings: [Str], files: [(Str, [u8])], scenario: fn()) {
  scenarios.run(main, settings: settings, files: files, scenario)
}

// ## Starting, stopping and signing in

test "a coordinator sees the quotas" {
  with_server(() => {
    expect ask_as_coordinator("QUOTAS").lines() == [
      "OK 3",
      "children target=0 completed=0 active=0 free=0",
      "young target=2 completed=0 active=0 free=2",
      "women target=3 completed=0 active=0 free=3",
    ]
  })
}

// ## What's still needed

test "a coordinator sees the combinations that are needed, scarcest first" {
  with_server(() => {
    expect ask_as_coordinator("NEEDED")
      == "OK 3\n2 age=young sex=f\n2 age=young sex=m\n3 age=old sex=f"

    _ = start_interview()
    expect send("ivy", "DONE") == "OK\nENDED completed"
    expect ask_as_coordinator("NEEDED")
      == "OK 3\n1 age=young sex=f\n2 age=old sex=f\n1 age=young sex=m"

    _ = admit("man", "en young m")
    expect ask_as_coordinator("NEEDED") == "OK 1\n2 age=old sex=f"
  })
}

test "a coordinator can ask about just some answers" {
  with_server(() => {
    expect ask_as_coordinator("NEEDED sex=m") == "OK 1\n2 age=young sex=m"
    expect ask_as_coordinator("NEEDED sex=f age=child") == "OK 0"
    for filter in ["sex", "sex=x", "town=gulu", "sex=f sex=m"] {
      expect ask_as_coordinator("NEEDED {filter}") == "ERR bad-answer"
    }
  })
}

// ## The register

test "only a completion leaves a record, and it outlasts a power failure" {
  with_five_interviews(() => {
    expect_list("SAMPLE", [record_1, record_2, record_4])
    _ = admit("6", gulu_woman)
    expect send("6", "QUIT") == "OK\nBYE withdrawn [closed]"
    wait(31m)
    expect quota_line("gulu") == "target=150 completed=2 active=0 free=148"
    power_loss()
    start([])
    expect_list("SAMPLE", [record_1, record_2, record_4])
  })
}

test "a record has the UTC date of its DONE, and its interviewer's name as one word" {
  with_server(() => {
    start(["INTERVIEWERS=Ivy de Akello:{interviewer_token}"])
    set_clock("2027-03-01T23:58:00Z")
    _ = start_interview()
    (delay, day) = each((1m, "2027-03-01"), (2m, "2027-03-02"))
    wait(delay)
    expect send("ivy", "DONE") == "OK\nENDED completed"
    expect_list("SAMPLE", ["1 counted {day} Ivy_de_Akello en age=young sex=f"])
  })
}

test "a coordinator lists the records that match every filter" {
  with_five_interviews(() => {
    expect_list("SAMPLE BY=joe LANG=en", [record_4])
    expect_list("SAMPLE DAY=2027-01-07 district=gulu", [record_1, record_4])
    expect_list("SAMPLE DAY=2027-01-06", [])
    for filter in ["DAY=soon", "BY=Joe", "BY=", "BY=joe=x", "LANG=?"] {
      expect ask_as_coordinator("SAMPLE {filter}") == "ERR bad-answer"
    }
  })
}

test "a coordinator counts the records, split by the fields in the order asked" {
  with_five_interviews(() => {
    expect_list("COUNT area sex", ["1 area=rural sex=female", "2 area=urban sex=male"])
    expect_list("COUNT district=gulu BY", ["1 BY=ivy", "1 BY=joe"])
    expect_list("COUNT LANG DAY", ["2 LANG=en DAY=2027-01-07", "1 LANG=lg DAY=2027-01-07"])
    expect_list("COUNT", ["3"])
    expect_list("COUNT district=mbale", ["0"])
    expect_list("COUNT sex district=mbale", [])
  })
}

test "an unknown or repeated field, or an unknown answer, is refused" {
  with_five_interviews(() => {
    for verb in ["SAMPLE", "COUNT"] {
      for fields in [
        "tribe",
        "tribe=x",
        "by=ivy",
        "=male",
        "sex sex=male",
        "sex=male sex=male",
        "BY BY",
        "DAY=a DAY=b",
        "DAY=2027-01-07 DAY=2027-01-08",
        "sex=other",
        "sex=",
        "sex=?",
        "sex=rural",
      ] {
        expect ask_as_coordinator("{verb} {fields}") == "ERR bad-answer"
      }
    }

    expect ask_as_coordinator("SAMPLE sex\nSAMPLE BY") == "ERR bad-answer\nERR bad-answer"
  })
}

test "a record keeps a question, an answer and a language that have left the survey" {
  with_survey(survey_with_water(), () => {
    _ = admit("1", "lg 18-29 female gulu rural well")
    sign_in("ivy", "lg")
    complete("ivy", 1)
    record = "1 counted 2027-03-01 ivy lg age=18-29 sex=female district=gulu area=rural water=well"

    restart_with(survey_with_water().replace("well", "spring"))
    expect_list("COUNT water", ["1 water=well"])
    expect ask_as_coordinator("COUNT water=well") == "ERR bad-answer"

    restart_with(example_survey().replace(`["en", "lg"]`, `["en"]`))
    expect send("cora", "COORDINATOR {coordinator_token}\nSAMPLE LANG=lg\nCOUNT water")
      == "HELLO en\nOK\nOK 1\n{record}\nERR bad-answer"
  })
}

// ## Striking and restoring

test "a strike gives back its places once, and a second changes only the reason" {
  with_five_interviews(() => {
    var quotas = ask_as_coordinator("QUOTAS").lines().map(line => "{line}")
    expect ask_as_coordinator("STRIKE 4 duplicate\nSTRIKE 4 too-short") == "OK\nOK"
    quotas[2] = "under-thirty target=300 completed=1 active=1 free=298"
    quotas[6] = "urban target=160 completed=1 active=0 free=159"
    quotas[7] = "gulu target=150 completed=1 active=1 free=148"
    expect ask_as_coordinator("QUOTAS") == quotas.join("\n")
    expect_list("NEEDED age=50+ sex=male district=gulu area=urban", [
      "148 age=50+ sex=male district=gulu area=urban",
    ])
    expect_list("COUNT", ["2"])
    expect_list("SAMPLE", [record_1, record_2, record_4.replace("counted", "struck:too-short")])
    expect receive("ivy") == "" and receive("joe") == ""
  })
}

test "a struck interview's place can go to a caller, and it's restored only if all have room" {
  file = example_survey().replace(`"gulu", "target": 150`, `"gulu", "target": 3`)
  with_five_interviews(file, () => {
    expect screen("early", gulu_woman) == "BYE unneeded [closed]"
    expect ask_as_coordinator("STRIKE 4 duplicate") == "OK"
    _ = admit("6", gulu_woman)
    before = ask_as_coordinator("QUOTAS\nSAMPLE")
    expect ask_as_coordinator("RESTORE 4") == "ERR full"
    expect ask_as_coordinator("QUOTAS\nSAMPLE") == before
    expect quota_line("urban").contains(" completed=1 ")

    expect send("6", "QUIT") == "OK\nBYE withdrawn [closed]"
    expect ask_as_coordinator("RESTORE 4\nRESTORE 4") == "OK\nOK"
    expect quota_line("gulu") == "target=3 completed=2 active=1 free=0"
    expect quota_line("urban").contains(" completed=2 ")
    expect_list("SAMPLE", [record_1, record_2, record_4])
  })
}

test "a strike changes which waiting caller is the scarcest" {
  with_five_interviews(() => {
    _ = admit("6", "en 30-49 male wakiso urban")
    _ = admit("7", gulu_woman)
    is_struck = each(false, true)
    if is_struck { expect ask_as_coordinator("STRIKE 1 duplicate") == "OK" }
    take_call("joe", if is_struck { 7 } else { 6 })
  })
}

test "a strike or a restore needs a record's number, and a strike needs a reason" {
  with_five_interviews(() => {
    for line in [
      "STRIKE 3 duplicate",
      "STRIKE 5 duplicate",
      "STRIKE x duplicate",
      "STRIKE 99",
      "RESTORE 99",
      "STRIKE",
      "RESTORE",
      "STRIKE +1 duplicate",
      "RESTORE 1 now",
      "RESTORE 18446744073709551617",
    ] {
      expect ask_as_coordinator(line) == "ERR no-record"
    }

    for rest in ["", " ", " two words", " Duplicate", " a=b", " {"x".repeat(33)}"[..]] {
      expect ask_as_coordinator("STRIKE 1{rest}") == "ERR bad-text"
    }

    expect ask_as_coordinator("RESTORE 001") == "OK"
    expect_list("SAMPLE", [record_1, record_2, record_4])
  })
}

test "records and strikes outlast a kill, a lost token and a new question" {
  with_five_interviews(() => {
    expect ask_as_coordinator("STRIKE 2 duplicate") == "OK"
    kill()
    close("ivy")
    write_file("survey.json", survey_with_water())
    start(["INTERVIEWERS=ivy:{interviewer_token}"])
    _ = admit("6", "{gulu_woman} tap")
    sign_in("ivy", "en,lg")
    complete("ivy", 6)
    expect_list("COUNT water BY", ["1 water=? BY=ivy", "1 water=? BY=joe", "1 water=tap BY=ivy"])
    expect_list("COUNT water=tap", ["1"])
    expect quota_line("wakiso").contains(" completed=0 ")
    expect ask_as_coordinator("RESTORE 2") == "OK"
    expect quota_line("wakiso").contains(" completed=1 ")
  })
}

// Expects the quotas to agree with the one record, and returns whether it's counted.
fn is_record_counted() -> Bool {
  seen = (ask_as_coordinator("SAMPLE"), counts())
  facts = "2027-03-01 ivy en age=young sex=f"
  if seen == ("OK 1\n1 counted {facts}", "young 1+0 women 1+0") { return true }
  expect seen == ("OK 1\n1 struck:duplicate {facts}", "young 0+0 women 0+0")
  false
}

test "a strike or a restore that can't be saved isn't confirmed" {
  (was_counted, line) = each((true, "STRIKE 1 duplicate"), (false, "RESTORE 1"))
  with_one_record(was_counted, () => {
    set_disk_fault(:full)
    expect send("cora", line) == "ERR down"
    expect send("cora", "RESTORE 2\nSTRIKE 1") == "ERR no-record\nERR bad-text"
    if was_counted { expect send("cora", "RESTORE 1") == "OK" }  // There's nothing to save.
    expect is_record_counted() == was_counted
    set_disk_fault(:ok)
    expect send("cora", line) == "OK"
    expect is_record_counted() != was_counted
  })
}

test "whatever fails, the quotas agree with the record, and a confirmed strike or restore is kept" {
  (was_counted, line) = each((true, "STRIKE 1 duplicate"), (false, "RESTORE 1"))
  with_one_record(was_counted, () => {
    reply = simulate(() => send("cora", line))
    expect is_record_counted() != was_counted or not reply.contains("OK")
    expect ask_as_coordinator(line) == "OK"
    power_loss()
    start([])
    expect is_record_counted() != was_counted
  })
}

test "a repeated strike or restore isn't confirmed while the first is still being saved" {
  (was_counted, line) = each((true, "STRIKE 1 duplicate"), (false, "RESTORE 1"))
  with_one_record(was_counted, () => {
    sign_in_coordinator("cleo")
    set_disk_fault(:slow(20s))
    expect send("cora", line) == "" and send("cleo", line) == ""
    expect is_record_counted() == was_counted
    finish_saving()
    expect receive("cora") == "OK" and receive("cleo") == "OK"
    expect is_record_counted() != was_counted
  })
}

test "coordinators who strike or restore at once move the places just once" {
  (was_counted, line) = each((true, "STRIKE 1 duplicate"), (false, "RESTORE 1"))
  with_one_record(was_counted, () => {
    sign_in_coordinator("cleo")
    replies = simulate(only: [], () => tasks.map(["cora", "cleo"], name => send(name, line)))
    expect replies == ["OK", "OK"] and is_record_counted() != was_counted
  })
}

test "a restore and a caller can't both have the last place" {
  with_one_record(is_counted: false, () => {
    _ = admit("man", "en young m")
    _ = dial("late", "CALL en\nANSWER young")
    (to_cora, to_caller) = simulate(only: [], () => {
      tasks.all(() => send("cora", "RESTORE 1"), () => send("late", "ANSWER m"))
    })

    if to_cora == "OK" {
      expect to_caller == "BYE unneeded [closed]" and counts() == "young 1+1 women 1+0"
    } else {
      expect to_cora == "ERR full" and to_caller.starts_with("HELD ")
      expect counts() == "young 0+2 women 0+0"
    }
  })
}

test "a coordinator who stops reading holds nobody up, and later gets the moment that they asked" {
  set_time_limit(120s)
  with_survey(example_survey().replace(`"target": `, `"target": 1`), () => {
    name = "i".repeat(255)  // So that the list doesn't fit in the connection's buffer.
    start(["INTERVIEWERS={name}:{interviewer_token}"])
    sign_in("ivy", "en")
    _ = tasks.map_index(501, i => admit("caller-{i}", gulu_woman))
    for number in 1..=500 { complete("ivy", number) }

    sign_in_coordinator("cora")
    early = write_bytes("cora", "SAMPLE\n", 0s).bytes()
    wait(5s)
    complete("ivy", 501)
    expect ask_as_coordinator("STRIKE 500 duplicate\nCOUNT") == "OK\nOK 1\n500"

    late = receive("cora")
    expect late.size > 100_000
    facts = "2027-03-01 {name} en age=18-29 sex=female district=gulu area=rural"
    expect "{early.utf8_lossy()}{late}"
      == "OK 500\n{List.filled_by(500, i => "{i + 1} counted {facts}").join("\n")}"
  })
}

// The last build without records wrote these files on the example survey. It admitted three callers
// like `gulu_woman`, and completed the first two.
const old_files = embed "../test/before-records/"
const third_callers_code = "885591962371"

test "completions from before there were records stay counted, and later ones get records" {
  files = old_files.map(((name, bytes)) => ("data/{name}", copy bytes))
  with_survey(example_survey(), files.map(file => (file.0[..], file.1[..])), () => {
    expect ask_as_coordinator("SAMPLE\nSTRIKE 1 duplicate") == "OK 0\nERR no-record"
    expect quota_line("gulu") == "target=150 completed=2 active=1 free=147"

    expect dial("3", "RESUME {third_callers_code}") == "HELD {third_callers_code}\nWAITING"
    sign_in("ivy", "en,lg")
    complete("ivy", 3)
    expect_list("SAMPLE", [
      "3 counted 2027-03-01 ivy en age=18-29 sex=female district=gulu area=rural",
    ])
    expect quota_line("gulu") == "target=150 completed=3 active=0 free=147"

    expect ask_as_coordinator("STRIKE 3 duplicate") == "OK"
    start([])
    expect quota_line("gulu") == "target=150 completed=2 active=0 free=148"
  })
}

// ## Corrections

test "a correction moves an interview's places, and its record and a strike follow it" {
  with_gulu_interview(_ => {
    var quotas = ask_as_coordinator("QUOTAS").lines().map(line => "{line}")
    expect send("ivy", "CORRECT district=mbale") == "OK"
    expect receive("caller") == "" and receive("joe") == ""
    quotas[7] = "gulu target=150 completed=0 active=0 free=150"
    quotas[8] = "mbale target=150 completed=0 active=1 free=149"
    expect ask_as_coordinator("QUOTAS") == quotas.join("\n")

    expect send("ivy", "DONE") == "OK\nENDED completed"
    expect quota_line("mbale") == "target=150 completed=1 active=0 free=149"
    expect_record("age=18-29 sex=female district=mbale area=rural")
    expect ask_as_coordinator("STRIKE 1 duplicate") == "OK"
    expect_only_completed(0)
  })
}

test "the next interviewer and NEEDED go by the corrected answers" {
  with_gulu_interview(_ => {
    expect send("ivy", "NOTE at question 7\nCORRECT area=urban age=30-49") == "OK\nOK"
    close("ivy")
    expect send("joe", "READY")
      == "OK\nINTERVIEW 1 en age=30-49 sex=female district=gulu area=urban\nNOTE at question 7"
    expect_list("NEEDED age=50+ sex=male district=wakiso area=urban", [
      "159 age=50+ sex=male district=wakiso area=urban",
    ])
  })
}

test "a dropped caller's answers can be corrected, and that outlasts a crash" {
  with_gulu_interview(code => {
    close("caller")
    expect receive("ivy") == "DROPPED"
    expect send("ivy", "CORRECT sex=male") == "OK"
    if each(true, false) { kill() } else { power_loss() }
    start([])
    expect quota_line("rural-men") == "target=220 completed=0 active=1 free=219"
    expect quota_line("rural-women") == "target=220 completed=0 active=0 free=220"
    expect dial("again", "RESUME {code}") == "HELD {code}\nWAITING"
    expect send("again", "QUIT") == "OK\nBYE withdrawn [closed]"
    expect_only_completed(0)
  })
}

test "a correction needs pairs of different questions and their answers, and may change nothing" {
  with_gulu_interview(_ => {
    before = ask_as_coordinator("QUOTAS")
    for rest in [
      "",
      " district",
      " LANG=lg",
      " sex=male sex=male",
      " district=mbale area=town",
      " ",
      " district=",
      " =mbale",
      " district=mbale=gulu",
      " district=mbale now",
      " district=urban",
    ] {
      expect send("ivy", "CORRECT{rest}") == "ERR bad-answer"
      expect ask_as_coordinator("QUOTAS") == before
    }

    expect send("ivy", "CORRECT district=gulu") == "OK"
    expect ask_as_coordinator("QUOTAS") == before
  })
}

test "a caller who waits again takes their turn by the corrected answers" {
  with_gulu_interview(_ => {
    expect send("ivy", "DONE") == "OK\nENDED completed"
    for caller in ["2", "3"] { _ = admit(caller, "en 30-49 male wakiso urban") }
    take_call("ivy", 2)
    expect send("ivy", "CORRECT age=18-29 sex=female district=gulu area=rural") == "OK"
    close("ivy")
    take_call("joe", 3)
  })
}

// Restarts the server with this survey, and connects the caller to "ivy" again.
fn resume_on_survey(file: Str, code: Str) {
  for client in ["caller", "ivy"] { close(client) }
  restart_with(file)
  expect dial("caller", "RESUME {code}") == "HELD {code}\nWAITING"
  sign_in("ivy", "en")
  take_call("ivy", 1)
}

test "the answer to a question that was added later goes last" {
  with_gulu_interview(code => {
    water = `{"name": "water", "answers": ["tap", "well"], "prompts": {"en": "?", "lg": "?"}},`
    resume_on_survey(example_survey().replace(`"questions": [`, `"questions": [` + water), code)
    expect dial("new", "CALL en").starts_with("ASK water ")
    expect send("ivy", "CORRECT water=tap district=mbale\nDONE") == "OK\nOK\nENDED completed"
    expect_record("age=18-29 sex=female district=mbale area=rural water=tap")
  })
}

test "a correction can't name what has left the survey, and leaves it on the interview" {
  with_gulu_interview(code => {
    resume_on_survey(survey_with_water(), code)
    expect send("ivy", "CORRECT water=well district=mbale") == "OK"
    resume_on_survey(each(example_survey(), survey_with_water().replace("well", "spring")), code)
    expect send("ivy", "CORRECT water=well") == "ERR bad-answer"
    expect send("ivy", "CORRECT district=wakiso\nDONE") == "OK\nOK\nENDED completed"
    expect_record("age=18-29 sex=female district=wakiso area=rural water=well")
  })
}

test "after a correction that the quotas can't take, the interview goes on as it was" {
  with_server(() => {
    _ = admit("caller", "en old f")
    sign_in("ivy", "en")
    take_call("ivy", 1)
    for man in ["a", "b"] { _ = admit(man, "en young m") }
    expect send("ivy", "CORRECT age=young\nCORRECT age=child") == "ERR full\nERR full"
    expect send("ivy", "CORRECT sex=m") == "ERR unneeded"
    expect counts() == "young 0+2 women 0+1" and receive("caller") == "CONNECTED"
    expect send("ivy", "DONE") == "OK\nENDED completed"
    expect_list("SAMPLE", ["1 counted 2027-03-01 ivy en age=old sex=f"])
  })
}

test "a correction can't leave the caller in no quota" {
  only_gulu = `"quotas": [{"name": "gulu", "target": 150, "group": {"district": ["gulu"]}}]}`
  with_gulu_interview(example_survey().cut_text(`"quotas"`).0 + only_gulu, _ => {
    expect send("ivy", "CORRECT district=mbale") == "ERR unneeded"
    expect_list("QUOTAS", ["gulu target=150 completed=0 active=1 free=149"])
  })
}

test "a correction puts off the expiry only if it's accepted" {
  with_gulu_interview(example_survey(`"hold_minutes": 1,`), _ => {
    connected = Clock.monotonic()
    (pairs, reply, expiry) = each(
      ("district=mbale", "OK", 100s),
      ("district=gulu", "OK", 100s),
      ("age=under-18", "ERR full", 60s),
      ("district=jinja", "ERR bad-answer", 60s),
    )
    wait_until(connected + 40s)
    expect send("ivy", "CORRECT {pairs}") == reply
    wait_until(connected + expiry - 5s)
    expect quota_line("under-thirty") == "target=300 completed=0 active=1 free=299"
    wait_until(connected + expiry + 2s)
    expect receive("caller") == "BYE expired [closed]"
    expect_only_completed(0)
  })
}

test "a correction ends the caller's wait only if it's accepted" {
  with_server(() => {
    _ = start_interview()
    (pairs, reply, later) =
      each(("age=old", "OK", ""), ("age=child", "ERR full", "BYE idle [closed]"))
    wait(4m)
    expect send("ivy", "CORRECT {pairs}") == reply
    wait(2m)
    expect receive("ivy") == later
  })
}

test "a correction doesn't extend the longest life" {
  with_survey(survey_with_life("15"), () => {
    _ = talk_for_16_minutes()
    expect send("ivy", "CORRECT district=mbale") == "OK"
    close("ivy")
    wait(1s)
    expect receive("caller") == "BYE expired [closed]"
    expect_only_completed(0)
  })
}

test "an interview can't be corrected once it's expiring, or its interviewer has moved on" {
  with_server(() => {
    _ = start_interview()
    close("caller")
    expect receive("ivy") == "DROPPED"
    if each(true, false) { wait_until_expiring() } else { expect send("ivy", "READY") == "OK" }
    expect send("ivy", "CORRECT age=old\nCORRECT age=child") == "ERR no-interview\nERR no-interview"
    expect counts() == "young 0+1 women 0+1"
    finish_saving()
  })
}

test "a last-moment correction isn't confirmed until it's saved, and doesn't expire meanwhile" {
  with_server(() => {
    _ = start_interview()
    expect send("ivy", "SAY take your time") == "OK"
    wait(9m + 55s)
    set_disk_fault(:slow(20s))
    expect send("ivy", "CORRECT age=old") == ""
    expect counts() == "young 0+1 women 0+1"
    finish_saving()
    expect receive("ivy") == "OK" and counts() == "young 0+0 women 0+1"
  })
}

test "a correction that can't be saved isn't confirmed, and can be sent again" {
  with_server(() => {
    _ = start_interview()
    set_disk_fault(:full)
    expect send("ivy", "CORRECT age=old") == "ERR down" and counts() == "young 0+1 women 0+1"
    set_disk_fault(:ok)
    expect send("ivy", "CORRECT age=old") == "OK" and counts() == "young 0+0 women 0+1"
  })
}

test "whatever fails, a correction moves all its places or none, and a confirmed one is kept" {
  with_server(() => {
    _ = start_interview()
    expect send("ivy", "CORRECT age=old") == "OK"
    reply = simulate(() => send("ivy", "CORRECT age=young sex=m"))
    after = counts()
    expect after == "young 0+1 women 0+0"
      or (after == "young 0+0 women 0+1" and not reply.contains("OK"))
  })
}

test "of two corrections, a restore and a caller, just one gets the last place" {
  with_one_record(is_counted: false, () => {
    sign_in("joy", "en")
    for i, interviewer in ["ivy", "joy"] {
      _ = admit("woman-{i}", "en old f")
      take_call(interviewer, 2 + i)
    }

    _ = admit("man", "en young m")
    _ = dial("late", "CALL en\nANSWER young")
    (to_ivy, to_joy, to_cora, to_caller) = simulate(only: [], () => {
      tasks.all(
        () => send("ivy", "CORRECT age=young"),
        () => send("joy", "CORRECT age=young sex=m"),
        () => send("cora", "RESTORE 1"),
        () => send("late", "ANSWER m"),
      )
    })

    expect (to_ivy[..], to_joy[..], to_cora[..], to_caller.cut(' ').0, counts()[..]) is (
      "OK",
      "ERR full",
      "ERR full",
      "BYE",
      "young 0+2 women 0+2",
    )
      | ("ERR full", "OK", "ERR full", "BYE", "young 0+2 women 0+1")
      | ("ERR full", "ERR full", "OK", "BYE", "young 1+1 women 1+2")
      | ("ERR full", "ERR full", "ERR full", "HELD", "young 0+2 women 0+2")
  })
}

test "a caller who withdraws as they're corrected gives back every place" {
  with_server(() => {
    _ = start_interview()
    expect send("ivy", "CORRECT age=old") == "OK"
    set_disk_fault(:slow(2s))
    delay = 1s * each(0..4)
    (to_caller, to_ivy) = simulate(only: [], () => {
      tasks.all(
        () => {
          wait(1s)
          send_and_listen("caller", "QUIT")
        },
        () => {
          wait(delay)
          send_and_listen("ivy", "CORRECT age=young sex=m")
        },
      )
    })

    expect to_caller == "OK\nBYE withdrawn [closed]"
    expect to_ivy == "OK\nENDED withdrawn"
      or to_ivy.lines().sorted() == ["ENDED withdrawn", "ERR no-interview"]
    expect counts() == "young 0+0 women 0+0"
  })
}

test "if an interviewer leaves while their correction is being saved, the next one is shown it" {
  with_server(() => {
    _ = start_interview()
    sign_in("joy", "en")
    expect send("joy", "READY") == "OK"
    set_disk_fault(:slow(20s))
    expect send("ivy", "CORRECT age=old") == ""
    close("ivy")
    finish_saving()
    expect receive("joy") == "INTERVIEW 1 en age=old sex=f"
  })
}

// ## Filters

test "a mistyped day, language or interviewer is refused, and a good one may match nothing" {
  with_gulu_interview(_ => {
    expect send("ivy", "DONE") == "OK\nENDED completed"
    for filter in [
      "DAY=2027-1-8", "DAY=today", "DAY=2027-02-29", "DAY=", "LANG=EN", "LANG=?", "BY=Ivy", "BY=",
    ] {
      expect ask_as_coordinator("SAMPLE {filter}\nCOUNT {filter}")
        == "ERR bad-answer\nERR bad-answer"
    }

    for filter in ["DAY=2028-02-29", "LANG=lg", "BY=joe"] {
      expect ask_as_coordinator("SAMPLE {filter}\nCOUNT {filter}") == "OK 0\nOK 1\n0"
    }

    expect_list("COUNT DAY=2027-01-08 LANG=en BY=ivy", ["1"])
  })
}

test "a language or an interviewer that has left can be asked for if any record has it" {
  with_gulu_interview(_ => {
    expect send("ivy", "DONE") == "OK\nENDED completed"
    expect ask_as_coordinator("STRIKE 1 duplicate") == "OK"
    write_file("survey.json", example_survey().replace(`["en", "lg"]`, `["lg"]`))
    start(["INTERVIEWERS=ann lee:{interviewer_token}"])

    expect send("cora", "COORDINATOR {coordinator_token}") == "HELLO lg\nOK"
    expect send("cora", "SAMPLE BY=ivy LANG=en").lines() == [
      "OK 1",
      "1 struck:duplicate 2027-01-08 ivy en age=18-29 sex=female district=gulu area=rural",
    ]
    expect send("cora", "COUNT BY=ivy\nCOUNT BY=ann_lee") == "OK 1\n0\nOK 1\n0"
    expect send("cora", "COUNT BY=joe") == "ERR bad-answer"
  })
}

// The word, and every word that's one character more, fewer or different, or is in capitals.
fn typos_of(word: Str) -> List<Text> {
  var typos: List<Text> = [word, word.upper_ascii(), ""]
  for at in 0..=word.size {
    for slip in ["", "0", "3", "-", "+", "g", "J", "="] {
      typos.push("{word[..at]}{slip}{word[at..]}")
      if at < word.size { typos.push("{word[..at]}{slip}{word[at + 1..]}") }
    }
  }

  Set.of(typos).keys()
}

fn is_real_date(text: Str) -> Bool {
  parts = text.split('-').list()
  if parts.map(part => part.size) != [4, 2, 2] { return false }
  [year, month, day] = parts.filter_map(part => part.parse_digits(10)) else return false
  february = if year % 4 == 0 and (year % 100 != 0 or year % 400 == 0) { 29 } else { 28 }
  lengths = [31, february, 31, 30, 31, 30, 31, 31, 30, 31, 30, 31]
  1 <= month <= 12 and 1 <= day <= lengths[month - 1]
}

test "a filter is answered exactly if its value is one that its field can have" {
  with_five_interviews(() => {
    // Only records have "lg" and "joe" now, and only today's settings have "eg" and "Jo e".
    expect ask_as_coordinator("STRIKE 2 duplicate") == "OK"
    write_file(
      "survey.json",
      example_survey().replace(`["en", "lg"]`, `["en", "eg"]`).replace(`"lg":`, `"eg":`),
    )
    start(["INTERVIEWERS=ivy:{interviewer_token},Jo e:{joes_token}"])
    expect send("cora", "COORDINATOR {coordinator_token}") == "HELLO en,eg\nOK"

    (field, values) = each(
      ("DAY", "2027-01-07 2028-02-29"),
      ("LANG", "en eg lg"),
      ("BY", "ivy Jo_e joe"),
      ("area", "rural urban"),
    )
    verb = each("SAMPLE", "COUNT", "COUNT sex", "SAMPLE district=mbale")
    for typo in values.words().list().flat_map(value => typos_of(value)) + ["cora"] {
      is_good = if field == "DAY" { is_real_date(typo) } else { values.words().has(typo) }
      reply = send("cora", "{verb} {field}={typo}")
      if is_good { expect reply.starts_with("OK ") } else { expect reply == "ERR bad-answer" }
    }
  })
}
