// Starting on a survey, restarting on a changed one, and what a stop keeps and erases.
import tasks
import server/scenarios {
  checkpoint, close, kill, power_loss, send_sigterm, set_disk_fault, start, wait, write_bytes,
}
import ../scene {
  admit, ask_as_coordinator, counts, dial, example_survey, expect_list, expect_only_completed,
  expect_record, gulu_woman, interviewer_token, joes_token, quota_line, receive, refuses_survey,
  restart_with, screen, send, sign_in, start_interview, survey_file, take_call, wait_until,
  with_gulu_interview, with_server, with_survey,
}

with scenarios

// ## Starting

test "the server doesn't start with a mistake in its survey" {
  with_server(() => {
    expect refuses_survey(survey_file.replace(`["f"]`, `["w"]`), "unknown answer sex=w")
  })
}

test "held places outlast a restart, at which a target can change but a group can't" {
  with_server(() => {
    for caller in ["a", "b"] { _ = admit(caller, "en young f") }
    power_loss()
    restart_with(survey_file.replace(`"target": 2`, `"target": 5`))
    expect ask_as_coordinator("QUOTAS").contains("young target=5 completed=0 active=2 free=3")

    expect refuses_survey(
      survey_file.replace(`"target": 2`, `"target": 1`),
      "is below its completed",
    )
    expect refuses_survey(survey_file.replace(`["f"]`, `["m"]`), "only the quotas' targets")
  })
}

test "completed counts outlast a restart that reorders the quotas, and still fill them" {
  with_server(() => {
    _ = start_interview()
    _ = admit("man", "en young m")
    expect send("ivy", "DONE\nREADY\nDONE").ends_with("OK\nENDED completed")
    power_loss()

    young = `{"name": "young", "target": 2, "group": {"age": ["young"]}}`
    women = `{"name": "women", "target": 3, "group": {"sex": ["f"]}}`
    restart_with(survey_file.replace(young, "@").replace(women, young).replace("@", women))
    expect counts() == "women 1+0 young 2+0"
    expect screen("late", "en young f") == "BYE unneeded [closed]"
  })
}

test "counts and codes outlast a restart that reorders a group's answers" {
  with_survey(example_survey(), () => {
    _ = admit("first", "en 50+ female gulu rural")
    code = admit("second", "en 50+ female gulu rural")
    close("second")
    sign_in("ivy", "en")
    expect send("ivy", "READY\nDONE").ends_with("OK\nENDED completed")

    ages = `["30-49", "50+"]`
    since = checkpoint()
    restart_with(example_survey().replace(ages, `["50+", "30-49"]`))
    expect since.exit_codes() == [0]
    expect quota_line("thirty-and-over") == "target=300 completed=1 active=1 free=298"
    expect dial("again", "RESUME {code}") == "HELD {code}\nWAITING"

    for others in [`["50+"]`, `["50+", "30-49", "18-29"]`, `["50+", "18-29"]`] {
      expect refuses_survey(example_survey().replace(ages, others), "only the quotas' targets")
    }
  })
}

test "one call fixes the quotas, even if it's withdrawn, and a new data folder frees them" {
  with_gulu_interview(_ => {
    expect send("caller", "QUIT") == "OK\nBYE withdrawn [closed]"
    without_wakiso = example_survey().cut_text(`{ "name": "wakiso"`).0.cut_last(',').0 + "]}"
    expect refuses_survey(without_wakiso, "only the quotas' targets can change")

    start(["--listen", "127.0.0.1:8090", "--survey", "survey.json", "--data", "new-data"])
    expect ask_as_coordinator("QUOTAS").lines()[0] == "OK 8"
  })
}

test "an answer that's added later can be given, but can't join a group" {
  with_gulu_interview(_ => {
    with_answer = example_survey().replace(`["under-18", `, `["under-12", "under-18", `)
    restart_with(with_answer)
    _ = admit("child", "en under-12 female gulu rural")
    expect quota_line("gulu") == "target=150 completed=0 active=2 free=148"

    in_group = with_answer.replace(`["under-18"]`, `["under-12", "under-18"]`)
    expect refuses_survey(in_group, "only the quotas' targets can change")
  })
}

test "a caller whose language has left the survey can resume, but nobody can serve them" {
  with_survey(example_survey(), () => {
    code = admit("caller", gulu_woman)
    restart_with(example_survey().replace(`["en", "lg"]`, `["lg"]`))
    expect send("again", "RESUME {code}") == "HELLO lg\nHELD {code}\nWAITING"
    expect send("ivy", "INTERVIEWER {interviewer_token} en")
      == "HELLO lg\nBYE bad-language [closed]"
    expect send("joe", "INTERVIEWER {joes_token} lg") == "HELLO lg\nOK"
    expect send("joe", "READY") == "OK"
    expect send("joe", "DONE") == "ERR no-interview"
  })
}

// ## Stopping

test "a shutdown says goodbye to an idle client, and doesn't wait for it" {
  with_server(() => {
    expect receive("a") == "HELLO en,lg"
    since = checkpoint()
    send_sigterm()
    expect since.exit_codes() == [0]
    expect checkpoint().at - since.at < 1000
    expect receive("a") == "BYE restarting [closed]"
  })
}

// Has a client send this in the screening and read nothing, which holds a stop up for some seconds.
fn stall_a_client(text: Str = "ANSWER x\n".repeat(1_000)) {
  _ = dial("stalled", "CALL en")
  _ = write_bytes("stalled", text, 0s)
  wait(1s)
}

// Lets the interview pass its longest life with both sides on the line, and adds a note.
fn with_old_interview(scenario: fn(Str)) {
  with_gulu_interview(example_survey(`"hold_minutes": 1, "max_minutes": 1,`), code => {
    for _ in 0..3 {
      wait(21s)
      expect send("caller", "SAY yes") == "OK" and receive("ivy") == "SAID yes"
    }

    expect send("ivy", "NOTE at question 7") == "OK"
    scenario(code)
  })
}

// Expects that the caller can resume after a restart, and that "ivy" is then shown the note.
fn expect_to_go_on(code: Str, number: Int) {
  expect dial("again", "RESUME {code}") == "HELD {code}\nWAITING"
  sign_in("ivy-again", "en")
  expect send("ivy-again", "READY").lines() == [
    "OK",
    "INTERVIEW {number} en age=18-29 sex=female district=gulu area=rural",
    "NOTE at question 7",
  ]
}

test "an old interview that's under way outlasts a clean stop" {
  with_old_interview(code => {
    if each(false, true) { stall_a_client() }
    send_sigterm()
    for client in ["caller", "ivy"] { expect receive(client).ends_with("BYE restarting [closed]") }

    start([])
    expect quota_line("gulu") == "target=150 completed=0 active=1 free=149"
    expect_to_go_on(code, 1)
  })
}

test "an interview that expired before a stop stays expired" {
  with_old_interview(code => {
    close("ivy")
    wait(1s)
    expect receive("caller") == "BYE expired [closed]"
    stall_a_client()
    send_sigterm()

    start([])
    expect dial("again", "RESUME {code}") == "BYE bad-code [closed]"
    expect_only_completed(0)
  })
}

// What's nearly up, or already up, when a stop begins.
type Deadline = idle_time | life | past_life

// What makes a stop take some seconds.
type Holdup = unread_replies | half_a_line | slow_disk

fn hold_up_the_stop(holdup: Holdup) {
  match holdup {
    :unread_replies => stall_a_client()
    :half_a_line => stall_a_client("ANSW")
    :slow_disk => {
      stall_a_client()
      set_disk_fault(:slow(20s))
    }
  }
}

test "however near its end an interview is, and whoever is on it, a slow stop doesn't end it" {
  (deadline, holdup) = (each(Deadline.all), each(Holdup.all))
  has_caller = each(true, false)
  has_interviewer = deadline is :past_life or each(true, false)
  with_gulu_interview(example_survey(`"hold_minutes": 1, "max_minutes": 2,`), code => {
    began = Clock.monotonic()
    if deadline is not :idle_time {
      for _ in 0..2 {
        wait(45s)
        expect send("ivy", "SAY go on") == "OK"
      }
    }

    expect send("ivy", "NOTE at question 7") == "OK"
    if not has_caller { close("caller") }
    if not has_interviewer { close("ivy") }
    wait_until(
      began + match deadline {
        :idle_time => 58s
        :life => 117s + 500ms
        :past_life => 125s
      }
    )

    hold_up_the_stop(holdup)
    send_sigterm()
    set_disk_fault(:ok)
    start([])
    expect quota_line("gulu") == "target=150 completed=0 active=1 free=149"
    expect_to_go_on(code, 1)
  })
}

test "a request that comes with a stop ends an interview only if it's an ending that was saved" {
  with_old_interview(code => {
    expect receive("late") == "HELLO en,lg"
    (client, line) = each(
      ("ivy", "DONE"),
      ("ivy", "CANCEL"),
      ("caller", "QUIT"),
      ("ivy", "READY"),
      ("late", "RESUME {code}"[..]),
    )
    stall_a_client()
    (_, reply) = simulate(only: [], () => tasks.all(() => send_sigterm(), () => send(client, line)))
    heard = "{reply}\n{receive(client)}".lines()
    expect not heard.has("BYE bad-code [closed]")

    start([])
    if line is "DONE" | "CANCEL" | "QUIT" and heard.has("OK") {
      expect_only_completed(if line == "DONE" { 1 } else { 0 })
    } else {
      expect_to_go_on(code, 1)
    }
  })
}

test "whatever fails during a stop, no confirmed change is lost" {
  with_gulu_interview(_ => {
    expect send("ivy", "NOTE lives behind the mill\nDONE") == "OK\nOK\nENDED completed"
    code = admit("second", gulu_woman)
    take_call("ivy", 2)
    expect send("ivy", "NOTE at question 7") == "OK"
    simulate(() => send_sigterm())

    start([])
    expect_record("age=18-29 sex=female district=gulu area=rural")
    expect_to_go_on(code, 2)
  })
}

// ## Erasing

test "a completed interview's note and its caller's address don't stay in the data files" {
  with_server(() => {
    _ = start_interview()
    expect send("ivy", "NOTE lives by the well\nDONE") == "OK\nOK\nENDED completed"
    expect scenarios.count_files_containing("lives by the well") > 0
    wait(24h)
    expect scenarios.count_files_containing("lives by the well") == 0
    expect scenarios.count_writes_containing("127.0.0.1") == 0
    expect_list("SAMPLE", ["1 counted 2027-03-01 ivy en age=young sex=f"])
  })
}

test "a clean stop erases an ended interview's note, and keeps an active one's" {
  with_gulu_interview(_ => {
    (client, ending) = each(("caller", "QUIT"), ("ivy", "CANCEL"), ("ivy", "DONE"))
    expect send("ivy", "NOTE lives behind the mill") == "OK"
    expect send(client, ending).starts_with("OK\n")
    _ = receive("ivy")
    code = admit("second", gulu_woman)
    take_call("ivy", 2)
    expect send("ivy", "NOTE at question 7") == "OK"

    since = checkpoint()
    send_sigterm()
    expect since.exit_codes() == [0]
    expect scenarios.count_files_containing("behind the mill") == 0

    start([])
    expect_to_go_on(code, 2)
    if ending == "DONE" {
      expect_record("age=18-29 sex=female district=gulu area=rural")
    }
  })
}

type Fate = goes_on | done | canceled | withdrawn | expired

// What happens to the server between an interview's end and the clean stop.
type Interlude = nothing | killed | power_lost

// The store writes a code as a number, lowest byte first.
fn is_code_on_disk(code: Str) -> Bool {
  bytes = (code.to_u64() else panic("not a code")).le_bytes()
  scenarios.main_host().edit_disk(disk => disk.files.any((_, file) => file.contains(bytes[..4])))
}

test "after a clean stop, the files have an interview's code and note exactly if it's active" {
  (fate, interlude) = (each(Fate.all), each(Interlude.all))
  with_gulu_interview(example_survey(`"hold_minutes": 1,`), code => {
    expect send("ivy", "NOTE first thoughts\nNOTE lives behind the mill") == "OK\nOK"
    match fate {
      :goes_on => {}
      :done => expect send("ivy", "DONE") == "OK\nENDED completed"
      :canceled => expect send("ivy", "CANCEL") == "OK\nENDED canceled"
      :withdrawn => expect send("caller", "QUIT") == "OK\nBYE withdrawn [closed]"
      :expired => wait(62s)
    }

    if interlude is not :nothing {
      if interlude is :killed { kill() } else { power_loss() }
      start([])
    }

    send_sigterm()
    expect is_code_on_disk(code) == (fate is :goes_on)
    expect (scenarios.count_files_containing("behind the mill") > 0) == (fate is :goes_on)
    expect scenarios.count_files_containing("first thoughts") == 0
  })
}

test "an interview that ends during a stop is erased too" {
  with_gulu_interview(code => {
    expect send("ivy", "NOTE lives behind the mill") == "OK"
    (client, line) = each(("caller", "QUIT"), ("ivy", "CANCEL"), ("ivy", "DONE"))
    set_disk_fault(:slow(each(2s, 20s)))  // The second outlasts the wait for clients.
    expect send(client, line) == ""
    set_disk_fault(:ok)
    since = checkpoint()
    simulate(only: [], () => send_sigterm())
    is_kept = (is_code_on_disk(code), scenarios.count_files_containing("behind the mill") > 0)
    expect since.exit_codes() == [0]

    start([])
    is_active = quota_line("gulu").contains(" active=1 ")
    expect is_kept == (is_active, is_active)
  })
}

test "a stop that can't erase says so and loses nothing, and the next start erases" {
  with_gulu_interview(_ => {
    expect send("ivy", "NOTE lives behind the mill\nDONE") == "OK\nOK\nENDED completed"
    set_disk_fault(each(:full, :error))
    since = checkpoint()
    send_sigterm()
    expect since.exit_codes() == [1] and since.was_logged("ended interviews couldn't be erased")

    set_disk_fault(:ok)
    start([])
    wait(1s)
    expect scenarios.count_files_containing("behind the mill") == 0
    expect_record("age=18-29 sex=female district=gulu area=rural")
  })
}
