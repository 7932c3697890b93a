// Signing in, who may send what, and the limits on silent or insistent clients.
import server/scenarios { checkpoint, start, wait }
import ../scene {
  admit, ask_as_coordinator, coordinator_token, counts, dial, example_survey, expect_list,
  expect_record, gulu_woman, interviewer_token, last_line_from, quota_line, receive, record_1,
  record_2, record_4, send, sign_in, start_interview, with_five_interviews, with_gulu_interview,
  with_server, with_survey,
}

with scenarios

// ## Who may send what

test "a stranger is sent away, and their later lines aren't run" {
  with_server(() => {
    for (line, goodbye) in [
      ("QUOTAS", "BYE bad-command"),
      ("", "BYE bad-command"),
      ("RESUME 123456789012", "BYE bad-code"),
      ("CALL fr", "BYE bad-language"),
      ("COORDINATOR", "BYE bad-token"),
      ("COORDINATOR guess", "BYE bad-token"),
      ("COORDINATOR {interviewer_token}"[..], "BYE bad-token"),
      ("INTERVIEWER {coordinator_token} en"[..], "BYE bad-token"),
      ("INTERVIEWER {interviewer_token}"[..], "BYE bad-language"),
      ("INTERVIEWER {interviewer_token} en,fr"[..], "BYE bad-language"),
      ("x".repeat(5_000)[..], "BYE too-long"),
    ] {
      expect dial("stranger", "{line}\nQUOTAS") == "{goodbye} [closed]"
    }
  })
}

test "a token with a space signs in a coordinator, but not an interviewer" {
  with_survey(example_survey(), () => {
    start(["INTERVIEWERS=ivy:change me interviewer", "COORDINATORS=cora:change me coordinator"])
    expect dial("ivy", "INTERVIEWER change me interviewer en") == "BYE bad-token [closed]"
    expect dial("cora", "COORDINATOR change me coordinator") == "OK"
  })
}

test "each kind of client is refused the others' commands" {
  with_server(() => {
    _ = start_interview()
    for line in ["QUOTAS", "NEEDED", "QUIT"] {
      sign_in("joy", "en")
      expect send("joy", line) == "BYE bad-command [closed]"
    }

    for line in ["READY", "DONE", "SAY hello"] {
      expect ask_as_coordinator(line) == "BYE bad-command [closed]"
    }

    for line in ["QUOTAS", "READY", "NOTE hello", "CANCEL"] {
      _ = dial("screened", "CALL en")
      expect send("screened", line) == "BYE bad-command [closed]"
    }

    expect send("caller", each("QUOTAS", "NEEDED", "READY", "NOTE hello", "CANCEL"))
      == "BYE bad-command [closed]"
    expect receive("ivy") == "DROPPED"
    expect counts() == "young 0+1 women 0+1"
  })
}

test "nobody but a coordinator can see, strike or restore a record" {
  with_five_interviews(() => {
    line = each("SAMPLE", "COUNT", "STRIKE 1 duplicate", "RESTORE 1")
    expect receive("stranger") == "HELLO en,lg"
    _ = dial("screened", "CALL en")
    _ = admit("caller", gulu_woman)
    for client in ["stranger", "screened", "caller", "ivy"] {
      expect send(client, line) == "BYE bad-command [closed]"
    }

    expect_list("SAMPLE", [record_1, record_2, record_4])
  })
}

test "only the interviewer who is on an interview can correct it" {
  with_gulu_interview(_ => {
    line = "CORRECT district=mbale"
    expect send("joe", line) == "ERR no-interview"
    expect send("joe", "CORRECT district=jinja") == "ERR bad-answer"
    expect ask_as_coordinator(line) == "BYE bad-command [closed]"
    expect dial("stranger", line) == "BYE bad-command [closed]"
    expect send("caller", line) == "BYE bad-command [closed]"
    expect send("ivy", "DONE\n{line}") == "DROPPED\nOK\nENDED completed\nERR no-interview"
    expect_record("age=18-29 sex=female district=gulu area=rural")
  })
}

test "a caller can't complete an interview, but the interviewer can after the caller drops" {
  with_server(() => {
    _ = start_interview()
    expect send("caller", "DONE") == "BYE bad-command [closed]"
    expect receive("ivy") == "DROPPED"
    expect counts() == "young 0+1 women 0+1"
    expect send("ivy", "DONE") == "OK\nENDED completed"
  })
}

test "a command that takes no words is refused with any, and doesn't end the interview" {
  with_gulu_interview(_ => {
    expect send("ivy", "DONE now") == "BYE bad-command [closed]"
    expect receive("caller") == "WAITING"
    expect send("caller", "QUIT now") == "BYE bad-command [closed]"
    expect quota_line("gulu") == "target=150 completed=0 active=1 free=149"
  })
}

// ## Limits

test "a client who is silent for five minutes is sent away, unless they may be just listening" {
  with_server(() => {
    _ = admit("caller", "lg young f")
    sign_in("ivy", "en")
    _ = dial("screened", "CALL en")
    wait(4m + 50s)
    expect receive("screened") == ""
    wait(15s)
    expect receive("screened") == "BYE idle [closed]"
    expect receive("caller") == "" and receive("ivy") == ""
  })
}

test "an Internet address gets only 30 wrong codes or tokens at once" {
  with_server(() => {
    code = admit("caller", "en young f")
    since = checkpoint()
    (guess, refusal) = each(
      ("RESUME 123456789012", "BYE bad-code"),
      ("RESUME nonsense", "BYE bad-code"),
      ("INTERVIEWER guess en", "BYE bad-token"),
      ("COORDINATOR guess", "BYE bad-token"),
    )
    for _ in 0..30 { expect last_line_from("41.210.0.1", guess) == refusal }
    expect last_line_from("41.210.0.1", guess) == "BYE busy"
    expect last_line_from("41.210.0.1", "RESUME {code}\nQUIT") == "BYE busy"
    expect last_line_from("41.210.0.2", guess) == refusal

    wait(2s)
    expect last_line_from("41.210.0.1", "RESUME {code}\nQUIT") == "BYE withdrawn"
    expect not since.was_logged("41.210.")
  })
}

test "an Internet address gets only 120 calls an hour" {
  with_server(() => {
    since = checkpoint()
    call = "CALL en\nANSWER young\nANSWER f\nQUIT"
    for _ in 0..120 { expect last_line_from("41.210.0.1", call) == "BYE withdrawn" }
    expect last_line_from("41.210.0.1", call) == "BYE busy"
    expect last_line_from("41.210.0.2", call) == "BYE withdrawn"
    expect not since.was_logged("41.210.")
  })
}
