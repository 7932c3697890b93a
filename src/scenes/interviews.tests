// Connecting callers to interviewers, their speech, and how they end an interview.
import tasks
import server/scenarios { close, set_disk_fault, wait, write_bytes }
import ../scene {
  admit, ask_as_coordinator, counts, dial, receive, screen, send, sign_in, start_interview,
  with_server,
}

with scenarios

test "a caller and an interviewer talk, and the interview counts once it's done" {
  with_server(() => {
    _ = start_interview()
    expect send("ivy", "SAY Do you have soap?") == "OK"
    expect receive("caller") == "SAID Do you have soap?"
    expect send("caller", "SAY Yee, ŋŋenda okugula") == "OK"
    expect receive("ivy") == "SAID Yee, ŋŋenda okugula"
    expect send("ivy", "READY") == "ERR busy"

    expect send("ivy", "DONE\nDONE") == "OK\nENDED completed\nERR no-interview"
    expect receive("caller") == "BYE completed [closed]"
    expect counts() == "young 1+0 women 1+0"
  })
}

// ## Who is connected to whom

test "a caller waits for an interviewer who is ready and speaks their language" {
  with_server(() => {
    sign_in("english", "en")
    sign_in("both", "en,lg")
    expect send("english", "READY") == "OK"
    expect screen("caller", "lg old f").ends_with("\nWAITING")
    expect send("caller", "SAY hello?") == "ERR alone"

    expect send("both", "READY") == "OK\nINTERVIEW 1 lg age=old sex=f"
    expect receive("english") == ""
    expect screen("next", "en old f").ends_with("\nCONNECTED")
    expect receive("english") == "INTERVIEW 2 en age=old sex=f"
  })
}

test "a new caller goes to whoever has been ready the longest, and calls don't overhear" {
  with_server(() => {
    for interviewer in ["ivy", "joy", "kim"] { sign_in(interviewer, "en") }
    for interviewer in ["kim", "ivy", "joy", "kim"] { expect send(interviewer, "READY") == "OK" }
    for caller in ["a", "b"] { _ = admit(caller, "en old f") }
    expect receive("kim") == "INTERVIEW 1 en age=old sex=f"
    expect receive("ivy") == "INTERVIEW 2 en age=old sex=f"

    clients = ["a", "kim", "b", "ivy"]
    heard = simulate(only: [], () => tasks.map(clients, client => send(client, "SAY I'm {client}")))
    for i, partner in ["kim", "a", "ivy", "b"] {
      expect "{heard[i]}\n{receive(clients[i])}".trim().lines().sorted()
        == ["OK", "SAID I'm {partner}"]
    }

    expect receive("joy") == ""
  })
}

test "the scarcest group is served first, and equals in the order that they called" {
  with_server(() => {
    _ = start_interview()
    expect send("ivy", "DONE") == "OK\nENDED completed"

    // The young have 1 of 2, and women have 1 of 3.
    _ = admit("man", "en young m")
    for woman in ["first", "second"] { _ = admit(woman, "en old f") }
    expect send("ivy", "READY") == "OK\nINTERVIEW 3 en age=old sex=f"

    // Now women have 2 of 3.
    expect send("ivy", "DONE\nREADY").ends_with("INTERVIEW 2 en age=young sex=m")
    expect send("ivy", "DONE\nREADY").ends_with("INTERVIEW 4 en age=old sex=f")
  })
}

test "interviewers who are ready at once don't share a caller" {
  with_server(() => {
    _ = admit("caller", "en young f")
    for i in 0..3 { sign_in("interviewer-{i}", "en") }
    replies = simulate(only: [], () => tasks.map_index(3, i => send("interviewer-{i}", "READY")))
    expect replies.sorted() == ["OK", "OK", "OK\nINTERVIEW 1 en age=young sex=f"]
  })
}

test "a caller whose interviewer leaves gets another" {
  with_server(() => {
    _ = start_interview()
    close("ivy")
    expect receive("caller") == "WAITING"
    sign_in("joy", "en")
    expect send("joy", "READY") == "OK\nINTERVIEW 1 en age=young sex=f"
  })
}

test "a caller who gets no answer for five minutes goes to another interviewer" {
  with_server(() => {
    _ = start_interview()
    sign_in("joy", "en")
    expect send("joy", "READY") == "OK"
    wait(4m)
    expect send("caller", "SAY hello?") == "OK"
    wait(62s)
    expect receive("ivy") == "SAID hello?\nBYE idle [closed]"
    expect receive("caller") == "CONNECTED"
    expect receive("joy") == "INTERVIEW 1 en age=young sex=f"

    // An interviewer who is waiting for the caller is left alone.
    expect send("joy", "SAY Do you have soap?") == "OK"
    wait(9m)
    expect send("joy", "DONE") == "OK\nENDED completed"
  })
}

test "a caller who keeps redialing a silent interviewer still goes to another after five minutes" {
  with_server(() => {
    code = start_interview()
    sign_in("joy", "en")
    expect send("joy", "READY") == "OK"
    wait(3m)
    if each(false, true) {
      close("caller")
      wait(6m)  // An interviewer can't answer a caller who is away, so this doesn't count.
    }

    expect dial("again", "RESUME {code}") == "HELD {code}\nCONNECTED"
    wait(1m + 50s)
    expect receive("joy") == ""
    wait(15s)
    expect receive("joy") == "INTERVIEW 1 en age=young sex=f"
    expect receive("ivy").ends_with("RESUMED\nBYE idle [closed]")
  })
}

// ## Speech

test "speech can't pass for a line from the server" {
  with_server(() => {
    _ = start_interview()
    for text in ["", "hi\rENDED completed", "\u{1b}[2J", "x".repeat(2_001)[..]] {
      expect send("caller", "SAY {text}") == "ERR bad-text"
    }

    expect receive("ivy") == ""
  })
}

test "a byte that isn't UTF-8 is shown as unreadable, and doesn't end the connection" {
  with_server(() => {
    _ = start_interview()
    latin_1: [u8] = [0xe9, '\n']
    expect write_bytes("ivy", concat(["SAY caf", latin_1]), 1s).bytes() == "OK\n".bytes
    expect receive("caller") == "SAID caf\u{fffd}"

    _ = dial("screened", "CALL en")
    expect write_bytes("screened", concat(["ANSWER young", latin_1]), 1s)
      .bytes()
      .starts_with("ERR bad-answer\nASK age ")
  })
}

test "a caller who floods an interviewer is refused, and the interviewer stays on the line" {
  with_server(() => {
    _ = start_interview()
    line = "SAY {"x".repeat(2_000)}"
    replies = send("caller", List.filled(300, line).join("\n")).lines()
    expect replies.has("ERR backlog")
    expect receive("ivy").lines().size == replies.count(reply => reply == "OK")
    expect send("ivy", "DONE") == "OK\nENDED completed"
  })
}

// ## Ending

test "an interview that either side abandons gives its places back" {
  with_server(() => {
    _ = start_interview()
    expect send("ivy", "CANCEL\nREADY") == "OK\nENDED canceled\nOK"
    expect receive("caller") == "BYE canceled [closed]"

    _ = admit("next", "en old f")
    expect send("next", "QUIT") == "OK\nBYE withdrawn [closed]"
    expect receive("ivy") == "INTERVIEW 2 en age=old sex=f\nENDED withdrawn"
    expect counts() == "young 0+0 women 0+0"
  })
}

test "if one side completes as the other withdraws, both are told the outcome that was saved" {
  with_server(() => {
    _ = start_interview()
    (to_ivy, to_caller) = simulate(only: [], () => {
      tasks.all(() => send("ivy", "DONE"), () => send("caller", "QUIT"))
    })

    is_completed = to_ivy.starts_with("OK")
    outcome = if is_completed { "completed" } else { "withdrawn" }
    expect "{to_ivy}{receive("ivy")}".contains("ENDED {outcome}")
    expect "{to_caller}{receive("caller")}".contains("BYE {outcome}")
    expect counts() == if is_completed { "young 1+0 women 1+0" } else { "young 0+0 women 0+0" }
  })
}

test "a conversation goes on while the disk is full, and can be completed afterward" {
  with_server(() => {
    _ = start_interview()
    set_disk_fault(:full)
    expect send("ivy", "DONE") == "ERR down"
    expect send("ivy", "NOTE all done") == "ERR down"
    expect send("ivy", "SAY one moment") == "OK"
    expect receive("caller") == "SAID one moment"
    set_disk_fault(:ok)
    expect send("ivy", "DONE") == "OK\nENDED completed"
  })
}

test "whatever fails, an interview counts in all its quotas or in none, and a confirmed one is kept" {
  with_server(() => {
    _ = start_interview()
    reply = simulate(() => send("ivy", "DONE"))
    after = counts()
    expect after == "young 1+0 women 1+0"
      or (after == "young 0+1 women 0+1" and not reply.contains("OK"))
    expect ask_as_coordinator("SAMPLE")
      == if after == "young 1+0 women 1+0" {
        "OK 1\n1 counted 2027-03-01 ivy en age=young sex=f"
      } else {
        "OK 0"
      }
  })
}
