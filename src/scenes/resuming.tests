// Going back to an interrupted interview by its code.
import tasks
import server/scenarios { close, power_loss, set_disk_fault, start, wait }
import ../scene {
  counts, dial, receive, send, send_and_listen, sign_in, start_interview, with_server,
}

with scenarios

test "a caller who resumes gets their interviewer back, and takes no more places" {
  with_server(() => {
    code = start_interview()
    close("caller")
    expect receive("ivy") == "DROPPED"
    expect send("ivy", "SAY hello?") == "ERR alone"

    expect dial("again", "RESUME {code}") == "HELD {code}\nCONNECTED"
    expect receive("ivy") == "RESUMED"
    expect counts() == "young 0+1 women 0+1"

    expect send("ivy", "DONE") == "OK\nENDED completed"
    expect dial("late", "RESUME {code}") == "BYE bad-code [closed]"
  })
}

test "if the interviewer has moved on, the next one gets their note" {
  with_server(() => {
    code = start_interview()
    expect send("ivy", "NOTE {"x".repeat(201)}") == "ERR bad-text"
    expect send("ivy", "NOTE next is question 4") == "OK"
    close("caller")
    expect receive("ivy") == "DROPPED"
    expect send("ivy", "READY\nDONE\nNOTE more") == "OK\nERR no-interview\nERR no-interview"
    close("ivy")

    expect dial("again", "RESUME {code}") == "HELD {code}\nWAITING"
    sign_in("joy", "en")
    expect send("joy", "READY") == "OK\nINTERVIEW 1 en age=young sex=f\nNOTE next is question 4"
  })
}

test "a code and a note outlast a power failure" {
  with_server(() => {
    code = start_interview()
    expect send("ivy", "NOTE halfway") == "OK"
    power_loss()
    start([])
    expect dial("again", "RESUME {code}") == "HELD {code}\nWAITING"
    sign_in("joy", "en")
    expect send("joy", "READY") == "OK\nINTERVIEW 1 en age=young sex=f\nNOTE halfway"
  })
}

test "of several connections with one code, just one stays on the call" {
  with_server(() => {
    code = start_interview()
    replies = simulate(only: [], () => tasks.map_index(2, i => dial("again-{i}", "RESUME {code}")))
    expect replies.count(reply => reply.ends_with("BYE replaced [closed]")) == 1
    expect receive("caller") == "BYE replaced [closed]"

    expect send("ivy", "SAY still there?").lines().sorted() == ["OK", "RESUMED", "RESUMED"]
    winner = replies.find_where(reply => reply.ends_with("CONNECTED")) else panic("nobody stayed")
    expect receive("again-{winner}") == "SAID still there?"
  })
}

test "a caller can't bury an interviewer who is behind by redialing" {
  with_server(() => {
    code = start_interview()
    expect send("caller", List.filled(300, "SAY {"x".repeat(2_000)}").join("\n"))
      .ends_with("ERR backlog")
    for _ in 0..50 {
      close("caller")
      expect dial("caller", "RESUME {code}") == "HELD {code}\nCONNECTED"
    }

    expect receive("ivy").lines().filter(line => not line.starts_with("SAID ")) == ["RESUMED"]
    expect send("ivy", "CANCEL") == "OK\nENDED canceled"
  })
}

test "a caller who resumes as their interview is completed is told so, or finds it gone" {
  with_server(() => {
    code = start_interview()
    close("caller")
    expect receive("again") == "HELLO en,lg"
    set_disk_fault(:slow(2s))
    delay = 1s * each(0..4)
    (_, heard) = simulate(only: [], () => {
      tasks.all(
        () => send("ivy", "DONE"),
        () => {
          wait(delay)
          send_and_listen("again", "RESUME {code}")
        },
      )
    })

    expect heard == "HELD {code}\nCONNECTED\nBYE completed [closed]"
      or heard == "BYE bad-code [closed]"
    expect counts() == "young 1+0 women 1+0"
  })
}

test "whatever fails, a code that has been given out can be resumed" {
  with_server(() => {
    _ = dial("caller", "CALL en\nANSWER young")
    reply = simulate(() => send("caller", "ANSWER f"))
    if reply.strip_prefix("HELD ") is some(rest) {
      code = rest.first_bytes(12)
      expect dial("again", "RESUME {code}") == "HELD {code}\nWAITING"
      expect counts() == "young 0+1 women 0+1"
    } else {
      expect counts() is "young 0+0 women 0+0" | "young 0+1 women 0+1"
    }
  })
}
