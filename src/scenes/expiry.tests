// Expiry for inactivity. longest_life.tests has expiry for age.
import tasks
import server/scenarios { close, power_loss, set_disk_fault, start, wait }
import ../scene {
  admit, counts, dial, finish_saving, receive, screen, send, send_and_listen, sign_in,
  start_interview, wait_until_expiring, with_server,
}

with scenarios

test "a dropped interview expires, and gives back exactly what it held" {
  with_server(() => {
    code = start_interview()
    close("caller")
    wait(9m)
    _ = admit("other", "en young m")
    expect screen("late", "en young f") == "BYE unneeded [closed]"

    wait(65s)
    expect receive("ivy") == "DROPPED\nENDED expired"
    expect send("ivy", "DONE") == "ERR no-interview"
    expect counts() == "young 0+1 women 0+0"
    expect dial("again", "RESUME {code}") == "BYE bad-code [closed]"
    _ = admit("late", "en young f")
  })
}

test "a caller whom nobody serves doesn't hold their places forever" {
  with_server(() => {
    _ = admit("caller", "lg young f")
    wait(10m + 2s)
    expect receive("caller") == "BYE expired [closed]"
    expect counts() == "young 0+0 women 0+0"
  })
}

test "talking, dropping and resuming each put off the expiry" {
  with_server(() => {
    code = start_interview()
    for step in [0, 1, 2, 3] {
      match step {
        0 | 1 => expect send("ivy", "SAY take your time") == "OK"
        2 => close("caller")
        else => expect dial("again", "RESUME {code}").starts_with("HELD ")
      }

      wait(9m)
      expect counts() == "young 0+1 women 0+1"
    }
  })
}

test "after a restart, an interview gets its whole time again, and then expires" {
  with_server(() => {
    _ = start_interview()
    power_loss()
    wait(1h, jumps: 1)
    start([])
    wait(9m)
    expect counts() == "young 0+1 women 0+1"
    wait(65s)
    expect counts() == "young 0+0 women 0+0"
  })
}

test "an expiry that can't be saved is tried again" {
  with_server(() => {
    _ = admit("caller", "en young f")
    wait(9m + 55s)
    set_disk_fault(:full)
    wait(10s)
    expect receive("caller") == ""
    set_disk_fault(:ok)
    wait(5s)
    expect receive("caller") == "BYE expired [closed]"
  })
}

test "an interview that's completed as it expires has just one outcome" {
  with_server(() => {
    _ = start_interview()
    close("caller")
    wait(9m + 57s)
    set_disk_fault(:slow(2s))
    wait(1s * each(0..7))
    heard = send("ivy", "DONE")
    wait(10s)
    lines = "{heard}\n{receive("ivy")}".lines()
    is_completed = lines.has("OK")
    expect lines.filter(line => line.starts_with("ENDED "))
      == [if is_completed { "ENDED completed" } else { "ENDED expired" }]
    expect counts() == if is_completed { "young 1+0 women 1+0" } else { "young 0+0 women 0+0" }
  })
}

test "a caller can't resume while their expiry is being saved" {
  with_server(() => {
    code = start_interview()
    close("caller")
    wait_until_expiring()
    expect dial("again", "RESUME {code}") == "BYE bad-code [closed]"

    finish_saving()
    expect receive("ivy") == "DROPPED\nENDED expired"
    expect counts() == "young 0+0 women 0+0"
  })
}

test "nobody can speak, add a note or finish while an expiry is being saved" {
  with_server(() => {
    _ = start_interview()
    expect send("ivy", "SAY take your time") == "OK"
    expect receive("caller") == "SAID take your time"
    wait_until_expiring()
    expect send("caller", "SAY I'm back\nQUIT") == "ERR alone\nERR no-interview"
    expect send("ivy", "SAY hello?\nNOTE slow\nDONE")
      == "ERR alone\nERR no-interview\nERR no-interview"

    finish_saving()
    expect receive("caller") == "BYE expired [closed]"
    expect receive("ivy") == "ENDED expired"
    expect counts() == "young 0+0 women 0+0"
  })
}

test "an interviewer isn't given a caller whose expiry is being saved" {
  with_server(() => {
    _ = admit("caller", "en young f")
    sign_in("ivy", "en")
    wait_until_expiring()
    expect send("ivy", "READY") == "OK"

    finish_saving()
    expect receive("caller") == "BYE expired [closed]"
    expect screen("next", "en old f").ends_with("\nCONNECTED")
    expect receive("ivy") == "INTERVIEW 2 en age=old sex=f"
  })
}

test "a caller whose interviewer leaves while their expiry is being saved waits, but gets no other" {
  with_server(() => {
    _ = start_interview()
    expect send("ivy", "SAY take your time") == "OK"
    sign_in("joy", "en")
    expect send("joy", "READY") == "OK"
    wait_until_expiring()
    close("ivy")
    finish_saving()
    expect receive("caller") == "SAID take your time\nWAITING\nBYE expired [closed]"
    expect receive("joy") == ""
  })
}

test "a caller who resumes just as their time runs out either gets it all again, or is refused" {
  with_server(() => {
    code = start_interview()
    close("caller")
    wait(9m + 57s)
    expect receive("again") == "HELLO en,lg"
    set_disk_fault(:slow(2s), optional: true)
    wait(1s * each(0..8))
    heard = send_and_listen("again", "RESUME {code}")
    is_resumed = heard == "HELD {code}\nCONNECTED"
    expect is_resumed or heard == "BYE bad-code [closed]"
    finish_saving()
    expect counts() == if is_resumed { "young 0+1 women 0+1" } else { "young 0+0 women 0+0" }
  })
}

test "if everybody acts as an interview expires, they all hear the one outcome that was saved" {
  with_server(() => {
    code = start_interview()
    expect send("ivy", "SAY take your time") == "OK"
    wait(9m + 58s)
    expect receive("again") == "HELLO en,lg"
    set_disk_fault(:slow(2s), optional: true)
    wait(500ms * each(0..8))
    (to_ivy, to_caller, to_again) = simulate(only: [], () => {
      tasks.all(
        () => send_and_listen("ivy", "DONE"),
        () => send_and_listen("caller", "SAY I'm back"),
        () => send_and_listen("again", "RESUME {code}"),
      )
    })

    is_completed = to_ivy.lines().has("OK")
    outcome = if is_completed { "completed" } else { "expired" }
    expect to_ivy.lines().filter(line => line.starts_with("ENDED ")) == ["ENDED {outcome}"]
    if to_again.starts_with("HELD ") {
      expect is_completed and to_again.ends_with("BYE completed [closed]")
      expect to_caller.ends_with("BYE replaced [closed]")
    } else {
      expect to_again == "BYE bad-code [closed]" and to_caller.ends_with("BYE {outcome} [closed]")
    }

    expect is_completed or not to_caller.lines().has("OK")
    expect counts() == if is_completed { "young 1+0 women 1+0" } else { "young 0+0 women 0+0" }
  })
}

test "an interview whose completion is still being saved when its time runs out is completed" {
  with_server(() => {
    _ = start_interview()
    set_disk_fault(:slow(11m))
    expect send("ivy", "DONE") == ""
    set_disk_fault(:ok)
    wait(12m)
    expect receive("ivy") == "OK\nENDED completed"
    expect receive("caller") == "BYE completed [closed]"
    expect counts() == "young 1+0 women 1+0"
  })
}
