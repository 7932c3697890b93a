// The screening questions, and the places that a caller then holds.
import tasks
import server/scenarios { set_disk_fault }
import ../scene { admit, counts, dial, screen, send, with_server }

with scenarios

test "a caller is screened in their language, and holds a place in each of their quotas" {
  with_server(() => {
    expect dial("a", "CALL lg") == "ASK age child,young,old Emyaka?"
    expect send("a", "ANSWER 25") == "ERR bad-answer\nASK age child,young,old Emyaka?"
    expect send("a", "ANSWER young") == "ASK sex f,m Ekikula?"
    expect counts() == "young 0+0 women 0+0"
    expect send("a", "ANSWER f").starts_with("HELD ")
    expect counts() == "young 0+1 women 0+1"
  })
}

test "a caller who isn't needed takes no place" {
  with_server(() => {
    for caller in ["a", "b"] { _ = admit(caller, "en young m") }
    for who in ["en young f", "en child f", "en old m"] {
      expect screen("c", who) == "BYE unneeded [closed]"
    }

    expect counts() == "young 0+2 women 0+0"
  })
}

test "a caller can withdraw, during the screening or after it" {
  with_server(() => {
    _ = dial("a", "CALL en")
    expect send("a", "QUIT") == "BYE withdrawn [closed]"

    _ = admit("b", "en young f")
    expect send("b", "QUIT") == "OK\nBYE withdrawn [closed]"
    expect counts() == "young 0+0 women 0+0"
  })
}

test "callers who answer at once can't overfill a quota" {
  with_server(() => {
    for i in 0..4 { _ = dial("caller-{i}", "CALL en\nANSWER young") }
    replies = simulate(only: [], () => tasks.map_index(4, i => send("caller-{i}", "ANSWER f")))
    expect replies.count(reply => reply.starts_with("HELD ")) == 2
    expect replies.count(reply => reply == "BYE unneeded [closed]") == 2
    expect counts() == "young 0+2 women 0+2"
  })
}

test "a place that can't be saved isn't promised" {
  with_server(() => {
    set_disk_fault(:full)
    expect screen("a", "en young f") == "BYE down [closed]"
    set_disk_fault(:ok)
    expect counts() == "young 0+0 women 0+0"
  })
}
