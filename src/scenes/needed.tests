// What `QUOTAS` and `NEEDED` show a coordinator.
import server/scenarios
import ../scene { admit, ask_as_coordinator, send, start_interview, with_server }

with scenarios

test "a coordinator sees the quotas" {
  with_server(() => {
    expect ask_as_coordinator("QUOTAS").lines() == [
      "OK 3",
      "children target=0 completed=0 active=0 free=0",
      "young target=2 completed=0 active=0 free=2",
      "women target=3 completed=0 active=0 free=3",
    ]
  })
}

test "a coordinator sees the combinations that are needed, scarcest first" {
  with_server(() => {
    expect ask_as_coordinator("NEEDED")
      == "OK 3\n2 age=young sex=f\n2 age=young sex=m\n3 age=old sex=f"

    _ = start_interview()
    expect send("ivy", "DONE") == "OK\nENDED completed"
    expect ask_as_coordinator("NEEDED")
      == "OK 3\n1 age=young sex=f\n2 age=old sex=f\n1 age=young sex=m"

    _ = admit("man", "en young m")
    expect ask_as_coordinator("NEEDED") == "OK 1\n2 age=old sex=f"
  })
}

test "a coordinator can ask about just some answers" {
  with_server(() => {
    expect ask_as_coordinator("NEEDED sex=m") == "OK 1\n2 age=young sex=m"
    expect ask_as_coordinator("NEEDED sex=f age=child") == "OK 0"
    for filter in ["sex", "sex=x", "town=gulu", "sex=f sex=m"] {
      expect ask_as_coordinator("NEEDED {filter}") == "ERR bad-answer"
    }
  })
}
