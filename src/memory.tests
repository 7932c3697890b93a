test "saves that have to wait go in the order that they came, whoever sent them" (
  senders: List<Bool>,
) {
  began = tasks.map_index(senders.size, i => {
    runtime.set_tenant(if senders[i] { 1 } else { 2 })
    _ = tasks.sleep(1ms * i)
    save_in_turn(
      () => Reserve { save: limit(), connections: 0 },  // No two of these fit at once.
      () => {
        _ = tasks.sleep(1s)
        Clock.monotonic()
      },
    ) else panic("nothing cancels it")
  })

  expect began.is_sorted()
}
