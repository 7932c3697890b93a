test "saves that have to wait go in the order that they came, whoever sent them" (
  senders: List<Bool>,
) {
  began = tasks.map_index(senders.size, i => {
    runtime.set_tenant(if senders[i] { 1 } else { 2 })
    _ = tasks.sleep(1ms * i)
    in_order(
      () => 1,
      () => {
        _ = tasks.sleep(1s)
        Clock.monotonic()
      },
    ) else panic("nothing cancels it")
  })

  expect began.is_sorted()
}
