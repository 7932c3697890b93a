import tasks

fn peer(network: u32, is_public: Bool) -> net.PeerKey {
  net.PeerKey { network, subnet: 0, is_public }
}

test "each public address gets only so many calls an hour" {
  expect [1, 1, 1, 2].map(network => spend_call(peer(u32(network), true), 2))
    == [true, true, false, true]
  _ = tasks.sleep(2h)
  expect spend_call(peer(1, true), 2)
}

test "a gateway on a private network isn't limited" {
  for _ in 0..5 { expect spend_call(peer(1, false), 2) }
}
