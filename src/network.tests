// Sends 100 numbered messages at once, and returns the numbers in their order of arrival.
fn arrivals(delays: Delays, seed: Int) -> List<Int> {
  var network = Network(delays, [], random.new(seed)), numbers = List<Int>(), last_ms = 0
  for round in 0..100 {
    network.send(Packet {
      sender: 0,
      receiver: 1,
      message: Message { round, statement: :report([]) },
    })
  }

  while network.deliver() is some(packet) {
    expect network.now_ms >= last_ms
    last_ms = network.now_ms
    numbers.push(packet.message.round)
  }

  numbers
}

test "every message arrives once" (delays: Delays, seed: Int) {
  expect arrivals(delays, seed).sorted() == List.filled_by(100, number => number)
}

test "the seed decides which messages overtake others" {
  expect arrivals(:steady, 1).is_sorted()
  expect not arrivals(:jittery, 1).is_sorted()
  expect arrivals(:jittery, 1) == arrivals(:jittery, 1)
  expect arrivals(:jittery, 1) != arrivals(:jittery, 2)
}
