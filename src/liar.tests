import ./fixtures { group_of_five }

fn saying(author: Size, mix: Mix) -> Message {
  Message { round: 0, statement: :relay(:echo, Proposal { author, mix }) }
}

// What node 4 sends when it wants only desalination, and ought to echo an even mix.
fn sent(lie: Lie, author: Size, receiver: Size, seed: Int = 0) -> List<Message> {
  var rng = random.new(seed)
  packet = Packet { sender: 4, receiver, message: saying(author, Mix.of(1, 1, 1)) }
  lie.distort(packet, Mix.of(0, 0, 1), group_of_five(), edit rng)
}

expect sent(:silent, 4, 0).is_empty()

test "a stubborn liar changes only its own proposal" {
  expect sent(:stubborn, 4, each(0..5)) == [saying(4, Mix.of(0, 0, 1))]
  expect sent(:stubborn, 2, 0) == [saying(2, Mix.of(1, 1, 1))]
}

test "a two-faced liar tells two stories" {
  expect sent(:two_faced, 4, 0) == [saying(4, Mix.of(0, 1, 0))]
  expect sent(:two_faced, 4, 1) == [saying(4, Mix.of(0, 0, 1))]
}

test "a forger puts its wish in others' mouths" {
  expect any seed in 0..200 { sent(:forger, 2, 0, seed).has(saying(2, Mix.of(0, 0, 1))) }
}
