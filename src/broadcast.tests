import random
import ./fixtures { group_of, group_of_five }

// The two proposals that a node may be told of.
type Story = wet | dry

fn Story.mix(self) -> Mix {
  if self is :wet { Mix.of(1, 0, 0) } else { Mix.of(0, 0, 1) }
}

test "only the author's first proposal is echoed" {
  var broadcast = Broadcast(group_of_five(), 2)
  expect broadcast.hear(4, :propose, Story.dry.mix()) is none
  expect broadcast.hear(2, :propose, Story.wet.mix()) == :echo
  expect broadcast.hear(2, :propose, Story.dry.mix()) is none
}

test "four echoes make a node ready, and a repeat doesn't count" {
  var broadcast = Broadcast(group_of_five(), 0)
  for sender in [0, 1, 2, 2, 2] {
    expect broadcast.hear(sender, :echo, Story.wet.mix()) is none
  }

  expect broadcast.hear(3, :echo, Story.dry.mix()) is none
  expect broadcast.hear(3, :echo, Story.wet.mix()) is none
  expect broadcast.hear(4, :echo, Story.wet.mix()) == :ready
  expect broadcast.accepted is none
}

test "a node joins two that are ready, and accepts at three" {
  var broadcast = Broadcast(group_of_five(), 0)
  expect broadcast.hear(0, :ready, Story.wet.mix()) is none
  expect broadcast.hear(1, :ready, Story.wet.mix()) == :ready
  expect broadcast.accepted is none
  expect broadcast.hear(2, :ready, Story.wet.mix()) is none
  expect broadcast.accepted == Story.wet.mix()
}

// Returns how many nodes have to vote for a mix in that phase before `is_done`.
fn votes_needed(group: Group, phase: Phase, is_done: fn(Broadcast) -> Bool) -> Int? {
  var broadcast = Broadcast(group, 0)
  for sender in 0..group.size {
    _ = broadcast.hear(sender, phase, Story.wet.mix())
    if is_done(broadcast) { return sender + 1 }
  }

  none
}

// With five nodes, several wrong formulas give the same numbers as the right ones.
test "the votes that it takes grow with the group and with its liars" {
  (size, liars, echoes, to_join, to_accept) =
    each((1, 0, 1, 1, 1), (3, 0, 3, 1, 1), (8, 1, 7, 2, 3), (9, 2, 7, 3, 5), (20, 3, 17, 4, 7))
  group = group_of(size, liars)
  expect votes_needed(group, :echo, node => node.ready_for is not none) == echoes
  expect votes_needed(group, :ready, node => node.ready_for is not none) == to_join
  expect votes_needed(group, :ready, node => node.accepted is not none) == to_accept
}

data Sent { sender: NodeId, receiver: NodeId, phase: Phase, story: Story }

// Delivers these messages and all that follow from them, in the order that `choose` gives. The
// honest nodes come first in the group, and all the rest are liars.
fn accepted_after(
  group: Group,
  author: NodeId,
  take pending: List<Sent>,
  choose: fn([Sent]) -> Int,
) -> List<Mix?> {
  var nodes = List.filled(group.size - group.liars, Broadcast(group, author))
  while not pending.is_empty() {
    sent = pending.swap_remove(choose(pending))
    phase = nodes[sent.receiver].hear(sent.sender, sent.phase, sent.story.mix()) else continue
    for receiver in 0..nodes.size {
      pending.push(Sent { sender: sent.receiver, receiver, phase, story: sent.story })
    }
  }

  nodes.map(node => node.accepted)
}

fn some_group() -> Group {
  each(group_of_five(), group_of(8, 1), group_of(9, 2), group_of(12, 2))
}

// What each liar tells each honest node in each phase, if anything. A small group uses only some.
data Lies { told: [Story?; 60] }

fn Lies.sent(self, group: Group) -> List<Sent> {
  var sent = List<Sent>()
  honest = group.size - group.liars
  for at, lie in @told[..group.liars * honest * 3] {
    story = lie else continue
    (sender, receiver) = (group.size - 1 - at / 3 / honest, at / 3 % honest)
    sent.push(Sent { sender, receiver, phase: Phase.all[at % 3], story })
  }

  sent
}

test "a lying author can't split the honest nodes" (lies: Lies, seed: Int) {
  var rng = random.new(seed)
  group = some_group()
  accepted = accepted_after(group, group.size - 1, lies.sent(group), all => rng.below(all.size))
  expect accepted.all(mix => mix == accepted[0])
}

test "everyone accepts an honest author's own mix" (lies: Lies, seed: Int) {
  var rng = random.new(seed)
  group = some_group()
  proposals = List.filled_by(group.size - group.liars, receiver => {
    Sent { sender: 0, receiver, phase: :propose, story: :wet }
  })

  accepted = accepted_after(group, 0, proposals + lies.sent(group), all => rng.below(all.size))
  expect accepted.all(mix => mix == Story.wet.mix())
}

// Random lies seldom add up to an attack, so here the liars work together. They tell the first few
// honest nodes one story and the rest another, and vote for it to only some of them.
data Plot { wet_camp: Size, echoed_to: Size, ready_to: Size }

fn Plot.story(self, receiver: NodeId) -> Story {
  if receiver < @wet_camp { :wet } else { :dry }
}

fn Plot.sent(self, group: Group) -> List<Sent> {
  var sent = List<Sent>()
  honest = group.size - group.liars
  for sender in honest..group.size {
    for (phase, reach) in [
      (Phase.propose, honest),
      (Phase.echo, @echoed_to),
      (Phase.ready, @ready_to),
    ] {
      for receiver in 0..reach {
        sent.push(Sent { sender, receiver, phase, story: @story(receiver) })
      }
    }
  }

  sent
}

test "liars who control the network get a mix accepted by all of the honest nodes, or by none" {
  set_time_limit(120s)
  group = some_group()
  honest = group.size - group.liars
  for wet_camp in 0..=honest {
    for echoed_to in 0..=honest {
      for ready_to in 0..=honest {
        plot = Plot { wet_camp, echoed_to, ready_to }

        // Each node hears all the votes for its own story before it hears the other.
        accepted = accepted_after(group, group.size - 1, plot.sent(group), pending => {
          pending.find_last_where(sent => sent.story == plot.story(sent.receiver)) else 0
        })

        expect accepted.all(mix => mix == accepted[0])
      }
    }
  }
}
