import random

fn five() -> Group { Group.of(5, 1) else panic("five nodes allow one liar") }

type Plan = wet | dry

fn Plan.mix(self) -> Mix {
  if self is :wet { Mix.of(1, 0, 0) } else { Mix.of(0, 0, 1) }
}

test "only the author's first proposal is echoed" {
  var broadcast = Broadcast(five(), 2)
  expect broadcast.hear(4, :propose, Plan.dry.mix()) is none
  expect broadcast.hear(2, :propose, Plan.wet.mix()) == :echo
  expect broadcast.hear(2, :propose, Plan.dry.mix()) is none
}

test "four echoes make a node ready, and a repeat doesn't count" {
  var broadcast = Broadcast(five(), 0)
  for sender in [0, 1, 2, 2, 2] { expect broadcast.hear(sender, :echo, Plan.wet.mix()) is none }
  expect broadcast.hear(3, :echo, Plan.dry.mix()) is none
  expect broadcast.hear(3, :echo, Plan.wet.mix()) is none
  expect broadcast.hear(4, :echo, Plan.wet.mix()) == :ready
  expect broadcast.accepted is none
}

test "a node joins two that are ready, and accepts at three" {
  var broadcast = Broadcast(five(), 0)
  expect broadcast.hear(0, :ready, Plan.wet.mix()) is none
  expect broadcast.hear(1, :ready, Plan.wet.mix()) == :ready
  expect broadcast.accepted is none
  expect broadcast.hear(2, :ready, Plan.wet.mix()) is none
  expect broadcast.accepted == Plan.wet.mix()
}

type Honest = Int where 0 <= it <= 3
const liar = 4
data Sent { sender: NodeId, receiver: Honest, phase: Phase, plan: Plan }

// Delivers these messages and all that follow from them, in a random order.
fn accepted_after(author: NodeId, take pending: List<Sent>, seed: Int) -> List<Mix?> {
  var rng = random.new(seed), nodes = List.filled(4, Broadcast(five(), author))
  while not pending.is_empty() {
    sent = pending.swap_remove(rng.below(pending.size))
    phase = nodes[sent.receiver].hear(sent.sender, sent.phase, sent.plan.mix()) else continue
    for receiver in 0..4 {
      pending.push(Sent { sender: sent.receiver, receiver, phase, plan: sent.plan })
    }
  }

  nodes.map(node => node.accepted)
}

// What the liar tells each honest node in each phase, if anything.
data Lies { told: [Plan?; 12] }

fn Lies.sent(self) -> List<Sent> {
  var sent = List<Sent>()
  for at, lie in @told {
    plan = lie else continue
    sent.push(Sent { sender: liar, receiver: at % 4, phase: Phase.all[at / 4], plan })
  }

  sent
}

test "a lying author can't split the honest nodes" (lies: Lies, seed: Int) {
  accepted = accepted_after(liar, lies.sent(), seed)
  expect accepted.all(mix => mix == accepted[0])
}

test "everyone accepts an honest author's own mix" (lies: Lies, seed: Int) {
  proposals = List.filled_by(4, to => Sent { sender: 0, receiver: to, phase: :propose, plan: :wet })
  expect accepted_after(0, proposals + lies.sent(), seed).all(mix => mix == Plan.wet.mix())
}
