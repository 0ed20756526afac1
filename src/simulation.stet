// Runs a group of nodes, liars included, over the simulated network.
import random
import ./group { Group, NodeId }
import ./liar { Lie }
import ./mix { Mix }
import ./network { Delays, Network, Packet }
import ./node { Message, Node }

// A planner is honest if it has no lie.
pub data Planner { mix: Mix, lie: Lie? = none }

pub type Council { pub readonly group: Group, pub readonly planners: List<Planner> }
  claim @planners.size == @group.size
  claim @planners.count(planner => planner.lie is not none) <= @group.liars

pub type Refusal = too_few_nodes | too_many_liars

// `liars` is how many the nodes are told to allow for. They aren't told who those are.
pub fn Council.new(take planners: List<Planner>, liars: Size) -> Council {
  group = Group.of(planners.size, liars) else fail Refusal.too_few_nodes
  if planners.count(planner => planner.lie is not none) > liars { fail Refusal.too_many_liars }
  Council { group, planners }
}

pub fn Council.honest_ids(self) -> List<NodeId> {
  var ids = List<NodeId>()
  for id, planner in @planners {
    if planner.lie is none { ids.push(id) }
  }

  ids
}

// Has every node by its id, though a liar's says nothing about what it sent.
pub data Outcome { nodes: List<Node>, messages: Size, elapsed_ms: Int }

// Delivers messages until there are none left.
pub fn Council.run(self, rounds: Size, delays: Delays, seed: Int) -> Outcome {
  var rng = random.stream(seed, 0)
  targets = rng.sample(@honest_ids(), @group.liars)
  var network = Network(delays, targets, random.stream(seed, 1))
  var nodes = List.filled_by(@group.size, id => Node(id, @group, rounds, @planners[id].mix))
  for id, node in nodes { @send_to_all(id, node.propose(), edit network, edit rng) }

  while network.deliver() is some(packet) {
    replies = nodes[packet.receiver].receive(packet.sender, packet.message)
    @send_to_all(packet.receiver, replies, edit network, edit rng)
  }

  if not @honest_ids().all(id => nodes[id].is_finished()) { panic("every honest node finishes") }
  Outcome { nodes, messages: network.sent, elapsed_ms: network.now_ms }
}

fn Council.send_to_all(
  self,
  sender: NodeId,
  messages: [Message],
  edit network: Network,
  edit rng: random.Rng,
) {
  planner = @planners[sender]
  for message in messages {
    for receiver in 0..@group.size {
      packet = Packet { sender, receiver, message }
      if planner.lie is some(lie) {
        for told in lie.distort(packet, planner.mix, @group, edit rng) {
          network.send(Packet { sender, receiver, message: told })
        }
      } else {
        network.send(packet)
      }
    }
  }
}
