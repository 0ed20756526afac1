// Runs a group of nodes, liars included, over the simulated network.
part proofs/simulation

import random
import ./agreement {
  accept_alike, act_alike, are_within, areas_overlap, broadcasts_are_reliable, honest_nodes_finish,
  nodes_converge, views_overlap,
}
import ./fraction { Fraction }
import ./group { Group, NodeId }
import ./honesty { are_allowed, is_honest }
import ./liar { Lie }
import ./middle { spread_after }
import ./mix { Mix, Source }
import ./network { Delays, Network, Packet }
import ./node { Message, Node, all_keep }
import ./pact { Pact }
import ./plan { Plan, Request, honest_entries_meet, only_liars_are_missing }
import ./ratio { Ratio }
import ./roster { Roster, stays_matched, stays_sound }
import ./spread { agree_within }
import ./vector { Limit }

// A planner is honest if it has no lie.
pub data Planner { mix: Mix, lie: Lie? = none }

pub type Council { pub readonly group: Group, pub readonly planners: List<Planner> }
  claim @planners.size == @group.size
  claim @planners.count(planner => planner.lie is not none) <= @group.liars

pub type Refusal = too_few_nodes | too_many_liars

// `liars` is how many the nodes are told to allow for. They aren't told who those are.
pub fn Council.new(take planners: List<Planner>, liars: Size) -> Council {
  // A group is refused exactly when it has four nodes or fewer for each stated liar, or more real
  // liars than were stated.
  claim fails
    == (old planners.size <= 4 * liars
      or (old planners).count(planner => planner.lie is not none) > liars)
  claim if succeeds {
    result.planners == old planners and result.group.liars == liars
  }

  group = Group.of(planners.size, liars) else fail Refusal.too_few_nodes
  if planners.count(planner => planner.lie is not none) > liars { fail Refusal.too_many_liars }
  Council { group, planners }
}

pub fn Council.honest_ids(self) -> List<NodeId> {
  claim every id in result { id < @planners.size and @planners[id].lie is none }
  claim every id, planner in @planners {
    if planner.lie is none { result.has(id) }
  }

  var ids = List<NodeId>()
  for id, planner in @planners {
    if planner.lie is none { ids.push(id) }
  }

  ids
}

// This is where the claims' list of liars comes from, in a pact, a roster or a plan's record.
spec fn Council.liar_list(self) -> List<Bool> {
  claim are_allowed(result, @group.size, @group.liars)
  claim every id, planner in @planners { is_honest(result, id) == (planner.lie is none) }

  @planners.map(planner => planner.lie is not none)
}

spec fn Council.is_honest(self, id: Int) -> Bool { is_honest(@liar_list(), id) }

spec fn Council.honest_proposals_meet(self, limit: Limit) -> Bool {
  every planner in @planners {
    if planner.lie is none { planner.mix.meets(limit) }
  }
}

spec fn Council.pact(self, limit: Limit) -> Pact {
  claim result.limit == limit and result.fits(@group)
  claim every id, planner in @planners { result.is_honest(id) == (planner.lie is none) }

  Pact { limit, is_liar: @liar_list() }
}

pub spec fn Council.roster(self, nodes: [Node], rounds: Int) -> Roster {
  Roster { nodes, is_liar: @liar_list(), group: @group, rounds }
}

spec fn honest_nodes_keep(nodes: [Node], pact: Pact) -> Bool {
  every id, node in nodes {
    if pact.is_honest(id) { node.keeps(pact) }
  }
}

// Has every node by its id, though a liar's says nothing about what it sent.
pub data Outcome { nodes: List<Node>, messages: Size, elapsed_ms: Int }

// Delivers messages until there are none left.
pub fn Council.run(self, rounds: Size, delays: Delays, seed: Int) -> Outcome {
  // An honest node's mix, after each round and at the end, lies within the polygon of the honest
  // starting proposals: it meets every straight-line limit that they all meet.
  claim result.nodes.size == @planners.size
  claim every limit: Limit {
    if @honest_proposals_meet(limit) {
      every id, planner in @planners {
        if planner.lie is none { result.nodes[id].has_met(limit) }
      }
    }
  }

  // Each node starts from its planner's proposal.
  spec roster = @roster(result.nodes, rounds)
  claim every id, node in result.nodes { node.start == @planners[id].mix }

  // A liar can't split the honest nodes, or put words in the mouth of one.
  claim accept_alike(roster) and act_alike(roster)
  claim if rounds > 0 { @can_plan_from(result) }

  // Every honest node finishes, even if the liars say nothing.
  claim every id, node in result.nodes {
    if @is_honest(id) { node.moves.size == rounds }
  }

  // If their common areas overlap, each round brings them closer, as `rounds_needed` counts on.
  claim if areas_overlap(roster) {
    every done in 0..=rounds { are_within(roster, done, spread_after(done)) }
  }

  claim if areas_overlap(roster) { @ends_within(result, spread_after(rounds)) }

  var rng = random.stream(seed, 0)
  targets = rng.sample(@honest_ids(), @group.liars)
  var network = Network(delays, targets, random.stream(seed, 1))
  var nodes = List.filled_by(@group.size, id => Node(id, @group, rounds, @planners[id].mix))
  spec start = @roster(nodes, rounds)
  prove start.is_sound()
  for id, node in nodes {
    invariant every packet: Packet {
      if network.holds(packet) {
        start.is_genuine(packet)
      } else {
        packet.sender >= id or not start.owes(packet)
      }
    }

    @send_to_all(id, node.propose(), edit network, edit rng)
  }

  spec var held = network
  while network.deliver() is some(packet) {
    invariant held == network
    invariant @roster(nodes, rounds).is_sound() and @roster(nodes, rounds).matches(network)
    invariant every id, node in nodes { node.start == @planners[id].mix and node.is_up_to_date() }
    invariant every limit: Limit {
      if @honest_proposals_meet(limit) {
        honest_nodes_keep(nodes, @pact(limit)) and network.keeps(@pact(limit))
      }
    }

    spec (before, rest) = (@roster(nodes, rounds), network)
    replies = nodes[packet.receiver].receive(packet.sender, packet.message)
    @send_to_all(packet.receiver, replies, edit network, edit rng)
    proof stays_sound(before, @roster(nodes, rounds), packet, replies)
    proof stays_matched(before, @roster(nodes, rounds), packet, replies, held, rest, network)
    spec held = network
  }

  proof broadcasts_are_reliable(@roster(nodes, rounds))
  proof views_overlap(@roster(nodes, rounds))
  proof honest_nodes_finish(@roster(nodes, rounds), rounds)
  prove every done in 0..=rounds {
    if areas_overlap(@roster(nodes, rounds)) {
      are_within(@roster(nodes, rounds), done, spread_after(done))
    }
  } by {
    nodes_converge(@roster(nodes, rounds), done)
  }

  outcome = Outcome { nodes, messages: network.sent, elapsed_ms: network.now_ms }
  proof last_mixes_are_final(self, outcome, rounds, spread_after(rounds))
  outcome
}

// No two honest nodes' mixes differ by more than `gap` in any share.
pub spec fn Council.ends_within(self, outcome: Outcome, gap: Ratio) -> Bool {
  every a, first in outcome.nodes {
    every b, second in outcome.nodes {
      every source: Source {
        if @is_honest(a) and @is_honest(b) {
          first.mix.takes(source).minus(second.mix.takes(source)).at_most(gap)
        }
      }
    }
  }
}

pub fn Council.has_agreed(self, outcome: Outcome, tolerance: Fraction) -> Bool {
  claim if result { @ends_within(outcome, tolerance.value()) }

  agree_within(@honest_ids().map(id => outcome.nodes[id].mix), tolerance)
}

// A plan needs no more than this of how a run ends.
pub spec fn Council.can_plan_from(self, outcome: Outcome) -> Bool {
  first = outcome.nodes.first() else return false
  roster = @roster(outcome.nodes, first.exchanges.size)
  roster.rounds > 0
    and roster.is_seated()
    and accept_alike(roster)
    and every id, node in outcome.nodes { node.start == @planners[id].mix }
}

// The honest nodes all arrive at the same plan, so it's enough to ask one.
pub fn Council.adopted_plan(self, outcome: Outcome, request: Request) -> Plan {
  proved require @can_plan_from(outcome)
  claim every id, node in outcome.nodes {
    if @is_honest(id) { node.plan(request) == result }
  }

  // The plan lies within the polygon of the honest starting proposals.
  claim every limit: Limit {
    if @honest_proposals_meet(limit) { result.mix.meets(limit) }
  }

  // Every blend gives exactly the plan, and one has only honest planners' starting proposals.
  claim every blend in result.blends {
    blend.gives(result.mix) and blend.draws_on(result.proposals)
  }

  claim any blend in result.blends {
    every portion in blend.portions {
      @is_honest(portion.proposal.author)
        and portion.proposal.mix == @planners[portion.proposal.author].mix
    }
  }

  id = @honest_ids()[0]
  proof {
    records_are_alike(self, outcome, id, 0)
    records_are_alike(self, outcome, id, outcome.nodes[id].exchanges.size - 1)
    first_record_is_true(self, outcome, id)
  }

  outcome.nodes[id].plan(request)
}

fn Council.send_to_all(
  self,
  sender: NodeId,
  messages: [Message],
  edit network: Network,
  edit rng: random.Rng,
) {
  claim every limit: Limit {
    if (old network).keeps(@pact(limit))
        and (not @is_honest(sender) or all_keep(messages, @pact(limit))) {
      network.keeps(@pact(limit))
    }
  }

  claim network.has_sent(old network, sender, messages, @group.size, @is_honest(sender))

  planner = @planners[sender]
  for message in messages {
    spec earlier = network
    for receiver in 0..@group.size {
      invariant network.has_sent(earlier, sender, [message], receiver, @is_honest(sender))

      packet = Packet { sender, receiver, message }
      if planner.lie is some(lie) {
        for told in lie.distort(packet, planner.mix, @group, edit rng) {
          network.send(Packet { sender, receiver, message: told })
        }
      } else {
        network.send(packet)
      }
    }
  }
}
