// A simulated network. It delays and reorders messages, but never loses or changes one, and always
// names its true sender.
import random
import ./group { NodeId }
import ./node { Message }
import ./pact { Pact }

pub type Delays =
  | steady   // every message takes 10 ms
  | jittery  // most take under 20 ms, and one in ten up to 2 s
  | hostile  // timed so that the nodes act on different sets of proposals

pub data Packet { sender: NodeId, receiver: NodeId, message: Message }

// `order` breaks ties, so that a run doesn't depend on how the heap is kept.
data Flight { arrival_ms: Int, order: Size, packet: Packet }

pub type Network {
  delays: Delays,
  targets: List<NodeId>,  // the authors whose proposals a hostile network holds back
  rng: random.Rng,
  in_flight: Heap<Flight>,
  pub readonly now_ms: Int = 0,
  pub readonly sent: Size = 0,
}

pub spec fn Packet.keeps(self, pact: Pact) -> Bool {
  not pact.is_honest(@sender) or @message.statement.keeps(pact)
}

pub spec fn Network.keeps(self, pact: Pact) -> Bool {
  every flight in @in_flight.items() { flight.packet.keeps(pact) }
}

pub spec fn Network.holds(self, packet: Packet) -> Bool {
  any flight in @in_flight.items() { flight.packet == packet }
}

// It has handed over a packet that it held, and has neither lost nor gained any other.
pub spec fn Network.has_delivered(self, before: Network, packet: Packet) -> Bool {
  before.holds(packet)
    and every other: Packet { other == packet or @holds(other) == before.holds(other) }
}

// It has taken these messages for every node. From a liar, it may have taken anything.
pub spec fn Network.has_sent(
  self,
  before: Network,
  sender: Int,
  messages: [Message],
  nodes: Int,
  is_honest: Bool,
) -> Bool {
  every packet: Packet {
    if packet.sender != sender or is_honest {
      @holds(packet)
        == (before.holds(packet)
          or (packet.sender == sender and packet.receiver < nodes and messages.has(packet.message)))
    }
  }
}

pub fn Network.new(delays: Delays, take targets: List<NodeId>, rng: random.Rng) -> Network {
  claim every packet: Packet { not result.holds(packet) }
  claim every pact: Pact { result.keeps(pact) }

  Network { delays, targets, rng, in_flight: Heap() }
}

pub fn Network.send(edit self, take packet: Packet) {
  claim every other: Packet {
    @holds(other) == ((old self).holds(other) or other == old packet)
  }

  claim every pact: Pact {
    if (old self).keeps(pact) and (old packet).keeps(pact) { @keeps(pact) }
  }

  arrival_ms = @now_ms + @delay_ms(packet)
  @in_flight.push(Flight { arrival_ms, order: @sent, packet }, lands_before)
  @sent += 1
}

// Moves the clock on to the next arrival. Returns none once the network is quiet.
pub fn Network.deliver(edit self) -> Packet? {
  claim if result is some(packet) {
    @has_delivered(old self, packet)
  } else {
    every other: Packet { not (old self).holds(other) }
  }

  claim every pact: Pact {
    if (old self).keeps(pact) {
      @keeps(pact) and (if result is some(packet) { packet.keeps(pact) })
    }
  }

  flight = try @in_flight.pop(lands_before)
  @now_ms = flight.arrival_ms
  flight.packet
}

fn lands_before(a: Flight, b: Flight) -> Bool { (a.arrival_ms, a.order) < (b.arrival_ms, b.order) }

fn Network.delay_ms(edit self, packet: Packet) -> Int {
  match @delays {
    :steady => 10
    :jittery => @rng.between(1, if @rng.below(10) == 0 { 2000 } else { 20 })
    :hostile => hostile_delay_ms(packet, @targets) + @rng.below(5)
  }
}

// Nobody accepts a target's proposal in time to report it. Half of the nodes then accept it before
// the reports land, and the rest only after they have moved. Each target has a different half.
fn hostile_delay_ms(packet: Packet, targets: [NodeId]) -> Int {
  match packet.message.statement {
    :report(_) => 200
    :relay(:ready, proposal) => {
      rank = targets.find(proposal.author) else return 10
      if packet.receiver / (rank + 1) % 2 == 0 { 100 } else { 1000 }
    }
    :relay(_, _) => 10
  }
}
