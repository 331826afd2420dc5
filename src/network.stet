// A simulated network, which reorders messages, and can be told to lose, repeat or delay them.
import random
import ./node { ClientId, NodeId }

const max_latency_ms = 10
const max_repeat_delay_ms = 3000

pub type Party = node(NodeId) | client(ClientId)
pub type Percent = Int where 0 <= it <= 100

pub type Fault =
  | isolate(Party)           // Nothing gets to it or from it.
  | deafen(Party)            // Its messages get out, but nothing gets to it.
  | delay(Party, Duration)   // What it sends takes this much longer.
  | partition(List<NodeId>)  // These nodes are cut off from the others, but not from clients.
  | loss(Percent)
  | repeat(Percent)  // This share of messages arrives again, up to three seconds later.

pub data Packet<T> { arrival: Duration, from: Party, to: Party, payload: T }

// The faults that `heal` ends.
data Cuts {
  isolated: Set<Party> = Set(),
  deaf: Set<Party> = Set(),
  delays: Map<Party, Duration> = Map(),
  partitions: List<Set<NodeId>> = [],  // One side of each.
}

pub type Network<T> {
  rng: random.Rng,
  in_flight: Heap<Packet<T>> = Heap(),
  cuts: Cuts = Cuts {},
  loss: Percent = 0,
  repeat: Percent = 0,
  // By this time, all that has been sent to or from a client will have arrived.
  pub readonly clients_drained_at: Duration = 0s,
}

pub fn Network.new<T>(take rng: random.Rng) -> Network<T> { Network { rng } }

// What's on its way.
pub spec fn Network.packets(self) -> [Packet<T>] { @in_flight.items() }

pub spec fn Network.carries(self, packet: Packet<T>) -> Bool {
  any each in @packets() { identical(each, packet) }
}

pub fn Network.inject(edit self, fault: Fault) {
  match fault {
    :isolate(party) => @cuts.isolated.add(party)
    :deafen(party) => @cuts.deaf.add(party)
    :delay(party, delay) => @cuts.delays[party] = delay
    :partition(nodes) => @cuts.partitions.push_unique(Set.of(nodes))
    :loss(percent) => @loss = percent
    :repeat(percent) => @repeat = percent
  }
}

// Ends every fault but `loss` and `repeat`. A message that's already delayed stays so.
pub fn Network.heal(edit self) { @cuts = Cuts {} }

pub fn Network.send<T: Copy>(edit self, now: Duration, from: Party, to: Party, take payload: T) {
  // A message may be lost or repeated, but never changed or readdressed.
  claim every packet in @packets() {
    (old self).carries(packet)
      or packet.from == from and packet.to == to and identical(packet.payload, payload)
  }

  if @cuts.block(from, to) or @rng.below(100) < @loss { return }
  arrival = now + 1ms * @rng.between(1, max_latency_ms) + (@cuts.delays.get(from) else 0s)
  if @rng.below(100) < @repeat {
    again = arrival + 1ms * @rng.below(max_repeat_delay_ms)
    @schedule(Packet { arrival: again, from, to, payload })
  }

  @schedule(Packet { arrival, from, to, payload })
}

// The next message that has arrived by now, if there is one.
pub fn Network.receive(edit self, now: Duration) -> Packet<T>? {
  claim if result is some(packet) { (old self).carries(packet) }
  claim every packet in @packets() { (old self).carries(packet) }

  while @in_flight.peek() is some(next) and next.arrival <= now {
    packet = try @in_flight.pop((a, b) => a.arrival < b.arrival)
    if not @cuts.block(packet.from, packet.to) { return packet }
  }

  none
}

fn Network.schedule(edit self, take packet: Packet<T>) {
  if packet.from is :client(_) or packet.to is :client(_) {
    @clients_drained_at = max(@clients_drained_at, packet.arrival)
  }

  @in_flight.push(packet, (a, b) => a.arrival < b.arrival)
}

fn Cuts.block(self, from: Party, to: Party) -> Bool {
  @isolated.has(from)
    or @isolated.has(to)
    or @deaf.has(to)
    or from is :node(a) and to is :node(b) and @partitions.any(side => side.has(a) != side.has(b))
}
