const ann: Party = :client(0)
const first: Party = :node(0)
const second: Party = :node(1)
const third: Party = :node(2)

fn with_fault(fault: Fault) -> Network<Int> {
  var network = Network.new<Int>(random.new(1))
  network.inject(fault)
  network
}

fn arrivals(edit network: Network<Int>, now: Duration) -> List<Int> {
  var payloads = List<Int>()
  while network.receive(now) is some(packet) { payloads.push(packet.payload) }
  payloads
}

// How many copies of one message arrive.
fn copies(fault: Fault, from: Party, to: Party) -> Int {
  var network = with_fault(fault)
  network.send(0s, from, to, 7)
  arrivals(edit network, 1h).size
}

test copies {
  :isolate(ann), ann, first         => 0
  :isolate(ann), first, ann         => 0
  :isolate(ann), first, second      => 1
  :deafen(ann), ann, first          => 1
  :deafen(ann), first, ann          => 0
  :partition([0, 1]), first, second => 1
  :partition([0, 1]), third, second => 0
  :partition([0, 1]), ann, first    => 1
  :loss(100), first, second         => 0
  :repeat(100), first, second       => 2
}

test "a healthy network delivers everything within 10ms, but not in order" {
  var network = with_fault(:loss(0))
  for number in 0..50 { network.send(0s, ann, first, number) }
  expect arrivals(edit network, 0s).is_empty()
  arrived = arrivals(edit network, 10ms)
  expect arrived.size == 50 and not arrived.is_sorted()
}

test "a delayed message arrives late, even after a heal" {
  var network = with_fault(:delay(ann, 2s))
  network.send(0s, ann, first, 1)
  network.heal()
  network.send(0s, ann, first, 2)
  expect arrivals(edit network, 2s) == [2]
  expect arrivals(edit network, network.clients_drained_at) == [1]
}

test "a cut also loses what was on its way" {
  var network = with_fault(:loss(0))
  network.send(0s, ann, first, 1)
  network.inject(:isolate(first))
  expect arrivals(edit network, 1s).is_empty()
}

test "a second partition doesn't heal the first" {
  var network = with_fault(:partition([0]))
  network.inject(:partition([1]))
  network.send(0s, first, third, 1)
  expect arrivals(edit network, 1s).is_empty()
}

test "two faults stop just the messages that either one stops alone" {
  faults: List<Fault> = [
    :isolate(ann),
    :isolate(first),
    :deafen(ann),
    :deafen(second),
    :delay(first, 1s),
    :partition([0]),
    :partition([1]),
    :partition([0, 1]),
  ]
  (earlier, later) = (faults[each(0..faults.size)], faults[each(0..faults.size)])
  for from in [ann, first, second, third] {
    for to in [ann, first, second, third] {
      var network = with_fault(earlier)
      network.inject(later)
      network.send(0s, from, to, 7)
      expect arrivals(edit network, 1h).size
        == min(copies(earlier, from, to), copies(later, from, to))
    }
  }
}
