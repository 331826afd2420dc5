const ann: network.Party = :client(0)

// Elects node 0, and has the first client add "milk".
const start_with_milk: List<Step> = [:elect(0), :enqueue(0, :append("milk")), :settle]

// Returns the verdicts that the clients receive during these steps.
fn Cluster.verdicts_during(edit self, steps: [Step]) -> List<Verdict> {
  var verdicts = List<Verdict>()
  for step in steps {
    @play(step, (_, event) => {
      if event is :received(_, _, verdict) { verdicts.push(verdict) }
    })
  }

  verdicts
}

fn Cluster.play_all(edit self, steps: [Step]) { _ = @verdicts_during(steps) }

// A way for some of the nodes to be out.
pub type Outage = partition | isolation | crash

pub fn Outage.steps(self, ids: [NodeId]) -> List<Step> {
  match self {
    :partition => [:fault(:partition(ids))]
    :isolation => ids.map(id => Step.fault(:isolate(:node(id))))
    :crash => ids.map(id => Step.crash(id))
  }
}

// Runs the steps on a cluster that node 0 leads, where the one client has already added "milk".
// Returns the later verdicts that the client received, and the list that every replica ends with.
fn run(steps: [Step]) -> (List<Verdict>, List<Text>) {
  var cluster = Cluster(Setup { clients: 1, seed: each(1..=5) })
  cluster.play_all(start_with_milk)
  verdicts = cluster.verdicts_during(steps + [:settle])
  items = cluster.nodes()[0].machine.items
  expect cluster.nodes().all(node => node.machine.items == items)
  (verdicts, items)
}

test "a request runs on a healthy cluster" {
  expect run([:enqueue(0, :remove(0))]) == ([:executed(:removed("milk"))], [])
}

test "a reply that's lost with its leader is replayed by the next one" {
  expect run([:fault(:deafen(ann)), :enqueue(0, :append("tea")), :wait(100ms), :crash(0)])
    == ([:replayed(:added(1))], ["milk", "tea"])
}

test "a request that only a deposed leader had runs under the next one" {
  expect run([:fault(:partition([0])), :enqueue(0, :append("tea")), :wait(1500ms)])
    == ([:executed(:added(1))], ["milk", "tea"])
}

test "a client that was away for too long is refused, and its edit isn't made again" {
  steps: List<Step> = [
    :fault(:deafen(ann)),
    :enqueue(0, :append("tea")),
    :wait(100ms),
    :fault(:isolate(ann)),
    :wait(3s),
  ]
  expect run(steps) == ([:refused(:expired)], ["milk", "tea"])
}

test "the list and the sessions survive a crash of every node" {
  steps: List<Step> = [
    :fault(:deafen(ann)),
    :enqueue(0, :remove(0)),
    :wait(100ms),
    :crash(0),
    :crash(1),
    :crash(2),
    :wait(100ms),
  ]
  expect run(steps) == ([:replayed(:removed("milk"))], [])
}

// The tests that every request gets a verdict rely on `settle` to notice when none can.
test "a cluster that can never have a leader is called stuck after a minute" {
  var cluster = Cluster(Setup { clients: 0 })
  cluster.replicas = Replicas(0, 1)
  expect cluster.play(:settle, (_, _) => {}) fails Stuck { at: 60s }
}

// Leaves node 0 down, with entries from this many terms that no other node has. A leader then needs
// a round trip for each term, to find where their logs match.
fn stale_replica(terms: Size) -> List<Step> {
  (second, third): (network.Party, network.Party) = (:node(1), :node(2))
  var steps = List<Step>()
  for _ in 0..terms {
    steps += [:fault(:delay(second, 20ms)), :fault(:delay(third, 20ms)), :elect(0), :wait(11ms)]
    steps += [:fault(:deafen(second)), :fault(:deafen(third)), :wait(32ms), :heal]
  }

  steps.push(:crash(0))
  steps += List.filled(terms, Step.enqueue(0, :append("tea")))
  steps + [:wait(1s + 15ms * terms), :elect(1), :wait(1s)]
}

// Each kind of work can last much longer than this cluster's patience, and none lasts forever.
test "a cluster with no faults is never called stuck, whatever work is left" (seed: Int) {
  var rng = random.new(seed)
  terms = each(0, rng.between(200, 400))
  session_timeout = 1ms * rng.between(1000, 8000)
  var cluster = Cluster(Setup { clients: 31, session_timeout, seed, patience: 2s })
  cluster.play_all([:elect(0), :settle] + stale_replica(terms))
  if rng.chance(0.5) {
    cluster.play_all([:restart(0), :wait(10ms * rng.below(terms + 1))])
  }

  // Each of these clients leaves a spare session every 900 ms, so their expiries leave no gap in
  // which to settle. Their opens may arrive late.
  delay = if rng.chance(0.5) { 0s } else { 1ms * rng.below(8000) }
  for id in 1..=30 {
    cluster.play_all([:fault(:deafen(:client(id))), :fault(:delay(:client(id), delay))])
    cluster.play_all([:enqueue(id, :append("tea")), :wait(30ms)])
  }

  cluster.play_all([:wait(1ms * rng.below(8000))])
  if rng.chance(0.5) { cluster.play_all([:elect(rng.below(3))]) }
  cluster.play_all([:settle])
  expect cluster.is_settled()
}

test "a client that only retries is stuck, though the log grows and its spare sessions expire" {
  var cluster = Cluster(Setup { clients: 1, seed: each(1..=5) })
  cluster.play_all([:elect(0), :settle, :enqueue(0, :append("milk")), :wait(1ms)])

  // After this forged session, it takes every real one for an older one.
  var effects = List<client.Effect>()
  cluster.clients[0].receive(cluster.now, 0, :done(:opened(1_000_000, 0)), edit effects)
  cluster.play_all([:settle, :enqueue(0, :append("tea"))])
  deadline = cluster.now + 60s
  expect cluster.play(:settle, (_, _) => {}) fails Stuck { at: deadline }
  expect cluster.nodes()[0].log.size > 300
}

test "endless elections are stuck, though each leader begins to catch a replica up" {
  var cluster = Cluster(Setup { clients: 1, seed: each(1..=5), patience: 5s })
  cluster.play_all([:elect(0), :settle] + stale_replica(200))
  start = cluster.now
  for round in 1..=100 {
    message = Message { term: 1000 * round, body: :vote }
    for id in 1..=2 {
      cluster.network.send(start + 1s * round, :node(0), :node(id), :peer(message))
    }
  }

  expect cluster.play(:settle, (_, _) => {}) fails Stuck { .. }
  expect start + 5s <= cluster.now <= start + 6s + 10ms
}

test "a client gets past a deposed leader whose follower still points to it" {
  var cluster = Cluster(Setup { nodes: 5, clients: 1 })
  steps: List<Step> = [:fault(:partition([0, 1])), :enqueue(0, :append("tea")), :wait(3s), :settle]
  expect cluster.verdicts_during(start_with_milk + steps)
    == [:executed(:added(0)), :executed(:added(1))]
}

type ClusterSize = Int where 3 <= it <= 9
type SmallWindow = Window where it <= 4

// The faults are never ended, so the client has to find the majority by itself.
test "while a majority is in touch, every edit runs, whichever nodes are out" (
  seed: Int,
  nodes: ClusterSize,
  window: SmallWindow,
  outage: Outage,
  is_ordered: Bool,
) {
  var rng = random.new(seed), ids = List.filled_by(nodes, id => NodeId(id))
  rng.shuffle(edit ids)
  minority = ids[..rng.between(1, (nodes - 1) / 2)]
  ordered = if is_ordered { Set.of([ClientId(0)]) } else { Set<ClientId>() }
  var cluster = Cluster(Setup { nodes, clients: 1, window, session_timeout: 1h, seed, ordered })
  start: List<Step> = [:elect(minority[0]), :enqueue(0, :append("milk")), :settle]
  work = List.filled(6, Step.enqueue(0, :append("tea")))
  cluster.play_all(start + outage.steps(minority) + work + [:wait(10s)])
  expect cluster.unfinished() == 0
  expect cluster.nodes().count(node => node.machine.items.size == 7) == nodes - minority.size
}

test "a leader's clock that's set back and then put right expires no session" {
  steps: List<Step> = [
    :shift_clock(0, -1h),
    :wait(5ms),
    :shift_clock(0, 1h),
    :enqueue(0, :append("tea")),
  ]
  expect run(steps) == ([:executed(:added(1))], ["milk", "tea"])
}

test "an idle session expires while leaders whose clocks are behind take turns" {
  var steps: List<Step> = [:shift_clock(1, -1h), :shift_clock(2, -1h)]
  steps += [:fault(:isolate(ann)), :enqueue(0, :append("tea"))]
  for turn in 0..6 { steps += [:elect(1 + turn % 2), :wait(1500ms)] }
  expect run(steps) == ([:refused(:expired)], ["milk"])
}

test "a first try is still refused if it's held up, or if its leader's clock is fast" {
  trouble = each(Step.fault(:isolate(ann)), Step.shift_clock(0, 1h))
  expect run([trouble, :enqueue(0, :append("tea")), :wait(3s)]) == ([:refused(:expired)], ["milk"])
}

test "a leader that hears nothing holds up all work" {
  expect run([:fault(:deafen(:node(0))), :enqueue(0, :append("tea")), :wait(10s)])
    == ([:refused(:expired)], ["milk"])
}

test "settling waits for a close, whatever became of its first try" {
  trouble = each(
    Step.heal,
    Step.crash(0),
    Step.fault(:partition([0])),
    Step.fault(:isolate(ann)),
    Step.fault(:deafen(ann)),
  )
  var cluster = Cluster(Setup { clients: 1, session_timeout: 1h, seed: each(1..=5) })
  cluster.play_all(start_with_milk + [trouble, :close(0), :wait(20ms), :settle])
  expect cluster.nodes().all(node => node.machine.sessions.live.is_empty())
}

test "a close doesn't cost a client the reply that it's still waiting for" {
  expect run([:fault(:deafen(ann)), :enqueue(0, :append("tea")), :close(0), :wait(100ms)])
    == ([:replayed(:added(1))], ["milk", "tea"])
}
