import ./commands { RequestId }
import ./receipts { Receipt }

// Some nodes, and the messages between them, which a test delivers by hand.
type Bench {
  nodes: List<Node>,
  letters: List<Letter> = [],
  replies: List<Reply> = [],
  clock: Moment = Moment.epoch(),
}

fn Bench.new(size: Size) -> Bench {
  Bench { nodes: List.filled_by(size, id => Node(id, size, random.stream(1, id))) }
}

fn Bench.act(edit self, id: NodeId, action: fn(edit Node, edit List<Effect>)) {
  var effects = List<Effect>()
  action(edit @nodes[id], edit effects)
  for effect in effects {
    if effect is :send(to, message) { @letters.push(Letter { from: id, to, message }) }
    if effect is :reply(_, reply) { @replies.push(reply) }
  }
}

fn Bench.stand(edit self, id: NodeId) {
  @act(id, (edit node, edit effects) => node.stand_for_election(edit effects))
}

fn Bench.tick(edit self, id: NodeId, elapsed: Duration) {
  clock = @clock
  @act(id, (edit node, edit effects) => node.tick(elapsed, clock, edit effects))
}

fn Bench.submit(edit self, id: NodeId, command: Command) {
  clock = @clock
  @act(id, (edit node, edit effects) => node.submit(0, command, clock, edit effects))
}

fn Bench.deliver(edit self, letter: Letter) {
  @act(
    letter.to,
    (edit node, edit effects) => node.receive(letter.from, letter.message, edit effects),
  )
}

// Delivers messages among these nodes until there are none, and loses all the others.
fn Bench.exchange(edit self, group: [NodeId]) {
  while not @letters.is_empty() {
    letter = @letters.remove(0)
    if group.has(letter.from) and group.has(letter.to) { @deliver(letter) }
  }
}

fn Bench.elect(edit self, id: NodeId, group: [NodeId]) {
  @stand(id)
  @exchange(group)
}

// Gives the leader enough heartbeats to bring the group up to date.
fn Bench.catch_up(edit self, leader: NodeId, group: [NodeId]) {
  for _ in 0..5 {
    @tick(leader, heartbeat_interval)
    @exchange(group)
  }
}

// Three nodes. Node 0 leads, and all have applied its tick and the opening of session 2.
fn Bench.with_session() -> Bench {
  var bench = Bench(3)
  bench.elect(0, [0, 1, 2])
  bench.catch_up(0, [0, 1, 2])
  bench.submit(0, :open(10s, 0, none))
  bench.catch_up(0, [0, 1, 2])
  bench.replies.clear()
  bench
}

const first_request = RequestId { session: 2, number: 1 }

fn add(item: Str) -> Command {
  :request(first_request, :append(item), Frozen.of(Receipt {}))
}

test "a node that hears from no leader stands, and a majority elects it" {
  var bench = Bench(3)
  bench.tick(0, 149ms)
  expect bench.letters.is_empty()
  bench.tick(0, 151ms)
  bench.exchange([0, 1])
  bench.catch_up(0, [0, 1])
  expect bench.nodes[0].is_leader() and bench.nodes[1].role == :follower(0)
}

test "a cluster of one elects itself" {
  var bench = Bench(1)
  bench.stand(0)
  expect bench.nodes[0].is_leader()
}

test "half of the votes aren't enough, even if one arrives twice" {
  var bench = Bench(4)
  bench.stand(0)
  bench.letters.push(bench.letters[0])
  bench.exchange([0, 1])
  expect not bench.nodes[0].is_leader()
}

test "a node remembers its vote through a crash" {
  var bench = Bench(3)
  bench.elect(0, [0, 1])
  bench.nodes[1].restart()
  bench.elect(2, [1, 2])
  expect bench.nodes.map(node => node.is_leader()) == [true, false, false]
}

test "a leader steps down for a later term" {
  var bench = Bench(3)
  bench.elect(0, [0, 1, 2])
  bench.elect(1, [0, 1, 2])
  expect bench.nodes.map(node => node.is_leader()) == [false, true, false]
}

test "a request is answered only once a majority has it" {
  var bench = Bench.with_session()
  bench.submit(0, add("milk"))
  bench.catch_up(0, [0])
  expect bench.replies.is_empty() and bench.nodes[0].machine.items.is_empty()
  bench.catch_up(0, [0, 2])
  expect bench.replies == [:done(:decided(first_request, :executed(:added(0))))]
}

test "a follower points a client to the leader" {
  var bench = Bench.with_session()
  bench.submit(1, add("milk"))
  expect bench.replies == [:redirect(0)] and bench.nodes[1].log.size == 2
}

test "the next leader replays a request that it inherited" {
  var bench = Bench.with_session()
  bench.submit(0, add("milk"))
  bench.tick(0, 1ms)
  bench.deliver(bench.letters[0])  // Node 1 gets the entry, but node 0 never hears of that.
  bench.elect(1, [1, 2])
  bench.submit(1, add("milk"))
  bench.catch_up(1, [1, 2])
  expect bench.replies == [:done(:decided(first_request, :replayed(:added(0))))]
  expect bench.nodes[2].machine.items == ["milk"]
}

test "a node that lacks a committed entry can't be elected" {
  var bench = Bench.with_session()
  bench.submit(0, add("milk"))
  bench.catch_up(0, [0, 1])
  bench.elect(2, [0, 1, 2])
  expect not bench.nodes[2].is_leader()
}

test "a deposed leader's uncommitted entries are replaced" {
  var bench = Bench.with_session()
  bench.submit(0, add("lost"))
  bench.elect(1, [1, 2])
  bench.submit(1, add("kept"))
  bench.catch_up(1, [0, 1, 2])
  expect bench.nodes.all(node => node.log == bench.nodes[1].log and node.machine.items == ["kept"])
}

test "a restarted node rebuilds its list and its sessions from the log" {
  var bench = Bench.with_session()
  bench.submit(0, add("milk"))
  bench.catch_up(0, [0, 1, 2])
  bench.nodes[2].restart()
  expect bench.nodes[2].machine.sessions.live.is_empty()
  bench.catch_up(0, [0, 1, 2])
  expect bench.nodes[2].machine.items == ["milk"]
  expect bench.nodes[2].machine.sessions.live == bench.nodes[0].machine.sessions.live
}

test "a leader logs one tick when a session is idle, and none before" {
  var bench = Bench.with_session()
  bench.clock = bench.nodes[0].log[1].stamp + 9999ms
  bench.catch_up(0, [0, 1, 2])
  expect bench.nodes.all(node => node.log.size == 2 and node.machine.sessions.live.has(2))
  bench.clock += 1ms
  bench.catch_up(0, [0, 1, 2])
  expect bench.nodes.all(node => node.log.size == 3 and node.machine.sessions.live.is_empty())
}

test "a leader that's cut off expires nothing, whatever its clock says" {
  var bench = Bench.with_session()
  bench.clock += 1h
  bench.catch_up(0, [0])
  expect bench.nodes[0].log.size == 3 and bench.nodes[0].machine.sessions.live.has(2)
}

test "sessions still expire on time after a leader whose clock was years ahead" {
  var bench = Bench.with_session()
  bench.clock += 100_000h
  bench.submit(0, :open(10s, 0, none))
  bench.catch_up(0, [0, 1, 2])
  bench.clock = Moment.epoch()
  bench.elect(1, [0, 1, 2])
  for elapsed in [0s, 9999ms] {
    bench.clock += elapsed
    bench.tick(1, elapsed)
    bench.exchange([0, 1, 2])
  }

  expect bench.nodes.all(node => node.log.size == 4 and node.machine.sessions.live.keys() == [3])
  bench.clock += 1ms
  bench.tick(1, 1ms)
  expect bench.nodes[1].log.size == 5
  bench.catch_up(1, [0, 1, 2])
  expect bench.nodes.all(node => node.machine.sessions.live.is_empty())
}

// This is figure 8 of the Raft paper. Node 2 could still be elected, and replace the entry.
test "an entry from an earlier term isn't committed just because a majority has it" {
  var bench = Bench.with_session()
  bench.submit(0, add("milk"))
  bench.elect(2, [1, 2])
  bench.submit(2, add("eggs"))
  bench.elect(0, [0, 1])
  bench.elect(0, [0, 1])
  expect bench.nodes[0].is_leader()
  bench.deliver(Letter { from: 1, to: 0, message: Message { term: 3, body: :accepted(3) } })
  expect bench.nodes[0].machine.position == 2
}

test "a follower's answer from an earlier term commits nothing" {
  var bench = Bench.with_session()
  bench.elect(0, [0, 1, 2])
  bench.submit(0, add("milk"))
  bench.deliver(Letter { from: 1, to: 0, message: Message { term: 1, body: :accepted(3) } })
  expect bench.nodes[0].is_leader() and bench.nodes[0].machine.position == 2
}

test "a held request gets no reply until the leader that releases it sends one" {
  var bench = Bench.with_session()
  bench.submit(0, :open(10s, 0, 1))
  bench.catch_up(0, [0, 1, 2])
  bench.replies.clear()
  (first, second) = (RequestId { session: 3, number: 1 }, RequestId { session: 3, number: 2 })
  bench.submit(0, :request(second, :append("eggs"), Frozen.of(Receipt {})))
  bench.catch_up(0, [0, 1, 2])
  expect bench.nodes.all(node => node.machine.position == 4) and bench.replies.is_empty()

  for edit node in bench.nodes { node.restart() }
  bench.elect(1, [0, 1, 2])
  bench.submit(1, :request(first, :append("milk"), Frozen.of(Receipt {})))
  bench.catch_up(1, [0, 1, 2])
  expect bench.nodes.all(node => node.machine.items == ["milk", "eggs"])
  expect bench.replies
    == [:done(:decided(first, :executed(:added(0)))), :done(:decided(second, :executed(:added(1))))]
}

test "a close is answered by its leader alone, and outlasts a crash of every node" {
  var bench = Bench.with_session()
  bench.submit(0, :close(2))
  bench.catch_up(0, [0, 1, 2])
  expect bench.replies == [:done(:closed(2))]

  for edit node in bench.nodes { node.restart() }
  bench.elect(1, [0, 1, 2])
  bench.submit(1, add("milk"))
  bench.submit(1, :close(2))
  bench.catch_up(1, [0, 1, 2])
  expect bench.replies[1..]
    == [:done(:decided(first_request, :refused(:expired))), :done(:already_gone(2))]
  expect bench.nodes.all(
    node => node.machine.position == 5 and node.machine.sessions.live.is_empty()
  )
}

test "of one client's opens that commit together, each makes a session, and the last is answered" {
  var bench = Bench.with_session()
  commands: List<(ClientId, Command)> = [
    (0, :open(10s, 2, none)),
    (1, :open(10s, 0, none)),
    (0, add("milk")),
    (0, :open(10s, 2, none)),
    (0, :close(2)),
  ]
  for (client, command) in commands {
    bench.act(0, (edit node, edit effects) => {
      node.submit(client, command, Moment.epoch(), edit effects)
    })
  }

  bench.catch_up(0, [0, 1, 2])
  expect bench.nodes.all(node => node.machine.sessions.live.keys().sorted() == [3, 4, 6])
  expect bench.replies == [
    :done(:opened(4, 0)),
    :done(:decided(first_request, :executed(:added(0)))),
    :done(:opened(6, 2)),
    :done(:closed(2)),
  ]
}

test "an open that commits by itself is answered, even if a later one is in the log" {
  var bench = Bench.with_session()
  bench.submit(0, :open(10s, 2, none))
  bench.tick(0, 1ms)
  bench.submit(0, :open(10s, 2, none))
  bench.catch_up(0, [0, 1, 2])
  expect bench.replies == [:done(:opened(3, 2)), :done(:opened(4, 2))]
}

// Takes one step of a schedule that's far worse than any network's: any node may stand or crash at
// any time, and any message may be lost, repeated or held back for many terms.
fn Bench.misbehave(edit self, edit rng: random.Rng, step: Int) {
  id = rng.below(@nodes.size)
  match rng.below(100) {
    0..=2 => @stand(id)
    3 => @nodes[id].restart()
    // The timeout makes each command different.
    4..=15 => @submit(id, :open(1h + 1ms * step, 0, none))
    16..=39 => if @nodes[id].is_leader() { @tick(id, heartbeat_interval) }
    else => if not @letters.is_empty() {
      recent = if rng.chance(0.9) { min(@letters.size, 4) } else { @letters.size }
      letter = @letters.remove(@letters.size - 1 - rng.below(recent))
      if rng.chance(0.1) { @letters.push(letter) }
      if rng.chance(0.8) { @deliver(letter) }
    }
  }
}

type BenchSize = Int where 2 <= it <= 5

test "whatever the schedule, a term has one leader and all apply the same log" (
  seed: Int,
  size: BenchSize,
) {
  var bench = Bench(size), rng = random.new(seed)
  var leaders = Map<Int, NodeId>(), committed = List<Entry>()
  for step in 0..1500 {
    bench.misbehave(edit rng, step)
    for node in bench.nodes {
      if node.is_leader() { expect leaders.get_or_insert(node.term, node.id) == node.id }
      applied = node.log[..node.machine.position]
      if applied.size > committed.size { committed.extend(applied[committed.size..]) }
      expect applied == committed[..applied.size]
    }
  }

  // Nothing that was committed is lost once the cluster recovers.
  everyone = bench.nodes.map(node => node.id)
  best = bench.nodes.max_by(node => (node.log_end().term, node.log.size))?.id else panic("no nodes")
  term = bench.nodes.map(node => node.term).max() else panic("no nodes")
  while bench.nodes[best].term <= term { bench.stand(best) }
  bench.exchange(everyone)
  for _ in 0..4 { bench.catch_up(best, everyone) }
  for node in bench.nodes {
    expect node.machine.position == bench.nodes[best].log.size
    expect node.log[..committed.size] == committed
  }
}

// The watchdog takes each fall for progress, which is only fair if the falls come to an end.
test "whatever the schedule, a leader never has more to search than it had" (
  seed: Int,
  size: BenchSize,
) {
  var bench = Bench(size), rng = random.new(seed), unmatched = Map<Int, Int>()
  for step in 0..1500 {
    bench.misbehave(edit rng, step)
    for node in bench.nodes {
      if node.is_leader() and unmatched.put(node.term, node.unmatched()) is some(before) {
        expect 0 <= node.unmatched() <= before
      }
    }
  }
}
