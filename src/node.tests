data Letter { from: NodeId, to: NodeId, message: Message }

// Some nodes, and the messages between them, which a test delivers by hand.
type Bench { nodes: List<Node>, letters: List<Letter> = [] }

fn Bench.new(size: Size) -> Bench {
  Bench { nodes: List.filled_by(size, id => Node(id, size, random.stream(1, id))) }
}

fn Bench.act(edit self, id: NodeId, action: fn(edit Node, edit List<Effect>)) {
  var effects = List<Effect>()
  action(edit @nodes[id], edit effects)
  for effect in effects {
    if effect is :send(to, message) { @letters.push(Letter { from: id, to, message }) }
  }
}

fn Bench.stand(edit self, id: NodeId) {
  @act(id, (edit node, edit effects) => node.stand_for_election(edit effects))
}

fn Bench.tick(edit self, id: NodeId, elapsed: Duration) {
  @act(id, (edit node, edit effects) => node.tick(elapsed, edit effects))
}

fn Bench.deliver(edit self, letter: Letter) {
  @act(
    letter.to,
    (edit node, edit effects) => node.receive(letter.from, letter.message, edit effects),
  )
}

// Delivers messages among these nodes until there are none, and loses all the others.
fn Bench.exchange(edit self, group: [NodeId]) {
  while not @letters.is_empty() {
    letter = @letters.remove(0)
    if group.has(letter.from) and group.has(letter.to) { @deliver(letter) }
  }
}

fn Bench.elect(edit self, id: NodeId, group: [NodeId]) {
  @stand(id)
  @exchange(group)
}

test "a node that hears from no leader stands, and a majority elects it" {
  var bench = Bench(3)
  bench.tick(0, 149ms)
  expect bench.letters.is_empty()
  bench.tick(0, 151ms)
  bench.exchange([0, 1])
  expect bench.nodes[0].is_leader() and bench.nodes[1].role == :follower(0)
}

test "a cluster of one elects itself" {
  var bench = Bench(1)
  bench.stand(0)
  expect bench.nodes[0].is_leader()
}

test "half of the votes aren't enough, even if one arrives twice" {
  var bench = Bench(4)
  bench.stand(0)
  bench.letters.push(bench.letters[0])
  bench.exchange([0, 1])
  expect not bench.nodes[0].is_leader()
}

test "a node remembers its vote through a crash" {
  var bench = Bench(3)
  bench.elect(0, [0, 1])
  bench.nodes[1].restart()
  bench.elect(2, [1, 2])
  expect bench.nodes.map(node => node.is_leader()) == [true, false, false]
}

test "a leader steps down for a later term" {
  var bench = Bench(3)
  bench.elect(0, [0, 1, 2])
  bench.elect(1, [0, 1, 2])
  expect bench.nodes.map(node => node.is_leader()) == [false, true, false]
}
