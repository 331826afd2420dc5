// Runs nodes and clients on the simulated network, a millisecond at a time. The same setup and the
// same steps always give the same run.
import random
import ./client { Client, Window }
import ./commands { Applied, Command, RequestId, Verdict }
import ./edits { Edit }
import ./network { Fault, Network, Packet }
import ./node { ClientId, Entry, Message, Node, NodeId, Reply }
import ./raft { Letter }
import ./replicas { Action, Replicas }
import ./watchdog { Backlog, Leader, Watchdog }

const time_step = 1ms

pub type Count = Int where it >= 1, Size.of(it) is not none, "is too large"

pub data Setup {
  nodes: Count = 3,
  clients: Size,
  window: Window = 4,
  session_timeout: Duration = 2s,
  seed: Int = 1,
  ordered: Set<ClientId> = Set(),
  // How long a healthy cluster may go without progress before it's called stuck.
  patience: Duration = 60s,
}

pub type Step =
  | enqueue(ClientId, Edit)
  | close(ClientId)
  | wait(Duration)
  | elect(NodeId)  // The node stands for election at once, if it's running. It may not win.
  | crash(NodeId)
  | restart(NodeId)
  | shift_clock(NodeId, Duration)
  | fault(Fault)
  | heal
  | settle  // Ends all faults, restarts what's down, and waits until all work is done everywhere.

pub type Event =
  | step(Step)
  | elected(NodeId, Int)
  | applied(NodeId, Size, Entry, Applied)
  | sent(ClientId, NodeId, Command)
  | received(ClientId, RequestId, Verdict)

pub data Stuck { at: Duration }

type Payload = peer(Message) | command(Command) | reply(Reply)

pub type Cluster {
  pub readonly now: Duration = 0s,
  replicas: Replicas,
  clients: List<Client>,
  network: Network<Payload>,
  down: Set<NodeId> = Set(),
  clock_errors: List<Duration>,
  patience: Duration,
  events: List<Event> = [],
}
  // The proof that replicas agree needs just this of the network: it forges nothing.
  claim every packet in @network.packets() { is_genuine(packet, @replicas) }

  // No step of a script, not even a crash of every node, takes anything from the agreed log.
  claim every method { (old @replicas).agreed().is_prefix_of(@replicas.agreed()) }

  // A client hears only a verdict that one of its own entries in the agreed log gave.
  claim every event in @events {
    if event is :received(client, id, verdict) {
      @replicas.has_answered(client, :decided(id, verdict))
    }
  }

  // A client's session is one that its own entry in the agreed log opened.
  claim every id, client in @clients {
    client.session == 0 or @replicas.has_opened(id, client.session)
  }

pub proof fn no_session_is_shared(cluster: Cluster, a: ClientId, b: ClientId) {
  require a < cluster.clients.size, b < cluster.clients.size

  spec session = cluster.clients[a].session
  claim if session > 0 and session == cluster.clients[b].session { a == b } by {
    replicas.a_session_has_one_client(cluster.replicas, a, b, session)
  }
}

spec fn is_genuine(packet: Packet<Payload>, replicas: Replicas) -> Bool {
  match (packet.from, packet.to, packet.payload) {
    (:node(from), :node(to), :peer(message)) => replicas.is_genuine(Letter { from, to, message })
    (_, :client(to), :reply(:done(outcome))) => replicas.has_answered(to, outcome)
    else => true
  }
}

pub fn Cluster.new(setup: Setup) -> Cluster {
  Cluster {
    replicas: Replicas(setup.nodes, setup.seed),
    clients: List.filled_by(
      setup.clients,
      id => Client(setup.nodes, setup.window, setup.session_timeout, setup.ordered.has(id)),
    ),
    network: Network(random.new(setup.seed)),
    clock_errors: List.filled(setup.nodes, 0s),
    patience: setup.patience,
  }
}

pub fn Cluster.nodes(self) -> [Node] { @replicas.nodes }

// The running leader with the latest term. An earlier one may not know yet that it was replaced.
pub fn Cluster.leader(self) -> NodeId? {
  var latest: NodeId? = none
  for node in @replicas.nodes {
    if not node.is_leader() or @down.has(node.id) { continue }
    if latest is some(id) and @replicas.nodes[id].term > node.term { continue }
    latest = node.id
  }

  latest
}

// Takes one step, and passes all that happens to `observe`, with its time.
pub fn Cluster.play<E>(edit self, step: Step, observe: fn(Duration, Event) fails E) {
  observe(@now, :step(step))
  match step {
    :enqueue(id, change) => @clients[id].enqueue(@now, change)
    :close(id) => @clients[id].close()
    :wait(duration) => {
      end = @now + duration
      while @now < end { @advance(observe) }
    }
    :elect(id) => @run_node(id, :stand)
    :crash(id) => @down.add(id)
    :restart(id) => @restart(id)
    :shift_clock(id, shift) => @clock_errors[id] += shift
    :fault(fault) => @network.inject(fault)
    :heal => @network.heal()
    :settle => @settle(observe)
  }

  @flush(observe)
}

fn Cluster.restart(edit self, id: NodeId) {
  @down.swap_remove(id)
  @run_node(id, :restart)
}

fn Cluster.settle<E>(edit self, observe: fn(Duration, Event) fails E) {
  @network.heal()
  @network.inject(:loss(0))
  @network.inject(:repeat(0))
  for id in @down.keys() { @restart(id) }

  var watchdog = Watchdog(max(@now, @network.clients_drained_at), @patience, @backlog())
  while not @is_settled() {
    if watchdog.is_stuck(@now) { fail Stuck { at: @now } }
    @advance(observe)
    watchdog.observe(@now, @backlog())
  }
}

fn Cluster.backlog(self) -> Backlog {
  leader = @leader().map(id => {
    node = @replicas.nodes[id]
    sessions = node.machine.sessions.live.size
    Leader { term: node.term, unmatched: node.unmatched(), sessions }
  })

  Backlog { edits: @unfinished(), leader }
}

fn Cluster.unfinished(self) -> Int { @clients.sum(client => client.unfinished()) }

fn Cluster.is_settled(self) -> Bool {
  if @now < @network.clients_drained_at or not @clients.all(client => client.is_idle()) {
    return false
  }

  leader = @replicas.nodes[@leader() else return false]
  leader.log.last()?.term == leader.term
    and @replicas.nodes.all(
      node => node.term == leader.term and node.machine.position == leader.log.size
    )
}

fn Cluster.advance<E>(edit self, observe: fn(Duration, Event) fails E) {
  @now += time_step
  while @network.receive(@now) is some(packet) { @deliver(packet) }
  for id in 0..@replicas.nodes.size { @run_node(id, :tick(time_step, @clock(id))) }
  for id in 0..@clients.size {
    var effects = List<client.Effect>()
    @clients[id].tick(time_step, edit effects)
    @carry_out(id, effects)
  }

  @flush(observe)
}

fn Cluster.flush<E>(edit self, observe: fn(Duration, Event) fails E) {
  for event in replace(edit @events, []) { observe(@now, event) }
}

fn Cluster.clock(self, id: NodeId) -> Moment { Moment.epoch() + @now + @clock_errors[id] }

fn Cluster.deliver(edit self, take packet: Packet<Payload>) {
  proved require is_genuine(packet, @replicas)

  match (packet.from, packet.to, take packet.payload) {
    (:node(from), :node(to), :peer(message)) => @run_node(to, :receive(from, message))
    (:client(from), :node(to), :command(command)) =>
      @run_node(to, :submit(from, command, @clock(to)))
    (:node(from), :client(to), :reply(reply)) => {
      var effects = List<client.Effect>()
      @clients[to].receive(@now, from, reply, edit effects)
      @carry_out(to, effects)
    }
    else => panic("a message went to the wrong kind of party")
  }
}

// Has a node act, unless it's down, and carries out the effects.
fn Cluster.run_node(edit self, id: NodeId, take action: Action) {
  proved require if replicas.letter_in(action, id) is some(letter) { @replicas.is_genuine(letter) }

  if @down.has(id) { return }
  effects = @replicas.act(id, action)
  for effect in take effects {
    match take effect {
      :send(to, message) => @network.send(@now, :node(id), :node(to), :peer(message))
      :reply(to, reply) => @network.send(@now, :node(id), :client(to), :reply(reply))
      :elected(term) => @events.push(:elected(id, term))
      :applied(position, entry, applied) => @events.push(:applied(id, position, entry, applied))
    }
  }
}

fn Cluster.carry_out(edit self, id: ClientId, take effects: List<client.Effect>) {
  proved require every effect in effects {
    if effect is :received(request, verdict) {
      @replicas.has_answered(id, :decided(request, verdict))
    }
  }

  for effect in take effects {
    match take effect {
      :send(to, command) => {
        @events.push(:sent(id, to, command))
        @network.send(@now, :client(id), :node(to), :command(command))
      }
      :received(request, verdict) => @events.push(:received(id, request, verdict))
    }
  }
}
