// All of a cluster's nodes. Their only way to act is through this type, so its claims hold whatever
// the schedule: any node may stand or restart at any time, and any message that was ever sent may
// arrive late, again or never. The proof is in safety/.
import random
import ./machine { Command }
import ./node { ClientId, Effect, LogEnd, Message, Node, NodeId }
import ./raft { Letter }
import ./safety/elections { Elections, Step }
import ./safety/logs { Logs, agree }

pub type Action =
  | stand
  | restart
  | tick(Duration, Moment)  // How much time has passed, and the node's own clock.
  | submit(ClientId, Command, Moment)
  | receive(NodeId, Message)

pub type Replicas { pub readonly nodes: List<Node>, past: ProofOnly<Logs> }
  claim @past.is_sound()
  claim every id, node in @nodes { node.id == id and @past.fits(node.view()) }

  // A term has one leader, for all time.
  claim every node in @nodes {
    if node.is_leader() { @leader_of(node.term) == node.id }
  }
  claim every method {
    every term: Int {
      if (old self).leader_of(term) is some(leader) { @leader_of(term) == leader }
    }
  }

pub fn Replicas.new(size: Size, seed: Int) -> Replicas {
  Replicas {
    nodes: List.filled_by(size, id => Node(id, size, random.stream(seed, id))),
    past: proof_only(Logs { elections: Elections { terms: range_list(0, size).map(_ => 0) } }),
  }
}

pub spec fn Replicas.leader_of(self, term: Int) -> NodeId? { @past.elections.leaders.get(term) }

// True of every message that a node has ever sent.
pub spec fn Replicas.is_genuine(self, letter: Letter) -> Bool { @past.backs(letter) }

// Has one node act, and returns what it asks its driver to do.
pub fn Replicas.act(edit self, id: NodeId, take action: Action) -> List<Effect> {
  require id < @nodes.size
  spec heard = letter_in(old action, id)
  proved require if heard is some(letter) { @is_genuine(letter) }
  claim every letter: Letter {
    if (old self).is_genuine(letter) { @is_genuine(letter) }
  }

  claim every effect in result {
    if effect is :send(to, message) { @is_genuine(Letter { from: id, to, message }) }
  }

  // A node that accepts an append has just the entries that were sent, in their places.
  claim every effect in result {
    if effect is :send(_, answer) and answer.body is :accepted(end) {
      heard?.message.body is some(:append(append))
        and end == append.after.position + append.entries.size
        and end <= @nodes[id].log.size
        and identical(@nodes[id].log[append.after.position..end], append.entries[..])
    }
  }

  spec before = @nodes[id].view()
  effects = perform(edit @nodes[id], action)
  spec step = Step { before, after: @nodes[id].view(), heard }
  proof logs.step_keeps(@past, step)
  proof if logs.accepted(step) is some(append) { logs.follower_copies_leader(@past, step, append) }
  prove every effect in effects {
    if effect is :send(to, message) { @past.after(step).backs(Letter { from: id, to, message }) }
  } by {
    if effect is :send(to, message) {
      logs.sends_are_backed(@past, step, Letter { from: id, to, message })
    }
  }

  @past = proof_only(@past.after(step))
  effects
}

fn perform(edit node: Node, take action: Action) -> List<Effect> {
  spec heard = letter_in(old action, old node.id)
  claim raft.is_step((old node).view(), node.view(), heard)
  claim every effect in result { raft.may_do((old node).view(), node.view(), heard, effect) }

  var effects = List<Effect>()
  match take action {
    :stand => node.stand_for_election(edit effects)
    :restart => node.restart()
    :tick(elapsed, clock) => node.tick(elapsed, clock, edit effects)
    :submit(client, command, clock) => node.submit(client, command, clock, edit effects)
    :receive(from, message) => node.receive(from, message, edit effects)
  }

  effects
}

pub spec fn letter_in(action: Action, to: NodeId) -> Letter? {
  if action is :receive(from, message) { Letter { from, to, message } } else { none }
}

// Two logs that have the same term at a position are the same up to there.
pub proof fn logs_match(replicas: Replicas, a: NodeId, b: NodeId, slot: LogEnd) {
  require a < replicas.nodes.size, b < replicas.nodes.size

  spec (one, other) = (replicas.nodes[a], replicas.nodes[b])
  claim if raft.holds(one.log, slot) and raft.holds(other.log, slot) {
    agree(one.log, other.log, slot.position)
  } by {
    logs.logs_match(replicas.past, one.log, one.term, other.log, other.term, slot.position)
  }
}
