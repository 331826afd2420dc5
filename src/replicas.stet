// All of a cluster's nodes. Their only way to act is through this type, so its claims hold whatever
// the schedule: any node may stand or restart at any time, and any message that was ever sent may
// arrive late, again or never. The proof is in safety/.
import random
import ./commands { Command, Outcome, RequestId, SessionId, Verdict }
import ./node { Append, ClientId, Effect, Entry, LogEnd, Message, Node, NodeId }
import ./raft { Letter }
import ./replay as replays { answer_in, replay, verdict_at }
import ./safety/agreement { Agreement }
import ./safety/copies
import ./safety/elections { Step }
import ./safety/logs { agree }

pub type Action =
  | stand
  | restart
  | tick(Duration, Moment)  // How much time has passed, and the node's own clock.
  | submit(ClientId, Command, Moment)
  | receive(NodeId, Message)

pub type Replicas { pub readonly nodes: List<Node>, past: ProofOnly<Agreement> }
  claim @past.is_sound() and @past.copies.size() == @nodes.size
  claim every id, node in @nodes { node.id == id and @past.fits(node.view()) }

  // A term has one leader, for all time.
  claim every node in @nodes {
    if node.is_leader() { @leader_of(node.term) == node.id }
  }
  claim every method {
    every term: Int {
      if (old self).leader_of(term) is some(leader) { @leader_of(term) == leader }
    }
  }

  // There's one agreed log, which only grows. Each node has applied some of it, in order, and has
  // just the list and the sessions which that gives.
  claim every method { (old self).agreed().is_prefix_of(@agreed()) }
  claim every node in @nodes {
    agree(node.log, @agreed(), node.machine.position)
      and replay(@agreed()[..node.machine.position]) is some(replayed)
      and identical(replayed.machine, node.machine)
  }

pub fn Replicas.new(size: Size, seed: Int) -> Replicas {
  claim result.nodes.size == size and result.agreed().size == 0

  Replicas {
    nodes: List.filled_by(size, id => Node(id, size, random.stream(seed, id))),
    past: proof_only(Agreement(size)),
  }
}

pub spec fn Replicas.agreed(self) -> [Entry] { @past.log }

pub spec fn Replicas.leader_of(self, term: Int) -> NodeId? {
  @past.copies.logs.elections.leaders.get(term)
}

// True of every message that a node has ever sent.
pub spec fn Replicas.is_genuine(self, letter: Letter) -> Bool { @past.backs(letter) }

// Whether the agreed log has an entry from this client that gave this outcome.
pub spec fn Replicas.has_answered(self, client: ClientId, outcome: Outcome) -> Bool {
  opaque
  raft.tells_of(@agreed(), @agreed().size, :reply(client, :done(outcome)))
}

// Whether an entry from this client in the agreed log opened this session.
pub spec fn Replicas.has_opened(self, client: ClientId, session: SessionId) -> Bool {
  any outcome: Outcome {
    @has_answered(client, outcome) and outcome is :opened(opened, _) and opened == session
  }
}

// Has one node act, and returns what it asks its driver to do.
pub fn Replicas.act(edit self, id: NodeId, take action: Action) -> List<Effect> {
  require id < @nodes.size
  spec heard = letter_in(old action, id)
  proved require if heard is some(letter) { @is_genuine(letter) }
  claim every letter: Letter {
    if (old self).is_genuine(letter) { @is_genuine(letter) }
  }

  claim every client: ClientId, outcome: Outcome {
    if (old self).has_answered(client, outcome) { @has_answered(client, outcome) }
  }

  claim every effect in result {
    if effect is :send(to, message) { @is_genuine(Letter { from: id, to, message }) }
  }

  // All that a node says of an entry, to its driver or to a client, is what the agreed log gives.
  claim every effect in result {
    if effect is :applied(_, _, _) | :reply(_, :done(_)) {
      raft.tells_of(@agreed(), @agreed().size, effect)
    }
  }

  // A node that accepts an append has just the entries that were sent, in their places.
  claim every effect in result {
    if effect is :send(_, answer) and answer.body is :accepted(end) {
      heard?.message.body is some(:append(append))
        and end == append.after.position + append.entries.size
        and end <= @nodes[id].log.size
        and identical(@nodes[id].log[append.after.position..end], append.entries[..])
    }
  }

  spec before = @nodes[id].view()
  effects = perform(edit @nodes[id], action)
  spec step = Step { before, after: @nodes[id].view(), heard }
  proof agreement.step_keeps(@past, step)
  proof if logs.accepted(step) is some(append) {
    logs.follower_copies_leader(@past.copies.logs, step, append)
  }

  // What it sends is genuine from now on, which is all that its receiver will need.
  prove every effect in effects {
    if effect is :send(to, message) { @past.after(step).backs(Letter { from: id, to, message }) }
  } by {
    if effect is :send(to, message) {
      // The history after a step backs each message that the step may send.
      agreement.sends_are_backed(@past, step, Letter { from: id, to, message })
    }
  }

  @past = proof_only(@past.after(step))
  effects
}

fn perform(edit node: Node, take action: Action) -> List<Effect> {
  spec heard = letter_in(old action, old node.id)
  claim raft.is_step((old node).view(), node.view(), heard)
  claim every effect in result { raft.may_do((old node).view(), node.view(), heard, effect) }

  var effects = List<Effect>()
  match take action {
    :stand => node.stand_for_election(edit effects)
    :restart => node.restart()
    :tick(elapsed, clock) => node.tick(elapsed, clock, edit effects)
    :submit(client, command, clock) => node.submit(client, command, clock, edit effects)
    :receive(from, message) => node.receive(from, message, edit effects)
  }

  effects
}

pub spec fn letter_in(action: Action, to: NodeId) -> Letter? {
  if action is :receive(from, message) { Letter { from, to, message } } else { none }
}

// Two logs that have the same term at a position are the same up to there.
pub proof fn logs_match(replicas: Replicas, a: NodeId, b: NodeId, slot: LogEnd) {
  require a < replicas.nodes.size, b < replicas.nodes.size

  spec (one, other) = (replicas.nodes[a], replicas.nodes[b])
  claim if raft.holds(one.log, slot) and raft.holds(other.log, slot) {
    agree(one.log, other.log, slot.position)
  } by {
    logs.logs_match(
      replicas.past.copies.logs, one.log, one.term, other.log, other.term, slot.position,
    )
  }
}

// Two nodes that have applied as much as each other have the same list and the same sessions.
pub proof fn replicas_are_alike(replicas: Replicas, a: NodeId, b: NodeId) {
  require a < replicas.nodes.size, b < replicas.nodes.size

  spec (one, other) = (replicas.nodes[a].machine, replicas.nodes[b].machine)
  claim if one.position == other.position { identical(one, other) }
}

// Whichever leaders give them, and however far apart, two answers to one request are the same.
pub proof fn answers_never_differ(
  replicas: Replicas,
  client: ClientId,
  id: RequestId,
  one: Verdict,
  other: Verdict,
) {
  require replicas.has_answered(client, :decided(id, one)),
    replicas.has_answered(client, :decided(id, other))
  claim one is :refused(_) or other is :refused(_) or answer_in(one) == answer_in(other)

  log = replicas.agreed()
  prove every a in 1..=log.size {
    every b in 1..=log.size {
      if raft.answers(log[..a], client, :decided(id, one))
          and raft.answers(log[..b], client, :decided(id, other)) {
        one is :refused(_) or other is :refused(_) or answer_in(one) == answer_in(other)
      }
    }
  } by {
    if a != b {
      replays.only_the_first_copy_runs(log, min(a, b), max(a, b), id)
    }
  }
}

// No two clients are told of the same session.
pub proof fn a_session_has_one_client(
  replicas: Replicas,
  a: ClientId,
  b: ClientId,
  session: SessionId,
) {
  require replicas.has_opened(a, session), replicas.has_opened(b, session)
  claim a == b

  log = replicas.agreed()
  prove every position in 1..=log.size {
    every client: ClientId, outcome: Outcome {
      if raft.answers(log[..position], client, outcome) and outcome is :opened(opened, _) {
        position == opened
      }
    }
  } by {
    replays.position_is_size(log[..position])
  }
}

// More than half of the nodes have all of the agreed log on disk, even if none has it applied.
pub proof fn a_majority_keeps_the_log(replicas: Replicas) {
  require replicas.nodes.size > 0

  spec ids = range_list(0, replicas.nodes.size)
  claim 2 * ids.count(id => replicas.agreed().is_prefix_of(replicas.nodes[id].log)) > ids.size

  past = replicas.past
  prove every slot: LogEnd {
    if past.is_sealed_by(past.log.size, slot) {
      2 * ids.count(id => replicas.agreed().is_prefix_of(replicas.nodes[id].log)) > ids.size
    }
  } by {
    prove every id in ids {
      if past.copies.has_stored(id, slot) { past.log.is_prefix_of(replicas.nodes[id].log) }
    } by {
      copies.holder_has_chosen(past.copies, replicas.nodes[id].view(), slot)
    }
  }
}

// No append that a node would act on contradicts an entry that it has applied, so the panic in
// `Node.follow` guards against nothing but a forged message.
pub proof fn no_leader_contradicts(replicas: Replicas, letter: Letter, append: Append) {
  require letter.to < replicas.nodes.size, replicas.is_genuine(letter)
  require identical(letter.message.body, :append(append))

  spec node = replicas.nodes[letter.to]
  claim if letter.message.term >= node.term {
    every offset, entry in append.entries {
      at = append.after.position + offset
      if at < node.machine.position { identical(node.log[at], entry) }
    }
  } by {
    agreement.leaders_have_agreed(
      replicas.past, node.machine.position, node.term, letter.message.term,
    )
  }
}
