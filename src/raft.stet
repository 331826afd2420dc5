// What one node may do in one step, as far as safety goes. Each of Node's public methods claims to
// keep these rules, and safety/ proves that nodes which keep them agree. They say nothing about
// timers. Keep them apart from the code in node.stet, however alike they look, or one slip would
// change both.
import ./commands { Applied, Outcome }
import ./node { Append, ClientId, Effect, Entry, Follower, LogEnd, Message, NodeId, Role }
import ./replay { replay }

// The parts of a node that the rules are about.
pub data View {
  id: NodeId,
  cluster_size: Size,
  term: Int = 0,
  voted_for: NodeId? = none,
  role: Role = :follower(none),
  log: List<Entry> = [],
  applied: Size = 0,
}

pub data Letter { from: NodeId, to: NodeId, message: Message }

// `heard` is the message that caused the step, if one did.
pub spec fn is_step(before: View, after: View, heard: Letter?) -> Bool {
  after.id == before.id and after.cluster_size == before.cluster_size and match heard {
    some(letter) => receives(before, after, letter.from, letter.message)
    none => if after.term > before.term {
      after.term == before.term + 1 and counts_vote(before.standing(after.term), after, before.id)
    } else if after.role is :leader(_) {
      appends(before, after.applied_to(before.applied)) and commits(after, before.applied)
    } else {
      rests(before, after)
    }
  }
}

pub spec fn receives(before: View, after: View, from: NodeId, message: Message) -> Bool {
  ready = before.in_term(message.term)
  if message.term < before.term { return rests(before, after) }
  match message.body {
    :vote_request(end) => rests(
      if ready.may_vote_for(from, end) { View { ..ready, voted_for: from } } else { ready },
      after,
    )
    :vote => if ready.role is :candidate(_) {
      counts_vote(ready, after, from)
    } else {
      rests(ready, after)
    }
    :append(append) => if fits_onto(append, ready.log) {
      follows(ready, after, append)
    } else {
      rests(ready, after)
    }
    :accepted(position) => if ready.role is :leader(_) {
      notes_copy(ready, after.applied_to(ready.applied), from, position)
        and commits(after, ready.applied)
    } else {
      rests(ready, after)
    }
    :rejected(_) => rests(ready, after)
  }
}

// The node gains nothing. It may step down, or forget what it has applied, as in a crash.
pub spec fn rests(before: View, after: View) -> Bool {
  same_ballot(before, after)
    and identical(after.log, before.log)
    and after.applied <= before.applied
    and match after.role {
      :follower(_) => true
      :candidate(_) => identical(after.role, before.role)
      :leader(_) => knows_no_more(before.role, after.role)
    }
}

pub spec fn View.in_term(self, term: Int) -> View {
  if term > @term {
    View { ..self, term, voted_for: none, role: :follower(none) }
  } else {
    self
  }
}

pub spec fn View.standing(self, term: Int) -> View {
  View { ..self, term, voted_for: @id, role: :candidate(Set()) }
}

// A node has one vote in a term, for a candidate whose log is at least as new as its own.
pub spec fn View.may_vote_for(self, candidate: NodeId, theirs: LogEnd) -> Bool {
  (@voted_for is none or @voted_for == candidate) and is_as_new(theirs, log_end(@log))
}

// A candidate leads only once more than half of the nodes have voted for it.
pub spec fn counts_vote(before: View, after: View, voter: NodeId) -> Bool {
  :candidate(voters) = before.role else return false
  same_ballot(before, after)
    and identical(after.log, before.log)
    and after.applied == before.applied
    and match after.role {
      :follower(_) => false
      :candidate(now) => every id in now { voters.has(id) or id == voter }
      :leader(followers) => 2 * (voters.size + Int(not voters.has(voter))) > before.cluster_size
        and every id, follower in followers {
          id < before.cluster_size and id != before.id and follower.matched == 0
        }
    }
}

// A leader only adds to its log, and only entries of its own term.
pub spec fn appends(before: View, after: View) -> Bool {
  same_ballot(before, after)
    and knows_no_more(before.role, after.role)
    and before.log.is_prefix_of(after.log)
    and every at in before.log.size..after.log.size { after.log[at].term == before.term }
}

// A leader believes that a follower has its entries only as far as that follower has said.
pub spec fn notes_copy(before: View, after: View, from: NodeId, position: Size) -> Bool {
  (:leader(was), :leader(now)) = (before.role, after.role) else return false
  same_ballot(before, after) and identical(after.log, before.log) and every id, follower in now {
    was.get(id) is some(known)
      and (follower.matched <= known.matched or id == from and follower.matched <= position)
  }
}

// A leader applies more only up to an entry of its own term that a majority has.
pub spec fn commits(leader: View, had_applied: Size) -> Bool {
  :leader(followers) = leader.role else return false
  leader.applied == had_applied
    or holds(leader.log, LogEnd { term: leader.term, position: leader.applied })
      and 2 * copies(followers, leader.applied) > leader.cluster_size
}

// How many nodes a leader knows to have its log up to this position, counting itself.
pub spec fn copies(followers: Map<NodeId, Follower>, position: Size) -> Int {
  1 + followers.entry_list().count(entry => entry.value.matched >= position)
}

// A follower takes an append only if it has the entry before it, going by position and term.
pub spec fn fits_onto(append: Append, log: [Entry]) -> Bool {
  append.after.position <= log.size and log_end(log[..append.after.position]) == append.after
}

// A follower applies no more than the leader says is committed, and nothing past the append.
pub spec fn follows(before: View, after: View, append: Append) -> Bool {
  start = append.after.position
  same_ballot(before, after)
    and after.role is :follower(_)
    and takes_entries(before.log, after.log, start, append.entries)
    and after.applied <= max(before.applied, min(append.committed, start + append.entries.size))
}

// If the log has all of these entries, going by their terms, it stays as it is. Otherwise it ends
// with them, and any entry that it keeps in place of one has the same term.
pub spec fn takes_entries(before: [Entry], after: [Entry], start: Size, entries: [Entry]) -> Bool {
  end = start + entries.size
  if end <= before.size and every at in start..end { before[at].term == entries[at - start].term } {
    return identical(after, before)
  }

  after.size == end and every at in 0..end {
    is_kept = at < before.size and identical(after[at], before[at])
    if at < start {
      is_kept
    } else {
      identical(after[at], entries[at - start])
        or is_kept and after[at].term == entries[at - start].term
    }
  }
}

// Whether a node that has taken this step may ask its driver for this effect.
pub spec fn may_do(before: View, after: View, heard: Letter?, effect: Effect) -> Bool {
  match effect {
    :send(to, message) => may_send(before, after, heard, to, message)
    :elected(term) => after.role is :leader(_) and term == after.term
    :reply(_, :redirect(_)) => true
    :reply(_, :done(_)) | :applied(_, _, _) => tells_of(after.log, after.applied, effect)
  }
}

pub spec fn may_send(
  before: View,
  after: View,
  heard: Letter?,
  to: NodeId,
  message: Message,
) -> Bool {
  message.term == after.term and match message.body {
    :vote_request(end) => heard is none and after.term > before.term and end == log_end(after.log)
    :vote => after.voted_for == to
    :append(append) => after.role is :leader(_)
      and is_cut_from(append, after.log)
      and append.committed <= after.applied
    :accepted(position) => heard is some(letter)
      and letter.message.term == after.term
      and letter.message.body is :append(append)
      and fits_onto(append, before.log)
      and position == append.after.position + append.entries.size
    :rejected(_) => true
  }
}

// Whether the effect reports just what one of the log's first `count` entries did, and if it's a
// reply, to the client that sent that entry.
pub spec fn tells_of(log: [Entry], count: Int, effect: Effect) -> Bool {
  count <= log.size and match effect {
    :applied(position, entry, applied) => 1 <= position <= count
      and identical(log[position - 1], entry)
      and replay(log[..position]) is some(replayed)
      and identical(replayed.last, some(applied))
    :reply(client, :done(outcome)) => any position in 1..=count {
      answers(log[..position], client, outcome)
    }
    else => false
  }
}

pub spec fn answers(log: [Entry], client: ClientId, outcome: Outcome) -> Bool {
  log.last() is some(entry)
    and entry.client == client
    and replay(log) is some(replayed)
    and replayed.last is some(applied)
    and gives(applied, outcome)
}

// An entry gives its own outcome, unless it's held, and a verdict for each request that it
// releases.
pub spec fn gives(applied: Applied, outcome: Outcome) -> Bool {
  outcome == applied.outcome and outcome is not :held(_, _)
    or any run in applied.released { outcome == :decided(run.id, :executed(run.answer)) }
}

pub spec fn is_cut_from(append: Append, log: [Entry]) -> Bool {
  start = append.after.position
  fits_onto(append, log)
    and start + append.entries.size <= log.size
    and identical(append.entries[..], log[start..start + append.entries.size])
}

// Whether the log has an entry of that term at that position.
pub spec fn holds(log: [Entry], slot: LogEnd) -> Bool {
  1 <= slot.position <= log.size and log[slot.position - 1].term == slot.term
}

pub spec fn log_end(log: [Entry]) -> LogEnd {
  LogEnd { term: if log.size == 0 { 0 } else { log[log.size - 1].term }, position: log.size }
}

pub spec fn is_as_new(a: LogEnd, b: LogEnd) -> Bool {
  a.term > b.term or a.term == b.term and a.position >= b.position
}

pub spec fn View.applied_to(self, applied: Size) -> View { View { ..self, applied } }

spec fn same_ballot(before: View, after: View) -> Bool {
  after.term == before.term and after.voted_for == before.voted_for
}

pub spec fn knows_no_more(before: Role, after: Role) -> Bool {
  (:leader(was), :leader(now)) = (before, after) else return false
  every id, follower in now {
    was.get(id) is some(known) and follower.matched <= known.matched
  }
}
