// The third layer: once a majority has stored an entry during that entry's own term, every later
// leader has it. A slot is an entry's term and position.
import ../node { Entry, LogEnd }
import ../raft { Letter, View }
import ./elections { Step }
import ./logs { Logs, agree }

pub spec data Copies {
  logs: Logs,
  // By node and term, how much of that term's leader's log the node had while it was in that term.
  reaches: SpecMap<(Int, Int), Size> = SpecMap(),
}

pub spec fn Copies.size(self) -> Int { @logs.elections.size() }

pub spec fn Copies.reach(self, id: Int, term: Int) -> Size { @reaches.get((id, term)) else 0 }

pub spec fn Copies.has_stored(self, id: Int, slot: LogEnd) -> Bool {
  slot.position <= @reach(id, slot.term) and raft.holds(@logs.of(slot.term), slot)
}

pub spec fn Copies.is_chosen(self, slot: LogEnd) -> Bool {
  opaque
  2 * range_list(0, @size()).count(id => @has_stored(id, slot)) > @size()
}

// A node that has left a term can store nothing more for it.
pub spec fn Copies.may_store(self, id: Int, slot: LogEnd) -> Bool {
  @has_stored(id, slot) or @logs.elections.terms.get(id) is some(term) and term <= slot.term
}

// Whether the slot has been chosen or still could be. Once this is false, it stays so.
pub spec fn Copies.is_viable(self, slot: LogEnd) -> Bool {
  opaque
  2 * range_list(0, @size()).count(id => @may_store(id, slot)) > @size()
}

pub spec fn Copies.is_sound(self) -> Bool {
  @logs.is_sound()
    and (every id: Int, term: Int { @reach(id, term) <= @logs.of(term).size })
    and @votes_protect_slots()
    and @leaders_hold_slots()
}

// A node that has stored a viable slot votes only for a log that's at least as new.
pub spec fn Copies.votes_protect_slots(self) -> Bool {
  opaque
  every voter: Int, term: Int, slot: LogEnd {
    if @logs.elections.votes.get((voter, term)) is some(vote)
        and slot.term < term
        and @has_stored(voter, slot)
        and @is_viable(slot) {
      raft.is_as_new(vote.end, slot)
    }
  }
}

// A leader has every viable slot of the terms before its own.
pub spec fn Copies.leaders_hold_slots(self) -> Bool {
  opaque
  every term: Int, slot: LogEnd {
    if @logs.by_term.has(term) and slot.term < term and @is_viable(slot) {
      raft.holds(@logs.of(term), slot)
    }
  }
}

// A node never loses a viable slot that it has stored.
pub spec fn Copies.keeps_slots(self, id: Int, log: [Entry]) -> Bool {
  opaque
  every slot: LogEnd {
    if @has_stored(id, slot) and @is_viable(slot) { raft.holds(log, slot) }
  }
}

pub spec fn Copies.fits(self, node: View) -> Bool {
  @logs.fits(node)
    and @keeps_slots(node.id, node.log)
    and if node.role is :leader(followers) {
      node.log.size <= @reach(node.id, node.term)
        and every id, follower in followers { follower.matched <= @reach(id, node.term) }
    }
}

pub spec fn Copies.backs(self, letter: Letter) -> Bool {
  @logs.backs(letter)
    and if letter.message.body is :accepted(position) {
      position <= @reach(letter.from, letter.message.term)
    }
}

pub spec fn Copies.allows(self, step: Step) -> Bool {
  @logs.allows(step)
    and @is_sound()
    and @fits(step.before)
    and if step.heard is some(letter) { @backs(letter) }
}

pub spec fn Copies.after(self, step: Step) -> Copies {
  node = step.after
  reach = max(@reach(node.id, node.term), stored_in(step))
  Copies { logs: @logs.after(step), reaches: @reaches.with_entry((node.id, node.term), reach) }
}

// How much of its leader's log the node is shown to have by this step.
pub spec fn stored_in(step: Step) -> Size {
  if step.after.role is :leader(_) { return step.after.log.size }
  append = logs.accepted(step) else return 0
  min(logs.end_of(append), step.after.log.size)
}

pub spec fn Copies.leads_to(self, later: Copies) -> Bool {
  @logs.leads_to(later.logs) and every id: Int, term: Int {
    @reach(id, term) <= later.reach(id, term)
      and if @logs.elections.terms.get(id) is some(now) and term < now {
        later.reach(id, term) == @reach(id, term)
      }
  }
}

pub proof fn step_keeps(past: Copies, step: Step) {
  require past.allows(step)

  spec next = past.after(step)
  claim past.leads_to(next) and next.is_sound() and next.fits(step.after)
  claim every other: View {
    if past.fits(other) and other.id != step.before.id { next.fits(other) }
  }

  claim every letter: Letter {
    if past.backs(letter) { next.backs(letter) }
  }

  logs.step_keeps(past.logs, step)
  step_moves_on(past, step)
  node_keeps_slots(past, step)
  votes_still_protect(past, step)
  leaders_still_hold(past, step)
  prove every other: View {
    if past.fits(other) and other.id != step.before.id { next.keeps_slots(other.id, other.log) }
  }
}

proof fn step_moves_on(past: Copies, step: Step) {
  require past.allows(step)

  spec next = past.after(step)
  claim past.leads_to(next)
  claim agree(step.after.log, next.logs.of(step.after.term), stored_in(step))
  claim every id: Int, term: Int { next.reach(id, term) <= next.logs.of(term).size }
  claim every slot: LogEnd {
    if next.is_viable(slot) { past.is_viable(slot) }
  }

  logs.step_keeps(past.logs, step)
  if logs.accepted(step) is some(append) { logs.follower_copies_leader(past.logs, step, append) }
  prove past.leads_to(next)
  prove every slot: LogEnd {
    if next.is_viable(slot) { past.is_viable(slot) }
  }
}

proof fn node_keeps_slots(past: Copies, step: Step) {
  require past.allows(step)

  spec next = past.after(step)
  claim next.keeps_slots(step.after.id, step.after.log)

  step_moves_on(past, step)
  prove every slot: LogEnd {
    if next.has_stored(step.after.id, slot) and next.is_viable(slot) {
      raft.holds(step.after.log, slot)
    }
  } by {
    if past.has_stored(step.after.id, slot) { slot_survives(past, step, slot) }
  }
}

proof fn slot_survives(past: Copies, step: Step, slot: LogEnd) {
  require past.allows(step), past.has_stored(step.before.id, slot), past.is_viable(slot)
  claim raft.holds(step.after.log, slot)

  prove raft.holds(step.before.log, slot)

  if logs.accepted(step) is some(append) {
    leaders = past.logs.of(step.after.term)

    // An append can't remove a viable slot, since the leader that sent it has that slot too.
    prove slot.term <= step.after.term and raft.holds(leaders, slot)
    logs.logs_match(
      past.logs, step.before.log, step.before.term, leaders, step.after.term, slot.position,
    )
  }
}

proof fn votes_still_protect(past: Copies, step: Step) {
  require past.allows(step)

  spec next = past.after(step)
  claim next.votes_protect_slots()

  step_moves_on(past, step)
  node_keeps_slots(past, step)
  logs.step_keeps(past.logs, step)
  prove every voter: Int, term: Int, slot: LogEnd {
    if next.logs.elections.votes.get((voter, term)) is some(vote)
        and slot.term < term
        and next.has_stored(voter, slot)
        and next.is_viable(slot) {
      raft.is_as_new(vote.end, slot)
    }
  } by {
    if past.logs.elections.votes.has((voter, term)) {
      prove past.has_stored(voter, slot)
    } else {
      prove raft.holds(step.after.log, slot)
      terms_rise(next.logs, step.after.log, step.after.term, slot.position, step.after.log.size)
    }
  }
}

proof fn leaders_still_hold(past: Copies, step: Step) {
  require past.allows(step)

  spec next = past.after(step)
  claim next.leaders_hold_slots()

  step_moves_on(past, step)
  prove every term: Int, slot: LogEnd {
    if next.logs.by_term.has(term) and slot.term < term and next.is_viable(slot) {
      raft.holds(next.logs.of(term), slot)
    }
  } by {
    if not past.logs.by_term.has(term) { winner_holds_slot(past, step, slot) }
  }
}

// The winner's majority and the slot's share a node. It has left the slot's term, so it has stored
// the slot, and so the log that it voted for is at least as new.
proof fn winner_holds_slot(past: Copies, step: Step, slot: LogEnd) {
  spec next = past.after(step)

  require past.allows(step), step.wins(), slot.term < step.after.term, next.is_viable(slot)

  claim raft.holds(step.after.log, slot)

  step_moves_on(past, step)
  votes_still_protect(past, step)
  elections.step_keeps(past.logs.elections, step)
  voter_guards_slot(next, step.after.id, step.after.term, slot)
  prove identical(step.after.log, step.before.log)
  newer_log_holds_slot(past, step.before.log, step.before.term, slot)
}

proof fn voter_guards_slot(past: Copies, winner: Size, term: Int, slot: LogEnd) {
  spec ballots = past.logs.elections

  require ballots.is_sound(), past.votes_protect_slots(), ballots.has_won(winner, term)
  require slot.term < term, past.is_viable(slot), Int.min_value() <= term <= Int.max_value()

  claim raft.holds(past.logs.of(slot.term), slot)
  claim ballots.votes.get((winner, term)) is some(bid) and raft.is_as_new(bid.end, slot)

  counts_overlap(
    range_list(0, past.size()),
    id => ballots.has_voted(id, term, winner),
    id => past.may_store(id, slot),
  )
}

proof fn newer_log_holds_slot(past: Copies, log: [Entry], term: Int, slot: LogEnd) {
  require past.is_sound(), past.logs.wrote(log, term), past.is_viable(slot)
  require raft.holds(past.logs.of(slot.term), slot), raft.is_as_new(raft.log_end(log), slot)
  claim raft.holds(log, slot)

  last_term = raft.log_end(log).term
  leaders = past.logs.of(last_term)

  // Terms never fall, so a slot past this log's end would be newer than the log.
  if slot.position > log.size {
    terms_rise(past.logs, leaders, last_term, log.size, slot.position)
  }
}

// A log's terms never fall.
proof fn terms_rise(past: Logs, log: [Entry], term: Int, earlier: Int, later: Int) {
  require past.is_sound(), past.wrote(log, term), 1 <= earlier <= later <= log.size
  claim log[earlier - 1].term <= log[later - 1].term
}

pub proof fn sends_are_backed(past: Copies, step: Step, letter: Letter) {
  require past.allows(step), letter.from == step.before.id
  require raft.may_send(step.before, step.after, step.heard, letter.to, letter.message)
  claim past.after(step).backs(letter)

  logs.sends_are_backed(past.logs, step, letter)
}

// A leader's own count of the copies is never too high.
pub proof fn commit_is_chosen(past: Copies, leader: View, had_applied: Size) {
  require past.fits(leader), raft.commits(leader, had_applied), leader.applied != had_applied

  spec slot = LogEnd { term: leader.term, position: leader.applied }
  claim past.is_chosen(slot)

  if leader.role is :leader(followers) {
    caught_up = followers.entry_list().filter(entry => entry.value.matched >= leader.applied)

    copies_add_up(past, caught_up.map(entry => entry.key) + [leader.id], slot)
  }
}

proof fn copies_add_up(past: Copies, ids: [Size], slot: LogEnd) {
  require ids.all_distinct(id => id), 2 * ids.size > past.size()
  require every id in ids { id < past.size() and past.has_stored(id, slot) }
  claim past.is_chosen(slot)

  holders = range_list(0, past.size()).filter(id => past.has_stored(id, slot))
  prove every id in ids {
    range_list(0, past.size())[id] == id and holders.has(Int(id))
  }

  pigeonhole(ids, id => Int(id), holders)
}

pub proof fn choice_lasts(past: Copies, later: Copies, slot: LogEnd) {
  require past.leads_to(later), past.is_chosen(slot)
  claim later.is_chosen(slot)

  prove every id in 0..past.size() {
    if past.has_stored(id, slot) { later.has_stored(id, slot) }
  }
}

pub proof fn leaders_have_chosen(past: Copies, slot: LogEnd, term: Int) {
  require past.is_sound(), past.is_chosen(slot)
  require term == slot.term or term > slot.term and past.logs.by_term.has(term)
  claim past.logs.by_term.has(slot.term)
  claim agree(past.logs.of(term), past.logs.of(slot.term), slot.position)
}

pub proof fn holder_has_chosen(past: Copies, node: View, slot: LogEnd) {
  require past.is_sound(), past.fits(node), past.is_chosen(slot), past.has_stored(node.id, slot)
  claim agree(node.log, past.logs.of(slot.term), slot.position)

  prove past.is_viable(slot) and raft.holds(node.log, slot)

  logs.logs_match(past.logs, node.log, node.term, past.logs.of(slot.term), slot.term, slot.position)
}
