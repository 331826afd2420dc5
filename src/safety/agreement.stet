// The last layer: there's one agreed log, which only grows, and each node has applied a prefix of
// it.
import ../node { Entry, LogEnd }
import ../raft { Letter, View }
import ./copies { Copies }
import ./elections { Elections, Step }
import ./logs { Logs, agree }

pub spec data Agreement {
  copies: Copies,
  log: List<Entry> = [],  // The most that any leader has applied.
  term: Int = 0,          // That leader's term.
}

pub spec fn Agreement.new(size: Size) -> Agreement {
  claim result.is_sound()
  claim every id: Size {
    if id < size { result.fits(View { id, cluster_size: size }) }
  }

  elections = Elections { terms: range_list(0, size).map(_ => 0) }
  Agreement { copies: Copies { logs: Logs { elections } } }
}

// Whether the first `count` agreed entries lead up to a slot that was chosen by this term.
pub spec fn Agreement.covers(self, count: Int, term: Int) -> Bool {
  opaque
  count == 0 or any slot: LogEnd { slot.term <= term and @is_sealed_by(count, slot) }
}

pub spec fn Agreement.is_sealed_by(self, count: Int, slot: LogEnd) -> Bool {
  count <= slot.position
    and @copies.is_chosen(slot)
    and agree(@copies.logs.of(slot.term), @log, count)
}

pub spec fn Agreement.is_sound(self) -> Bool {
  @copies.is_sound()
    and @covers(@log.size, @term)
    and (@log.size == 0 or @copies.logs.by_term.has(@term))
}

pub spec fn Agreement.fits(self, node: View) -> Bool {
  @copies.fits(node) and agree(node.log, @log, node.applied) and @covers(node.applied, node.term)
}

pub spec fn Agreement.backs(self, letter: Letter) -> Bool {
  @copies.backs(letter)
    and if letter.message.body is :append(append) { @covers(append.committed, letter.message.term) }
}

pub spec fn Agreement.allows(self, step: Step) -> Bool {
  @copies.allows(step)
    and @is_sound()
    and @fits(step.before)
    and if step.heard is some(letter) { @backs(letter) }
}

pub spec fn Agreement.after(self, step: Step) -> Agreement {
  node = step.after
  if node.role is :leader(_) and @log.size < node.applied <= node.log.size {
    Agreement { copies: @copies.after(step), log: node.log[..node.applied], term: node.term }
  } else {
    Agreement { ..self, copies: @copies.after(step) }
  }
}

pub spec fn Agreement.leads_to(self, later: Agreement) -> Bool {
  @copies.leads_to(later.copies) and @log.is_prefix_of(later.log)
}

pub proof fn step_keeps(past: Agreement, step: Step) {
  require past.allows(step)

  spec next = past.after(step)
  claim past.leads_to(next) and next.is_sound() and next.fits(step.after)
  claim every other: View {
    if past.fits(other) and other.id != step.before.id { next.fits(other) }
  }

  claim every letter: Letter {
    if past.backs(letter) { next.backs(letter) }
  }

  copies.step_keeps(past.copies, step)
  if commits(step) {
    leader_extends_agreement(past, step)
  } else {
    node_stays_within_agreement(past, step)
  }

  prove past.leads_to(next)
  prove every count: Int, term: Int {
    if past.covers(count, term) { next.covers(count, term) }
  } by {
    cover_lasts(past, next, count, term)
  }
}

// Whether a leader applies more in this step.
spec fn commits(step: Step) -> Bool {
  step.after.role is :leader(_) and step.after.applied > step.before.applied
}

proof fn leader_extends_agreement(past: Agreement, step: Step) {
  require past.allows(step), commits(step)

  spec (next, node) = (past.after(step), step.after)
  claim past.log.is_prefix_of(next.log)
  claim agree(node.log, next.log, node.applied) and next.covers(node.applied, node.term)

  copies.step_keeps(past.copies, step)
  slot = LogEnd { term: node.term, position: node.applied }
  copies.commit_is_chosen(next.copies, node, step.before.applied)
  between = Agreement { ..past, copies: next.copies }
  cover_lasts(past, between, past.log.size, past.term)
  chosen_slot_agrees(between, slot)

  // The slot that the leader has just committed is the one that `covers` asks for.
  prove next.is_sealed_by(node.applied, slot)
}

// Whichever of the two was chosen in the later term, its leader had the other.
proof fn chosen_slot_agrees(past: Agreement, slot: LogEnd) {
  require past.is_sound(), past.copies.is_chosen(slot)
  claim agree(past.copies.logs.of(slot.term), past.log, min(slot.position, past.log.size))

  copies.leaders_have_chosen(past.copies, slot, slot.term)
  if past.term <= slot.term {
    leaders_have_agreed(past, past.log.size, past.term, slot.term)
  } else if past.log.size > 0 {
    copies.leaders_have_chosen(past.copies, slot, past.term)
  }
}

proof fn node_stays_within_agreement(past: Agreement, step: Step) {
  require past.allows(step), not commits(step)

  spec node = step.after
  claim agree(node.log, past.log, node.applied) and past.covers(node.applied, node.term)

  if logs.accepted(step) is some(append) {
    logs.follower_copies_leader(past.copies.logs, step, append)
    leaders_have_agreed(past, step.before.applied, step.before.term, node.term)
    leaders_have_agreed(past, append.committed, node.term, node.term)
  }

  if node.applied <= step.before.applied {
    covers_less(past, step.before.applied, step.before.term, node.applied, node.term)
  }
}

// A leader has all that was agreed by its term.
pub proof fn leaders_have_agreed(past: Agreement, count: Int, by_term: Int, term: Int) {
  require past.copies.is_sound(),
    past.covers(count, by_term),
    by_term <= term,
    past.copies.logs.by_term.has(term)
  claim agree(past.copies.logs.of(term), past.log, count)

  prove every slot: LogEnd {
    if slot.term <= term and past.is_sealed_by(count, slot) {
      agree(past.copies.logs.of(term), past.log, count)
    }
  } by {
    copies.leaders_have_chosen(past.copies, slot, term)
  }
}

proof fn covers_less(past: Agreement, count: Int, term: Int, fewer: Int, later_term: Int) {
  require past.covers(count, term), 0 <= fewer <= count, term <= later_term
  claim past.covers(fewer, later_term)
}

proof fn cover_lasts(past: Agreement, later: Agreement, count: Int, term: Int) {
  require past.leads_to(later), past.covers(count, term)
  claim later.covers(count, term)

  prove every slot: LogEnd {
    if past.is_sealed_by(count, slot) { later.is_sealed_by(count, slot) }
  } by {
    copies.choice_lasts(past.copies, later.copies, slot)
  }
}

pub proof fn sends_are_backed(past: Agreement, step: Step, letter: Letter) {
  require past.allows(step), letter.from == step.before.id
  require raft.may_send(step.before, step.after, step.heard, letter.to, letter.message)
  claim past.after(step).backs(letter)

  step_keeps(past, step)
  copies.sends_are_backed(past.copies, step, letter)
  if letter.message.body is :append(append) {
    covers_less(
      past.after(step),
      step.after.applied,
      step.after.term,
      append.committed,
      step.after.term,
    )
  }
}
