// The second layer: every log is made of what leaders wrote. So two logs that have the same term at
// a position are the same up to there, and a node is right to compare entries by their terms alone.
import ../node { Append, Entry, LogEnd }
import ../raft { Letter, View }
import ./elections { Elections, Step }

pub spec data Logs {
  elections: Elections,
  // Each leader's log, as of its last step as leader.
  by_term: SpecMap<Int, List<Entry>> = SpecMap(),
}

// Whether two logs have the same first `count` entries.
pub spec fn agree(a: [Entry], b: [Entry], count: Int) -> Bool {
  0 <= count <= a.size and count <= b.size and identical(a[..count], b[..count])
}

pub spec fn Logs.of(self, term: Int) -> [Entry] { @by_term.get(term) else [] }

// Whether each entry, and all before it, is what the leader of its term had, by the given term.
pub spec fn Logs.wrote(self, log: [Entry], term: Int) -> Bool {
  opaque
  every at, entry in log { entry.term <= term and agree(log, @of(entry.term), at + 1) }
}

pub spec fn Logs.is_sound(self) -> Bool {
  @elections.is_sound() and every term: Int {
    @by_term.has(term) == @elections.leaders.has(term) and @wrote(@of(term), term)
  }
}

pub spec fn Logs.fits(self, node: View) -> Bool {
  @elections.fits(node)
    and @wrote(node.log, node.term)
    and if node.role is :leader(_) { identical(@of(node.term), node.log[..]) }
}

pub spec fn Logs.backs(self, letter: Letter) -> Bool {
  term = letter.message.term
  @elections.backs(letter)
    and if letter.message.body is :append(append) {
      @by_term.has(term) and raft.is_cut_from(append, @of(term))
    }
}

pub spec fn Logs.allows(self, step: Step) -> Bool {
  @elections.allows(step)
    and @is_sound()
    and @fits(step.before)
    and if step.heard is some(letter) { @backs(letter) }
}

pub spec fn Logs.after(self, step: Step) -> Logs {
  node = step.after
  Logs {
    elections: @elections.after(step),
    by_term: if node.role is :leader(_) {
      @by_term.with_entry(node.term, node.log)
    } else {
      @by_term
    },
  }
}

// A leader's log only grows.
pub spec fn Logs.leads_to(self, later: Logs) -> Bool {
  @elections.leads_to(later.elections) and every term: Int {
    @of(term).is_prefix_of(later.of(term)) and if @by_term.has(term) { later.by_term.has(term) }
  }
}

// The append that the node accepts in this step, if it does.
pub spec fn accepted(step: Step) -> Append? {
  letter = try step.heard
  :append(append) = letter.message.body else return none
  if letter.message.term >= step.before.term and raft.fits_onto(append, step.before.log) {
    append
  } else {
    none
  }
}

pub spec fn end_of(append: Append) -> Int { append.after.position + append.entries.size }

pub proof fn step_keeps(past: Logs, step: Step) {
  require past.allows(step)

  spec next = past.after(step)
  claim past.leads_to(next) and next.is_sound() and next.fits(step.after)
  claim every other: View {
    if past.fits(other) and other.id != step.before.id { next.fits(other) }
  }

  claim every letter: Letter {
    if past.backs(letter) { next.backs(letter) }
  }

  elections.step_keeps(past.elections, step)
  prove past.leads_to(next)
  writing_lasts(past, next, step.before.log, step.before.term)
  prove next.wrote(step.after.log, step.after.term) by {
    if accepted(step) is some(append) {
      follower_copies_leader(past, step, append)
      writing_lasts(past, next, past.of(step.after.term), step.after.term)
    }
  }

  prove every term: Int { next.wrote(next.of(term), term) } by {
    writing_lasts(past, next, past.of(term), term)
  }

  prove every other: View {
    if past.fits(other) { next.wrote(other.log, other.term) }
  } by {
    writing_lasts(past, next, other.log, other.term)
  }
}

proof fn writing_lasts(past: Logs, later: Logs, log: [Entry], term: Int) {
  require past.leads_to(later), past.wrote(log, term)
  claim later.wrote(log, term)
}

// A follower that accepts an append has the leader's very entries, to the end of that append. It
// loses entries only if it didn't have those already.
pub proof fn follower_copies_leader(past: Logs, step: Step, append: Append) {
  require past.allows(step), identical(accepted(step), some(append))

  spec leaders = past.of(step.after.term)
  claim agree(step.after.log, leaders, end_of(append))
  claim if agree(step.before.log, leaders, end_of(append)) {
    identical(step.after.log, step.before.log)
  } else {
    step.after.log.size == end_of(append)
  }

  // Wherever the follower kept an entry because its term matched, that was the leader's entry.
  prove every at in 0..min(step.before.log.size, leaders.size) {
    if step.before.log[at].term == leaders[at].term { agree(step.before.log, leaders, at + 1) }
  } by {
    // Two logs that have the same term at a position are the same up to there.
    logs_match(past, step.before.log, step.before.term, leaders, step.after.term, at + 1)
  }
}

pub proof fn logs_match(
  past: Logs,
  a: [Entry],
  a_term: Int,
  b: [Entry],
  b_term: Int,
  position: Int,
) {
  require past.wrote(a, a_term), past.wrote(b, b_term)
  require 1 <= position <= min(a.size, b.size), a[position - 1].term == b[position - 1].term
  claim agree(a, b, position)
}

pub proof fn sends_are_backed(past: Logs, step: Step, letter: Letter) {
  require past.allows(step), letter.from == step.before.id
  require raft.may_send(step.before, step.after, step.heard, letter.to, letter.message)
  claim past.after(step).backs(letter)

  elections.sends_are_backed(past.elections, step, letter)
}
