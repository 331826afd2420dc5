// When each session is due to expire, soonest first, so that finding those that are due doesn't
// mean looking at them all.
import sorted
import ./commands { SessionId }

// A time since the epoch. A Moment would be clamped if a timeout were long enough.
pub type Deadline = Duration

pub type Deadlines {
  by_time: sorted.SortedMap<(Deadline, SessionId), ()>,
  by_id: ProofOnly<SpecMap<SessionId, Deadline>> = proof_only(SpecMap()),
}
  claim @by_time.is_valid()
  claim every id: SessionId, deadline: Deadline {
    @by_time.has((deadline, id)) == (@by_id.get(id) == deadline)
  }

pub spec fn Deadlines.get(self, id: SessionId) -> Deadline? { @by_id.get(id) }

pub spec fn Deadlines.is_due(self, id: SessionId, now: Moment) -> Bool {
  @get(id) is some(deadline) and deadline <= now - Moment.epoch()
}

pub fn Deadlines.new() -> Deadlines {
  claim every id: SessionId { result.get(id) is none }

  Deadlines { by_time: sorted.SortedMap.new() }
}

pub fn Deadlines.add(edit self, id: SessionId, deadline: Deadline) {
  proved require @get(id) is none
  claim every other: SessionId {
    @get(other) == if other == id { some(deadline) } else { (old self).get(other) }
  }

  _ = @by_time.put((deadline, id), ())
  @by_id = proof_only(@by_id.with_entry(id, deadline))
}

pub fn Deadlines.remove(edit self, id: SessionId, deadline: Deadline) {
  proved require @get(id) == deadline
  claim every other: SessionId {
    @get(other) == if other == id { none } else { (old self).get(other) }
  }

  _ = @by_time.remove((deadline, id))
  @by_id = proof_only(@by_id.without(id))
}

// The session that's due soonest, if it's due by now.
pub fn Deadlines.first_due(self, now: Moment) -> (Deadline, SessionId)? {
  claim if result is some((deadline, id)) {
    @get(id) == deadline and @is_due(id, now)
  } else {
    every id: SessionId { not @is_due(id, now) }
  }

  soonest = (try @by_time.first()).key
  if soonest.0 <= now - Moment.epoch() { soonest } else { none }
}

// Removes the sessions that are due, and returns them by id, whichever was due first. That's the
// order in which an entry names its expiries.
pub fn Deadlines.take_due(edit self, now: Moment) -> List<SessionId> {
  claim every id: SessionId {
    result.has(id) == (old self).is_due(id, now)
      and @get(id) == if result.has(id) { none } else { (old self).get(id) }
  }

  var due = List<SessionId>()
  while @first_due(now) is some((deadline, id)) {
    invariant every other: SessionId {
      if due.has(other) {
        (old self).is_due(other, now) and @get(other) is none
      } else {
        @get(other) == (old self).get(other)
      }
    }

    @remove(id, deadline)
    due.push(id)
  }

  due.sort()
  due
}
