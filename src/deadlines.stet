// When each session is due to expire, soonest first, so that finding those that are due doesn't
// mean looking at them all.
import sorted
import ./machine { SessionId }

// A time since the epoch. A Moment would be clamped if a timeout were long enough.
pub type Deadline = Duration

pub type Deadlines { by_time: sorted.SortedMap<(Deadline, SessionId), ()> }
  claim @by_time.is_valid()

pub spec fn Deadlines.has(self, id: SessionId, deadline: Deadline) -> Bool {
  @by_time.has((deadline, id))
}

pub fn Deadlines.new() -> Deadlines { Deadlines { by_time: sorted.SortedMap.new() } }

pub fn Deadlines.add(edit self, id: SessionId, deadline: Deadline) {
  _ = @by_time.put((deadline, id), ())
}

pub fn Deadlines.remove(edit self, id: SessionId, deadline: Deadline) {
  _ = @by_time.remove((deadline, id))
}

pub fn Deadlines.is_any_due(self, now: Moment) -> Bool {
  @by_time.first() is some(soonest) and soonest.key.0 <= now - Moment.epoch()
}

// Removes the sessions that are due, and returns them, oldest first.
pub fn Deadlines.take_due(edit self, now: Moment) -> List<SessionId> {
  var due = List<SessionId>()
  while @is_any_due(now) and @by_time.pop_first() is some(soonest) { due.push(soonest.key.1) }
  due.sort()
  due
}
