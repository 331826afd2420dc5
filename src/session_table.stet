// The live sessions, with an index of their deadlines. A session is only added, changed or removed
// here, so no other code has to know of the index.
import ./commands { RequestId, SessionId }
import ./deadlines { Deadlines }
import ./session { Session }

pub type SessionTable {
  pub readonly live: Map<SessionId, Session> = Map(),
  deadlines: Deadlines = Deadlines(),
}
  claim are_deadlines_of(@deadlines, @live)

pub fn SessionTable.new() -> SessionTable { SessionTable {} }

pub fn SessionTable.add(edit self, id: SessionId, take session: Session) {
  proved require not @live.has(id)

  @deadlines.add(id, session.deadline())
  @live[id] = session
}

// Does nothing if the session isn't live. `change` may move its deadline.
pub fn SessionTable.update(edit self, id: SessionId, change: fn(edit Session)) {
  edit session = @live.get(id) else return
  @deadlines.remove(id, session.deadline())
  change(edit session)
  @deadlines.add(id, session.deadline())
}

pub fn SessionTable.remove(edit self, id: SessionId) -> Session? {
  session = try @live.swap_remove(id)
  @deadlines.remove(id, session.deadline())
  session
}

pub fn SessionTable.has_idle(self, now: Moment) -> Bool { @deadlines.first_due(now) is not none }

// Removes the idle sessions. Returns their ids in rising order, and the requests that they held.
pub fn SessionTable.expire(edit self, now: Moment) -> (List<SessionId>, List<RequestId>) {
  claim every id: SessionId {
    result.0.has(id) == ((old @live).get(id) is some(session) and session.is_idle(now))
  }

  claim every id: SessionId {
    identical(@live.get(id), if result.0.has(id) { none } else { (old @live).get(id) })
  }

  claim every request: RequestId {
    result.1.has(request)
      == (result.0.has(request.session)
        and (old @live).get(request.session) is some(session)
        and session.held_edit(request.number) is not none)
  }

  expired = @deadlines.take_due(now)
  var dropped = List<RequestId>()
  for id in expired { dropped.append(@live[id].held_requests(id)) }

  for at, id in expired {
    invariant every other: SessionId {
      identical(
        @live.get(other),
        if expired[..at].has(other) { none } else { (old @live).get(other) },
      )
    }

    @live.swap_remove(id)
  }

  (expired, dropped)
}

spec fn are_deadlines_of(deadlines: Deadlines, sessions: Map<SessionId, Session>) -> Bool {
  opaque
  every id: SessionId { deadlines.get(id) == sessions.get(id)?.deadline() }
}
