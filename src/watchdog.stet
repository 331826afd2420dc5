// Tells a cluster that's slow to settle from one that's stuck, once its faults have ended. Only
// work that has an end counts as progress. A longer log doesn't, since retries and elections can
// add to it forever.

// What stands between a cluster and being settled.
pub data Backlog {
  edits: Int,  // Those that have no verdict yet.
  leader: Leader?,
}

pub data Leader {
  term: Int,
  unmatched: Int,  // How far it may yet have to search, to find where its followers' logs match.
  sessions: Int,   // Each expiry is another entry, which every replica has to catch up with.
}

pub type Watchdog {
  patience: Duration,
  backlog: Backlog,
  deadline: Duration,
  // What a leader gets done counts only while it leads. The next one starts its search again, and
  // so might every one after that.
  leader_deadline: Duration = 0s,
}

pub fn Watchdog.new(start: Duration, patience: Duration, backlog: Backlog) -> Watchdog {
  Watchdog { patience, backlog, deadline: start + patience }
}

pub fn Watchdog.is_stuck(self, now: Duration) -> Bool { now >= max(@deadline, @leader_deadline) }

pub fn Watchdog.observe(edit self, now: Duration, backlog: Backlog) {
  if backlog.edits < @backlog.edits { @deadline = max(@deadline, now + @patience) }
  if @backlog.leader is some(before)
      and backlog.leader is some(after)
      and after.term == before.term {
    // While a client has an edit, its retries can open sessions as fast as they expire.
    is_draining = backlog.edits == 0 and after.sessions < before.sessions
    if is_draining or after.unmatched < before.unmatched { @leader_deadline = now + @patience }
  } else {
    @leader_deadline = 0s
  }

  @backlog = backlog
}
