// What a client is promised, stated over a whole log and not one entry at a time. Each function
// plays out a story for any state and any entries, and is proved to return true. The program never
// calls them.
import ./client { Client, Effect }
import ./commands { Applied, Command, RequestId, SessionId }
import ./edits { Answer, Edit }
import ./machine { Machine }
import ./node { NodeId, Reply }
import ./receipts { Receipt }

// Once a request has run, at once or after being held, no later copy of it changes the list, and
// any answer that a copy gets is the original, whatever came between them.
pub fn a_retry_is_harmless(
  take machine: Machine,
  first: (Moment, Command),
  between: [(Moment, Command)],
  stamp: Moment,
  id: RequestId,
  change: Edit,
  receipt: Frozen<Receipt>,
) -> Bool {
  claim result

  original = answer_to(id, machine.apply(first.0, first.1)) else return true
  for (time, command) in between {
    invariant machine.history.get(id) == original

    _ = machine.apply(time, command)
  }

  before = copy machine.items
  is_fair = match machine.apply(stamp, :request(id, change, receipt)).outcome {
    :decided(_, :replayed(answer)) => answer == original
    :decided(_, :refused(_)) => true
    else => false
  }

  is_fair and machine.items == before
}

fn answer_to(id: RequestId, applied: Applied) -> Answer? {
  if applied.outcome is :decided(decided, :executed(answer)) and decided == id { return answer }
  applied.released.first_where(run => run.id == id)?.answer
}

// Once a session has expired or closed, it never comes back, and none of its requests runs, held or
// not. Their copies are refused and change nothing, whatever came between.
pub fn an_ending_is_final(
  take machine: Machine,
  first: (Moment, Command),
  between: [(Moment, Command)],
  stamp: Moment,
  id: RequestId,
  change: Edit,
  receipt: Frozen<Receipt>,
) -> Bool {
  claim result

  ending = machine.apply(first.0, first.1)
  if not ending.expired.has(id.session) and ending.outcome != :closed(id.session) { return true }
  if answer_to(id, ending) is not none { return false }
  for (time, command) in between {
    invariant id.session <= machine.position and not machine.sessions.live.has(id.session)

    if answer_to(id, machine.apply(time, command)) is not none { return false }
  }

  before = copy machine.items
  outcome = machine.apply(stamp, :request(id, change, receipt)).outcome
  outcome == :decided(id, :refused(:expired))
    and machine.items == before
    and not machine.sessions.live.has(id.session)
}

// To the list and to every other session, a close is just the passing of time.
pub fn a_close_touches_nothing_else(
  take machine: Machine,
  stamp: Moment,
  closed: SessionId,
  other: SessionId,
) -> Bool {
  claim result

  var idle = copy machine
  _ = idle.apply(stamp, :tick)
  _ = machine.apply(stamp, :close(closed))
  machine.items == idle.items
    and machine.sessions.live.get(other)
      == if other == closed { none } else { idle.sessions.live.get(other) }
}

// The requests of an ordered session run by number from its first, with none skipped or repeated,
// whatever reaches the log and in whatever order.
pub fn an_ordered_session_keeps_its_order(
  take machine: Machine,
  stamp: Moment,
  timeout: Duration,
  previous: SessionId,
  first: Int,
  later: [(Moment, Command)],
) -> Bool {
  claim result

  _ = machine.apply(stamp, :open(timeout, previous, first))
  session = machine.position
  var due = first
  for (time, command) in later {
    invariant session <= machine.position
    invariant if machine.sessions.live.has(session) { machine.order_of(session)?.next == due }

    applied = machine.apply(time, command)
    if applied.outcome is :decided(id, :executed(_)) and id.session == session {
      if id.number != due { return false }
      due += 1
    }

    spec start = due
    for at, run in applied.released {
      invariant due
        == if applied.outcome is :decided(id, _) and id.session == session {
          start + at
        } else {
          start
        }

      if run.id.session != session { continue }
      if run.id.number != due { return false }
      due += 1
    }
  }

  true
}

// All that can happen to a client.
pub type Input = enqueue(Duration, Edit) | close | tick(Duration) | receive(Duration, NodeId, Reply)

// The reply to an open gives its client a session just if it has taken none since it sent that
// open, and the session is newer than its last, whatever else came between.
pub fn only_a_current_open_gives_a_session(
  take sender: Client,
  elapsed: Duration,
  which: Size,
  between: [Input],
  take machine: Machine,
  stamp: Moment,
  arrival: Duration,
  leader: NodeId,
) -> Bool {
  claim result

  var sent = List<Effect>(), effects = List<Effect>()
  sender.tick(elapsed, edit sent)
  some(:send(_, command)) = sent.get(which) else return true
  if command is not :open(_, _, _) { return true }

  when_sent = sender.session
  for input in between {
    invariant sender.session > when_sent or sender.session == when_sent and sender.is_opening()

    match input {
      :enqueue(now, change) => sender.enqueue(now, change)
      :close => sender.close()
      :tick(time) => sender.tick(time, edit effects)
      :receive(now, from, reply) => sender.receive(now, from, reply, edit effects)
    }
  }

  latest = sender.session
  sender.receive(arrival, leader, :done(machine.apply(stamp, command).outcome), edit effects)
  should_take = latest == when_sent and machine.position > latest
  sender.session == if should_take { machine.position } else { latest }
}
