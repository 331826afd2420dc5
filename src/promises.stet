// What a client is promised, stated over a whole log and not one entry at a time. Each function
// plays out a story for any state and any entries, and is proved to return true. The program never
// calls them.
import ./edits { Edit }
import ./machine { Command, Machine, RequestId }
import ./receipts { Receipt }

// Once a request has run, no later copy of it changes the list, and any answer that a copy gets is
// the original, whatever came between them.
pub fn a_retry_is_harmless(
  take machine: Machine,
  first: (Moment, Command),
  between: [(Moment, Command)],
  stamp: Moment,
  change: Edit,
  receipt: Frozen<Receipt>,
) -> Bool {
  claim result

  :decided(id, :executed(original)) = machine.apply(first.0, first.1).outcome else return true
  for (time, command) in between {
    invariant machine.history.get(id) == original

    _ = machine.apply(time, command)
  }

  before = copy machine.items
  is_fair = match machine.apply(stamp, :request(id, change, receipt)).outcome {
    :decided(_, :replayed(answer)) => answer == original
    :decided(_, :refused(_)) => true
    else => false
  }

  is_fair and machine.items == before
}

// Once a session has expired, its requests are refused and change nothing, whatever came between.
pub fn expiry_is_final(
  take machine: Machine,
  first: (Moment, Command),
  between: [(Moment, Command)],
  stamp: Moment,
  id: RequestId,
  change: Edit,
  receipt: Frozen<Receipt>,
) -> Bool {
  claim result

  if not machine.apply(first.0, first.1).expired.has(id.session) { return true }
  for (time, command) in between {
    invariant id.session <= machine.position and not machine.sessions.has(id.session)

    _ = machine.apply(time, command)
  }

  before = copy machine.items
  outcome = machine.apply(stamp, :request(id, change, receipt)).outcome
  outcome == :decided(id, :refused(:expired)) and machine.items == before
}
