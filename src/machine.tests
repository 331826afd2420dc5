import ./commands { Verdict }

// A request from a client that has the replies to the numbers in `received`, and no others.
fn request(session: SessionId, number: Int, change: Edit, received: [Int] = []) -> Command {
  :request(RequestId { session, number }, change, receipt_for(received))
}

fn receipt_for(received: [Int]) -> Frozen<Receipt> {
  var receipt = Receipt { through: received.max() else 0 }
  for number in 1..=receipt.through {
    if not received.has(number) { receipt.missing.add(number) }
  }

  Frozen.of(receipt)
}

fn at(time: Duration) -> Moment { Moment.epoch() + time }

fn Machine.verdict(edit self, command: Command, time: Duration = 0s) -> Verdict {
  :decided(_, verdict) =
    @apply(at(time), command).outcome else panic("the command should be a request")
  verdict
}

fn with_one_session() -> Machine {
  var machine = Machine()
  _ = machine.apply(at(0s), :open(10s, 0, none))
  machine
}

test "a retry gets the original answer, though the list has moved on" {
  var machine = with_one_session()
  expect machine.verdict(request(1, 1, :remove(0))) == :executed(:out_of_range(0))
  expect machine.verdict(request(1, 2, :append("milk"))) == :executed(:added(0))
  expect machine.verdict(request(1, 1, :remove(0))) == :replayed(:out_of_range(0))
  expect machine.verdict(request(1, 2, :append("milk"))) == :replayed(:added(0))
  expect machine.items == ["milk"]
}

test "each session has its own request numbers" {
  var machine = with_one_session()
  expect machine.apply(at(0s), :open(10s, 0, none)).outcome == :opened(2, 0)
  expect machine.verdict(request(1, 1, :append("milk"))) == :executed(:added(0))
  expect machine.verdict(request(2, 1, :append("milk"))) == :executed(:added(1))
}

test "a receipt frees just the replies that it covers, and a late copy is then refused" {
  var machine = with_one_session()
  for number in 1..=3 { _ = machine.verdict(request(1, number, :append("milk"))) }
  applied = machine.apply(at(0s), :report(1, receipt_for([1, 3])))
  expect applied.outcome == :reported and applied.freed.map(id => id.number) == [1, 3]
  expect machine.sessions.live[1].replies.keys() == [2]
  expect machine.verdict(request(1, 3, :append("milk"))) == :refused(:already_received)
  expect machine.verdict(request(1, 2, :append("milk"))) == :replayed(:added(1))
  expect machine.items.size == 3
}

test "a reply is named as freed only once, and not when its session expires" {
  var machine = with_one_session()
  for number in 1..=3 { _ = machine.verdict(request(1, number, :append("milk"))) }
  fourth = request(1, 4, :append("milk"), received: [2])
  expect machine.apply(at(0s), fourth).freed == [RequestId { session: 1, number: 2 }]
  expect machine.apply(at(0s), fourth).freed.is_empty()
  expect machine.apply(at(10s), :report(1, receipt_for([1, 2, 3])))
    == Applied { expired: [1], outcome: :reported }
}

test "a request that was overtaken by later ones still runs" {
  var machine = with_one_session()
  _ = machine.verdict(request(1, 2, :append("eggs")))
  _ = machine.verdict(request(1, 3, :append("tea"), received: [2]))
  expect machine.verdict(request(1, 1, :append("milk"))) == :executed(:added(2))
}

test "a request for a session that isn't in the table is refused" {
  var machine = with_one_session()
  expect machine.verdict(request(7, 1, :append("milk"))) == :refused(:expired)
  expect machine.items.is_empty()
}

test "a session expires when it has been idle for exactly its timeout" {
  var machine = with_one_session()
  _ = machine.verdict(request(1, 1, :append("milk")), time: 5s)
  expect not machine.has_idle_session(at(15s - 1us)) and machine.has_idle_session(at(15s))
  expect machine.apply(at(15s - 1us), :tick).expired.is_empty()
  expect machine.apply(at(15s), :tick).expired == [1]
  expect machine.verdict(request(1, 1, :append("milk")), time: 15s) == :refused(:expired)
  expect machine.items == ["milk"]
}

test "a retry that comes too late expires its own session, and is refused" {
  var machine = with_one_session()
  _ = machine.verdict(request(1, 1, :append("milk")))
  applied = machine.apply(at(each(10s, 1_000_000h)), request(1, 1, :append("milk")))
  expect applied.expired == [1] and applied.outcome is :decided(_, :refused(:expired))
  expect machine.items == ["milk"]
}

test "a timestamp from the past doesn't shorten a session's life" {
  var machine = with_one_session()
  _ = machine.apply(at(9s), :tick)
  _ = machine.verdict(request(1, 1, :append("milk")), time: 1s)
  expect machine.apply(at(18s), :tick).expired.is_empty()
  expect machine.apply(at(19s), :tick).expired == [1]
}

test "a late copy of an open doesn't bring an expired session back" {
  var machine = with_one_session()
  _ = machine.verdict(request(1, 1, :append("milk")))
  expect machine.apply(at(10s), :open(10s, 0, none))
    == Applied { expired: [1], outcome: :opened(3, 0) }
  expect machine.verdict(request(1, 1, :append("milk")), time: 10s) == :refused(:expired)
}

// Session 1 is an ordered client's, whose next request is number `first`.
fn with_ordered_session(first: Int = 1) -> Machine {
  var machine = Machine()
  _ = machine.apply(at(0s), :open(10s, 0, first))
  machine
}

fn nth(number: Int) -> RequestId { RequestId { session: 1, number } }

fn Machine.outcome(edit self, command: Command, time: Duration = 0s) -> Outcome {
  @apply(at(time), command).outcome
}

test "early requests are held, and run by number as soon as their turn comes" {
  var machine = with_ordered_session()
  expect machine.outcome(request(1, 5, :append("tea"))) == :held(nth(5), 1)
  expect machine.outcome(request(1, 3, :remove(0))) == :held(nth(3), 1)
  expect machine.outcome(request(1, 2, :append("eggs"))) == :held(nth(2), 1)
  expect machine.items.is_empty()

  applied = machine.apply(at(0s), request(1, 1, :append("milk")))
  expect applied.outcome == :decided(nth(1), :executed(:added(0)))
  expect applied.released == [
    Run { id: nth(2), change: :append("eggs"), answer: :added(1) },
    Run { id: nth(3), change: :remove(0), answer: :removed("milk") },
  ]
  expect machine.items == ["eggs"]
  expect machine.outcome(request(1, 5, :append("tea"))) == :held(nth(5), 4)
}

test "an edit that's out of range has run, whether or not it was held" {
  var machine = with_ordered_session()
  _ = machine.outcome(request(1, 3, :append("milk")))
  _ = machine.outcome(request(1, 2, :remove(9)))
  expect machine.verdict(request(1, 1, :remove(9))) == :executed(:out_of_range(0))
  expect machine.items == ["milk"]
}

test "the first held copy's edit stands" {
  var machine = with_ordered_session()
  for item in ["eggs", "tea"] {
    expect machine.outcome(request(1, 2, :append(item))) == :held(nth(2), 1)
  }

  _ = machine.outcome(request(1, 1, :append("milk")))
  expect machine.items == ["milk", "eggs"]
}

test "a released request's reply is saved, replayed and freed like any other" {
  var machine = with_ordered_session()
  _ = machine.outcome(request(1, 2, :append("eggs")))
  _ = machine.outcome(request(1, 1, :append("milk")))
  expect machine.verdict(request(1, 2, :append("eggs"))) == :replayed(:added(1))
  expect machine.apply(at(0s), :report(1, receipt_for([2]))).freed == [nth(2)]
  expect machine.verdict(request(1, 2, :append("eggs"))) == :refused(:already_received)
  expect machine.items == ["milk", "eggs"]
}

test "a held copy keeps its session alive, and its receipt counts" {
  var machine = with_ordered_session()
  _ = machine.outcome(request(1, 1, :append("milk")))
  expect machine.apply(at(9s), request(1, 3, :append("tea"), received: [1]))
    == Applied { expired: [], freed: [nth(1)], outcome: :held(nth(3), 2) }
  expect machine.outcome(request(1, 3, :append("tea")), time: 18s) == :held(nth(3), 2)
  expect not machine.has_idle_session(at(28s - 1us))
}

test "an ordered session waits for no earlier session and no other client" {
  var machine = with_ordered_session(first: 7)
  _ = machine.apply(at(0s), :open(10s, 0, 1))
  _ = machine.apply(at(0s), :open(10s, 0, none))
  expect machine.outcome(request(1, 8, :append("eggs"))) == :held(nth(8), 7)
  expect machine.verdict(request(2, 1, :append("tea"))) == :executed(:added(0))
  expect machine.verdict(request(3, 7, :append("jam"))) == :executed(:added(1))
  expect machine.verdict(request(1, 7, :append("milk"))) == :executed(:added(2))
  expect machine.verdict(request(1, 6, :append("ham"))) == :refused(:already_received)
  expect machine.items == ["tea", "jam", "milk", "eggs"]
}

test "a false receipt neither strands a held request nor leaves its reply unfreed" {
  var machine = with_ordered_session()
  _ = machine.outcome(request(1, 2, :append("eggs")))
  _ = machine.outcome(request(1, 1, :append("milk"), received: [2]))
  expect machine.items == ["milk", "eggs"] and machine.sessions.live[1].replies.keys() == [1]
}

test "an expiry drops the held requests, even at the entry that they were waiting for" {
  var machine = with_ordered_session()
  for number in [4, 2, 3] { _ = machine.outcome(request(1, number, :append("eggs"))) }
  expect machine.apply(at(10s), request(1, 1, :append("milk"))) == Applied {
    expired: [1],
    dropped: [nth(2), nth(3), nth(4)],
    outcome: :decided(nth(1), :refused(:expired)),
  }

  expect machine.verdict(request(1, 2, :append("eggs")), time: 10s) == :refused(:expired)
  expect machine.items.is_empty()
}

test "an expiry drops nothing that was released, or that another session holds" {
  var machine = with_ordered_session()
  for number in [4, 2, 1] { _ = machine.outcome(request(1, number, :append("eggs"))) }
  _ = machine.apply(at(5s), :open(10s, 0, 1))
  _ = machine.outcome(request(5, 2, :append("tea")), time: 5s)
  expect machine.apply(at(10s), :tick).dropped == [nth(4)]
  expect machine.apply(at(15s), :tick).dropped == [RequestId { session: 5, number: 2 }]
}

test "a close removes its session, whose requests are then refused, whether or not they had run" {
  var machine = with_one_session()
  _ = machine.verdict(request(1, 1, :append("milk")))
  expect machine.apply(at(10s - 1us), :close(1)) == Applied { expired: [], outcome: :closed(1) }
  expect machine.sessions.live.is_empty()
  expect machine.verdict(request(1, each(1, 2), :append("milk"))) == :refused(:expired)
  expect machine.apply(at(1h), :tick).expired.is_empty() and machine.items == ["milk"]
}

test "a close does nothing if its session is gone, even by that entry's own expiry" {
  var machine = with_one_session()
  expect machine.apply(at(10s), :close(1)) == Applied { expired: [1], outcome: :already_gone(1) }
  _ = machine.apply(at(10s), :open(10s, 1, none))
  expect machine.outcome(:close(1)) == :already_gone(1)
  expect machine.outcome(:close(3)) == :closed(3)
  expect machine.outcome(:close(3)) == :already_gone(3)
}

test "a close leaves the other sessions to expire on time, and in order" {
  var machine = with_one_session()
  for _ in 2..=4 { _ = machine.apply(at(0s), :open(10s, 0, none)) }
  expect machine.outcome(:close(1), time: 9s) == :closed(1)
  expect machine.apply(at(10s), :tick).expired == [2, 3, 4]
}

test "a close drops what its session held" {
  var machine = with_ordered_session()
  for number in [3, 2] { _ = machine.outcome(request(1, number, :append("eggs"))) }
  expect machine.apply(at(0s), :close(1))
    == Applied { expired: [], dropped: [nth(2), nth(3)], outcome: :closed(1) }
  expect machine.verdict(request(1, 1, :append("milk"))) == :refused(:expired)
  expect machine.items.is_empty()
}

test "sessions that expire together are named by id, whichever was due first" {
  var machine = Machine()
  for timeout in [9s, 7s, 8s, 1s, 20s] { _ = machine.apply(at(0s), :open(timeout, 0, none)) }
  _ = machine.outcome(:report(4, receipt_for([])), time: 500ms)
  expect machine.apply(at(9s), :tick).expired == [1, 2, 3, 4]
}

test "a closed session leaves nothing for a leader to expire" {
  var machine = with_one_session()
  _ = machine.outcome(:close(1))
  expect not machine.has_idle_session(at(1h))
}
