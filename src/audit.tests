// Real nodes never break a rule, so these tests forge the events of ones that do.
import random
import ./commands { Run }
import ./receipts { Receipt }

const id = RequestId { session: 1, number: 1 }
const ran: Verdict = :executed(:added(0))

fn no_receipt() -> Frozen<Receipt> { Frozen.of(Receipt {}) }

fn entry(command: Command, time: Duration = 0s) -> Entry {
  client: ClientId? = if command is :tick { none } else { 0 }
  Entry { term: 1, stamp: Moment.epoch() + time, command, client }
}

fn logged(position: Size, entry: Entry, outcome: Outcome) -> Event {
  :applied(0, position, entry, Applied { expired: [], outcome })
}

fn sent(client: ClientId, request: RequestId, item: Str) -> Event {
  :sent(client, 0, :request(request, :append(item), no_receipt()))
}

fn decided(position: Size, verdict: Verdict, time: Duration = 0s) -> Event {
  logged(position, entry(:request(id, :append("milk"), no_receipt()), time), :decided(id, verdict))
}

fn ticked(
  position: Size,
  time: Duration = 0s,
  node: NodeId = 0,
  take expired: List<SessionId> = [],
  take freed: List<RequestId> = [],
) -> Event {
  :applied(node, position, entry(:tick, time), Applied { expired, freed, outcome: :ticked })
}

// The rule that these events break, after session 1 has been opened with a timeout of 10 s, and the
// request has run at position 2.
fn broken_by(events: [Event], ordered: [ClientId] = []) -> Rule? {
  var audit = Audit(Set.of(ordered))
  start: List<Event> = [
    :sent(0, 0, :open(10s, 0, none)),
    logged(1, entry(:open(10s, 0, none)), :opened(1, 0)),
    :step(:enqueue(0, :append("milk"))),
    sent(0, id, "milk"),
    decided(2, ran),
  ]
  for event in start + events {
    audit.observe(event) catch rule { return rule }
  }

  none
}

test "a fair run passes" {
  events: List<Event> = [
    decided(3, :replayed(:added(0))),
    :received(0, id, :replayed(:added(0))),
    ticked(4, freed: [id]),
    decided(5, :refused(:already_received)),
    ticked(6, 10s, expired: [1]),
    ticked(6, 10s, node: 1, expired: [1]),
    decided(7, :refused(:expired)),
  ]
  expect broken_by(events) is none
}

test "each broken rule is caught" {
  expiry = ticked(3, 10s, expired: [1])
  expect broken_by([:elected(0, 1), :elected(1, 1)]) == :one_leader
  expect broken_by([expiry, ticked(3, 10s, node: 1)]) == :same_log
  expect broken_by([ticked(4)]) == :same_log
  expect broken_by([decided(3, ran)]) == :at_most_once
  expect broken_by([decided(3, :replayed(:added(1)))]) == :same_answer
  expect broken_by([expiry, decided(4, :replayed(:added(0)))]) == :stays_ended
  expect broken_by([decided(3, :refused(each(:expired, :already_received)))]) == :fair_refusal
  expect broken_by([ticked(3, freed: [id])]) == :safe_freeing
  expect broken_by([:received(0, id, :executed(:added(1)))]) == :committed_reply
}

test "an expiry that's early, late, repeated or of no session is caught" {
  expect broken_by([ticked(3, 10s - 1us, expired: [1])]) == :timely_expiry
  expect broken_by([ticked(3, 10s)]) == :timely_expiry
  expect broken_by([ticked(3, 10s, expired: [1]), ticked(4, 10s, expired: [1])]) == :timely_expiry
  expect broken_by([ticked(3, expired: [7])]) == :timely_expiry
}

test "a retry or a receipt puts off an expiry, and counts from the log's latest time" {
  renewal = each(
    decided(4, :replayed(:added(0)), 1s),
    logged(4, entry(:report(1, no_receipt()), 1s), :reported),
  )
  start: List<Event> = [ticked(3, 5s), :sent(0, 0, :report(1, no_receipt())), renewal]
  expect broken_by(start + [ticked(5, 15s - 1us, expired: [1])]) == :timely_expiry
  expect broken_by(start + [ticked(5, 15s - 1us), ticked(6, 15s, expired: [1])]) is none
  expect broken_by(start + [ticked(5, 15s - 1us), ticked(6, 15s)]) == :timely_expiry
}

test "a verdict that reaches another client, or that nobody asked for, is caught" {
  expect broken_by([:received(1, id, ran)]) == :own_reply
  expect broken_by([:received(0, RequestId { ..id, number: 2 }, ran)]) == :own_reply
}

test "a client that uses another's session, or one that was never opened, is caught" {
  expect broken_by([:step(:enqueue(1, :append("milk"))), sent(1, id, "milk")]) == :own_session
  expect broken_by([:sent(1, 0, :report(1, no_receipt()))]) == :own_session
  expect broken_by([sent(0, RequestId { ..id, session: each(0, 2, 3) }, "milk")]) == :own_session
}

test "an edit that moves to a new session or number, or a number that's reused, is caught" {
  reopened = logged(3, entry(:open(10s, 0, none)), :opened(3, 0))
  expect broken_by([reopened, sent(0, RequestId { ..id, session: 3 }, "milk")]) == :one_id
  expect broken_by([sent(0, RequestId { ..id, number: 2 }, "milk")]) == :one_id
  expect broken_by([:step(:enqueue(0, :append("tea"))), sent(0, id, "tea")]) == :one_id
  expect broken_by([reopened, sent(0, id, "milk")]) is none
}

test "a request that no client was given, or that none sent, is caught" {
  opened = logged(3, Entry { ..entry(:open(10s, 0, none)), client: 1 }, :opened(3, 0))
  expect broken_by([
    :sent(1, 0, :open(10s, 0, none)),
    opened,
    sent(1, RequestId { ..id, session: 3 }, "milk"),
  ]) == :one_id

  unsent = RequestId { ..id, number: 2 }
  forged = logged(3, entry(:request(unsent, :append("tea"), no_receipt())), :decided(unsent, ran))
  expect broken_by([forged]) == :true_entry
}

test "an entry that changes a request's edit, id or client is caught" {
  forged = each(
    entry(:request(id, :append("tea"), no_receipt())),
    entry(:request(RequestId { ..id, number: 2 }, :append("milk"), no_receipt())),
    Entry { ..entry(:request(id, :append("milk"), no_receipt())), client: 1 },
    entry(:tick),
  )
  expect broken_by([logged(3, forged, :decided(id, :replayed(:added(0))))]) == :true_entry
}

test "an open or a receipt that isn't what its client sent is caught" {
  report: Command = :report(1, no_receipt())
  false_receipt = Frozen.of(Receipt { through: 7, missing: Set.of([1]) })
  forged = each(
    logged(3, entry(:open(1s, 0, none)), :opened(3, 0)),
    logged(3, entry(:open(10s, 1, none)), :opened(3, 1)),
    logged(3, Entry { ..entry(:open(10s, 0, none)), client: 1 }, :opened(3, 0)),
    logged(3, entry(:report(1, false_receipt)), :reported),
    logged(3, Entry { ..entry(report), client: none }, :reported),
    logged(3, Entry { ..entry(:tick), client: 0 }, :ticked),
    logged(
      3,
      entry(:request(id, :append("milk"), false_receipt)),
      :decided(id, :replayed(:added(0))),
    ),
  )
  expect broken_by([:sent(0, 0, report), forged]) == :true_entry
}

test "a replica that ends without an applied entry is caught" {
  var audit = Audit(Set())
  audit.observe(ticked(1))
  expect audit.check_settled([Node(0, 1, random.new(1))]) fails :same_log
}

fn nth(number: Int, session: SessionId = 1) -> RequestId { RequestId { session, number } }

fn tea(request: RequestId) -> Entry { entry(:request(request, :append("tea"), no_receipt())) }

fn held(position: Size, number: Int, waiting_for: Int) -> Event {
  logged(position, tea(nth(number)), :held(nth(number), waiting_for))
}

fn executed(position: Size, request: RequestId, released: [Int] = [], item: Str = "tea") -> Event {
  applied = Applied {
    expired: [],
    outcome: :decided(request, ran),
    released: released.map(number => Run {
      id: nth(number),
      change: :append(item),
      answer: :added(0),
    }),
  }

  :applied(0, position, tea(request), applied)
}

fn dropped(position: Size, numbers: [Int], take expired: List<SessionId> = [1]) -> Event {
  time = if expired.is_empty() { 0s } else { 10s }
  applied = Applied { expired, dropped: numbers.map(number => nth(number)), outcome: :ticked }
  :applied(0, position, entry(:tick, time), applied)
}

// As `broken_by`, once the client has also sent its requests 2, 3 and 4.
fn broken_in_order(events: [Event], ordered: [ClientId] = [0]) -> Rule? {
  var start = List<Event>()
  for number in 2..=4 {
    start += [:step(:enqueue(0, :append("tea"))), sent(0, nth(number), "tea")]
  }

  broken_by(start + events, ordered)
}

test "fair holds, releases and drops pass" {
  holds = [held(3, 4, 2), held(4, 3, 2), held(5, 4, 2)]
  expect broken_in_order(holds + [executed(6, nth(2), released: [3, 4]), :received(0, nth(4), ran)])
    is none
  expect broken_in_order(holds + [dropped(6, [3, 4])]) is none
  expect broken_in_order([held(3, 4, 2), executed(4, nth(2)), held(5, 4, 3)]) is none
}

test "an ordered client's edit that overtakes another is caught, and nobody else's" {
  expect broken_in_order([executed(3, nth(3))]) == :in_order
  expect broken_in_order([executed(3, nth(3))], ordered: [1]) is none
  expect broken_in_order([held(3, 4, 2), executed(4, nth(2), released: [4])]) == :in_order
  expect broken_in_order([held(3, 3, 2), held(4, 4, 2), executed(5, nth(2), released: [4, 3])])
    == :in_order
}

test "an edit that runs after a later one in another session is caught, but a gap isn't" {
  overtaken: List<Event> = [
    logged(3, entry(:open(10s, 0, none)), :opened(3, 0)),
    :step(:enqueue(0, :append("tea"))),
    sent(0, nth(5, session: 3), "tea"),
    executed(4, nth(5, session: 3)),
  ]
  expect broken_in_order(overtaken) is none
  expect broken_in_order(overtaken + [executed(5, nth(2))]) == :in_order
}

test "a hold that isn't early, isn't ordered or waits for the wrong number is caught" {
  expect broken_in_order([held(3, 2, each(1, 2))]) == :fair_holding
  expect broken_in_order([held(3, 3, 2)], ordered: []) == :fair_holding
  expect broken_in_order([held(3, 4, each(1, 3, 5))]) == :fair_holding
}

test "a release that's missed, repeated, of another edit or of nothing held is caught" {
  expect broken_in_order([held(3, 3, 2), executed(4, nth(2))]) == :timely_release
  expect broken_in_order([held(3, 3, 2), held(4, 4, 2), executed(5, nth(2), released: [3])])
    == :timely_release
  expect broken_in_order([held(3, 3, 2), executed(4, nth(2), released: [3, 3])]) == :at_most_once
  expect broken_in_order([held(3, 3, 2), executed(4, nth(2), released: [3], item: "jam")])
    == :true_release
  expect broken_in_order([executed(3, nth(2), released: [each(3, 9)])]) == :true_release
}

test "a drop that's missed, early or of nothing held is caught" {
  expect broken_in_order([held(3, 3, 2), dropped(4, [])]) == :true_drop
  expect broken_in_order([held(3, 3, 2), dropped(4, [3], expired: [])]) == :true_drop
  expect broken_in_order([held(3, 3, 2), dropped(4, [3, 4])]) == :true_drop
}

test "a request that's held or released after its session has expired is caught" {
  late = Applied {
    expired: [],
    outcome: :ticked,
    released: [Run { id: nth(3), change: :append("tea"), answer: :added(0) }],
  }

  after = each(held(5, 3, 2), Event.applied(0, 5, entry(:tick), late))
  expect broken_in_order([held(3, 3, 2), dropped(4, [3]), after]) == :stays_ended
}

fn closed(position: Size, outcome: Outcome = :closed(1), node: NodeId = 0) -> Event {
  :applied(node, position, entry(:close(1)), Applied { expired: [], outcome })
}

// As `broken_by`, once the client has heard its verdict, been given a close and sent that.
fn broken_in_closing(events: [Event]) -> Rule? {
  start: List<Event> = [:received(0, id, ran), :step(:close(0)), :sent(0, 0, :close(1))]
  broken_by(start + events)
}

test "a fair close passes, with its repeat and a late copy" {
  events: List<Event> = [
    closed(3),
    closed(3, node: 1),
    closed(4, :already_gone(1)),
    decided(5, :refused(:expired)),
    ticked(6, 10s),
  ]
  expect broken_in_closing(events) is none
  expect broken_in_closing([ticked(3, 10s, expired: [1]), closed(4, :already_gone(1))]) is none
}

test "a close that's missed, repeated, of another session or by another entry is caught" {
  expect broken_in_closing([closed(3, each(:already_gone(1), :closed(2), :ticked))]) == :true_close
  expect broken_in_closing([closed(3), closed(4)]) == :true_close
  expect broken_in_closing([ticked(3, 10s, expired: [1]), closed(4)]) == :true_close
  expect broken_in_closing([logged(3, entry(:tick), :closed(1))]) == :true_close
  expect broken_in_closing([closed(3), closed(3, :already_gone(1), node: 1)]) == :same_log
  expect broken_by([:sent(1, 0, :close(1))]) == :own_session
  expect broken_by([closed(3)]) == :true_entry
}

test "a close that wasn't given, or that comes before an earlier edit's verdict, is caught" {
  early: List<Event> = [:sent(0, 0, :close(1)), closed(3)]
  heard: List<Event> = [:received(0, id, ran)]
  expect broken_by(heard + early) == :wanted_close
  expect broken_by([Event.step(:close(0))] + early) == :wanted_close
  expect broken_by(heard + [:step(:enqueue(0, :append("tea"))), :step(:close(0))] + early)
    == :wanted_close
}

test "a closed session that's used again, or that comes back, is caught" {
  expect broken_in_closing([:step(:enqueue(0, :append("tea"))), sent(0, nth(2), "tea")])
    == :new_session
  expect broken_in_closing([closed(3), decided(4, each(ran, :replayed(:added(0))))]) == :stays_ended
  expect broken_in_closing([closed(3), ticked(4, 10s, expired: [1])]) == :timely_expiry
}
