// Real nodes never break a rule, so these tests forge the events of ones that do.
import random
import ./receipts { Receipt }

const id = RequestId { session: 1, number: 1 }
const entry = Entry { term: 1, stamp: Moment.epoch(), command: :tick, client: none }
const ran: Verdict = :executed(:added(0))

fn decided(position: Size, verdict: Verdict) -> Event {
  :applied(0, position, entry, Applied { expired: [], outcome: :decided(id, verdict) })
}

fn ticked(
  position: Size,
  node: NodeId = 0,
  take expired: List<SessionId> = [],
  take freed: List<RequestId> = [],
) -> Event {
  :applied(node, position, entry, Applied { expired, freed, outcome: :ticked })
}

// The rule that these events break, after the request has run at position 1.
fn broken_by(events: [Event]) -> Rule? {
  var audit = Audit()
  start: List<Event> = [
    :sent(0, 0, :request(id, :append("milk"), Frozen.of(Receipt {}))),
    decided(1, ran),
  ]
  for event in start + events {
    audit.observe(event) catch rule { return rule }
  }

  none
}

test "a fair run passes" {
  events: List<Event> = [
    decided(2, :replayed(:added(0))),
    :received(0, id, :replayed(:added(0))),
    ticked(3, freed: [id]),
    decided(4, :refused(:already_received)),
    ticked(5, expired: [1]),
    ticked(5, node: 1, expired: [1]),
    decided(6, :refused(:expired)),
  ]
  expect broken_by(events) is none
}

test "each broken rule is caught" {
  expect broken_by([:elected(0, 1), :elected(1, 1)]) == :one_leader
  expect broken_by([ticked(2, expired: [1]), ticked(2, node: 1)]) == :same_log
  expect broken_by([decided(2, ran)]) == :at_most_once
  expect broken_by([decided(2, :replayed(:added(1)))]) == :same_answer
  expect broken_by([ticked(2, expired: [1]), decided(3, :replayed(:added(0)))]) == :stays_expired
  expect broken_by([decided(2, :refused(each(:expired, :already_received)))]) == :fair_refusal
  expect broken_by([ticked(2, freed: [id])]) == :safe_freeing
  expect broken_by([:received(0, id, :executed(:added(1)))]) == :committed_reply
}

test "a replica that ends without an applied entry is caught" {
  var audit = Audit()
  audit.observe(ticked(1))
  expect audit.check_settled([Node(0, 1, random.new(1))]) fails :same_log
}
