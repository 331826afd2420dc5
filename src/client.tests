fn Client.after(edit self, elapsed: Duration) -> List<Effect> {
  var effects = List<Effect>()
  @tick(elapsed, edit effects)
  effects
}

fn Client.hear(edit self, reply: Reply, from: NodeId = 0, now: Duration = 0s) -> List<Effect> {
  var effects = List<Effect>()
  @receive(now, from, reply, edit effects)
  effects
}

fn decided(number: Int, verdict: Verdict = :executed(:added(0))) -> Reply {
  :done(:decided(RequestId { session: 5, number }, verdict))
}

fn request(to: NodeId, number: Int, through: Int, missing: [Int], session: Int = 5) -> Effect {
  receipt = Frozen.of(Receipt { through, missing: Set.of(missing) })
  :send(to, :request(RequestId { session, number }, :remove(Size(number)), receipt))
}

// A client with a window of two, which has sent the first two of its three edits in session 5.
fn busy_client() -> Client {
  var client = Client(3, 2, 10s)
  for number in 1..=3 { client.enqueue(0s, :remove(number)) }
  expect client.after(1ms) == [:send(0, :open(10s, 0, none))]
  _ = client.hear(:done(:opened(5, 0)))
  expect client.after(1ms) == [request(0, 1, 2, [1, 2]), request(0, 2, 2, [1, 2])]
  client
}

test "a reply makes room for the next request, which reports it" {
  var client = busy_client()
  expect client.after(1ms).is_empty()
  expect client.hear(decided(2)).size == 1
  expect client.hear(decided(2)).is_empty()
  expect client.after(1ms) == [request(0, 3, 3, [1, 3])]
}

test "requests that time out go to the next node, under the same numbers" {
  var client = busy_client()
  expect client.after(299ms).is_empty()
  expect client.after(1ms) == [request(1, 1, 2, [1, 2]), request(1, 2, 2, [1, 2])]
}

test "a redirect is followed at once, and its copies are ignored" {
  var client = busy_client()
  _ = client.hear(:redirect(2))
  expect client.after(1ms) == [request(2, 1, 2, [1, 2]), request(2, 2, 2, [1, 2])]
  _ = client.hear(:redirect(2))
  expect client.after(1ms).is_empty()
}

test "the last replies are reported on their own, once" {
  var client = busy_client()
  for number in 1..=3 {
    _ = client.after(1ms)
    _ = client.hear(decided(number))
  }

  expect client.after(1ms) == [:send(0, :report(5, Frozen.of(Receipt { through: 3 })))]
  expect client.is_idle() and client.after(1h).is_empty()
}

test "after an expiry, only the edits that were never sent move to a new session" {
  var client = busy_client()
  _ = client.hear(decided(1, :refused(:expired)))
  expect client.after(300ms) == [request(1, 2, 2, [2])]
  _ = client.hear(decided(2, :refused(:expired)))
  expect client.after(1ms) == [:send(1, :open(10s, 5, none))]
  _ = client.hear(:done(:opened(5, 0)))  // A late copy.
  expect client.after(1ms).is_empty()
  _ = client.hear(:done(:opened(9, 5)))
  expect client.after(1ms) == [request(1, 3, 3, [3], session: 9)]
}

// A client that heard the verdict of its one edit in session 5 at 1 s, and has reported it.
fn quiet_client(timeout: Duration) -> Client {
  var client = Client(3, 2, timeout)
  client.enqueue(0s, :remove(1))
  _ = client.after(1ms)
  _ = client.hear(:done(:opened(5, 0)))
  _ = client.after(1ms)
  _ = client.hear(decided(1), now: 1s)
  expect client.after(1ms).size == 1 and client.is_idle()
  client
}

test "half of a timeout isn't rounded down" {
  var client = quiet_client(2001us)
  client.enqueue(1001ms, :remove(2))
  expect client.after(1ms) == [request(0, 2, 2, [2])]
}

test "no reply that a quiet client gets makes its quiet any shorter" {
  var client = quiet_client(10s)
  _ = client.hear(each(decided(1), :done(:reported), :redirect(0)), now: 5s)
  client.enqueue(6s, :remove(2))
  expect client.after(1ms) == [:send(0, :open(10s, 5, none))]
}

test "an edit that's given just after a slow open doesn't make the client open again" {
  var client = quiet_client(10s)
  client.enqueue(6s, :remove(2))
  _ = client.after(1ms)
  _ = client.hear(:done(:opened(9, 5)), now: 1h)
  client.enqueue(1h, :remove(3))
  expect client.after(1ms)
    == [request(0, 2, 3, [2, 3], session: 9), request(0, 3, 3, [2, 3], session: 9)]
}

test "of the replies to opens, only the first that answers a current one is taken" {
  var client = quiet_client(10s)
  client.enqueue(6s, :remove(2))
  expect client.after(1ms) == [:send(0, :open(10s, 5, none))]
  _ = client.hear(:done(:opened(each(3, 7, 20), 0)))  // A spare from before it took session 5.
  expect client.after(300ms) == [:send(1, :open(10s, 5, none))]
  _ = client.hear(:done(:opened(9, 5)))
  _ = client.hear(:done(:opened(each(8, 10), 5)))
  expect client.after(1ms) == [request(1, 2, 2, [2], session: 9)]
}

test "each open of an ordered client names its next request" {
  var client = Client(3, 2, 10s, is_ordered: true)
  for number in 1..=3 { client.enqueue(0s, :remove(number)) }
  expect client.after(1ms) == [:send(0, :open(10s, 0, 1))]
  _ = client.hear(:done(:opened(5, 0)))
  expect client.after(1ms) == [request(0, 1, 2, [1, 2]), request(0, 2, 2, [1, 2])]
  for number in 1..=2 { _ = client.hear(decided(number, :refused(:expired))) }
  expect client.after(1ms) == [:send(0, :open(10s, 5, 3))]
  expect client.after(300ms) == [:send(1, :open(10s, 5, 3))]
}

test "a close is sent however long the quiet, and is retried as an open is" {
  var client = quiet_client(10s)
  expect client.after(1h).is_empty()
  client.close()
  expect not client.is_idle() and client.after(1ms) == [:send(0, :close(5))]
  expect client.after(299ms).is_empty()
  expect client.after(1ms) == [:send(1, :close(5))]
  _ = client.hear(:redirect(2), from: 1)
  expect client.after(1ms) == [:send(2, :close(5))] and not client.is_idle()
  _ = client.hear(:done(each(:closed(5), :already_gone(5))))
  expect client.is_idle() and client.after(1h).is_empty()
}

test "a close waits for the verdicts of all earlier edits, and later edits wait for the close" {
  var client = busy_client()
  client.close()
  client.enqueue(0s, :remove(4))
  _ = client.hear(decided(1))
  expect client.after(1ms) == [request(0, 3, 3, [2, 3])]
  _ = client.hear(decided(3))
  expect client.after(1ms).is_empty()
  _ = client.hear(decided(2))
  expect client.after(1ms) == [:send(0, :close(5))]
  _ = client.hear(:done(:closed(5)))
  expect client.after(1ms) == [:send(0, :open(10s, 5, none))]
  _ = client.hear(:done(:opened(9, 5)))
  expect client.after(1ms) == [request(0, 4, 4, [4], session: 9)]
}

test "a client that never had an edit has nothing to close" {
  var client = Client(3, 2, 10s)
  client.close()
  expect client.is_idle() and client.after(1ms).is_empty()
}

test "a second close does nothing, whenever it's given" {
  var client = quiet_client(10s)
  for _ in 0..2 { client.close() }
  expect client.after(1ms) == [:send(0, :close(5))]
  client.close()
  _ = client.hear(:done(:closed(5)))
  client.close()
  expect client.is_idle() and client.after(1h).is_empty()
}

test "a client that hears of an expiry sends no close, even one that was waiting" {
  var client = quiet_client(10s)
  client.enqueue(1s, :remove(2))
  _ = client.after(1ms)
  if each(true, false) { client.close() }
  _ = client.hear(decided(2, :refused(:expired)))
  client.close()
  expect client.after(1ms).is_empty()
  client.close()
  expect client.is_idle() and client.after(1h).is_empty()
}

test "a close ends the session that the edits before it moved to after an expiry" {
  var client = busy_client()
  client.close()
  for number in 1..=2 { _ = client.hear(decided(number, :refused(:expired))) }
  expect client.after(1ms) == [:send(0, :open(10s, 5, none))]
  _ = client.hear(:done(:opened(9, 5)))
  expect client.after(1ms) == [request(0, 3, 3, [3], session: 9)]
  _ = client.hear(:done(:decided(RequestId { session: 9, number: 3 }, :executed(:added(0)))))
  expect client.after(1ms) == [:send(0, :close(9))]

  // Only the answer to this close will do.
  _ = client.hear(:done(each(:closed(5), :already_gone(5), :opened(10, 5), :reported)))
  expect client.after(300ms) == [:send(1, :close(9))]
}

test "an edit after a long quiet doesn't cancel the close before it" {
  var client = quiet_client(10s)
  client.close()
  client.enqueue(6s, :remove(2))
  expect client.after(1ms) == [:send(0, :close(5))]
}
