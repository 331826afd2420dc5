// A client keeps several requests in flight, and retries each one until it has a verdict.
import ./commands { Command, RequestId, SessionId, Verdict }
import ./edits { Edit }
import ./node { NodeId, Reply }
import ./receipts { Receipt }

const retry_interval = 300ms

pub type Window = Int where it >= 1

pub type Effect = send(NodeId, Command) | received(RequestId, Verdict)

// What a client knows of its session.
type Link =
  | no_session  // It has yet to open one, or has left its last.
  | opening(Attempt)
  | live
  | expired  // It has heard so, but some of the session's requests may still have no verdict.
  | closing(Attempt)

// The latest try at a command.
data Attempt { node: NodeId, until_retry: Duration = retry_interval }

// Where a client looks for the leader.
data Search {
  cluster_size: Size,
  target: NodeId = 0,  // The node that it takes for the leader.
  guess: NodeId = 0,   // The last one that it tried without being pointed there.
}

data Pending { change: Edit, attempt: Attempt }

pub type Client {
  window: Window,
  session_timeout: Duration,
  is_ordered: Bool,
  search: Search,
  link: Link = :no_session,
  pub readonly session: SessionId = 0,  // The latest one, or 0 before the first.
  unsent: Deque<Edit> = Deque(),
  pending: Map<Int, Pending> = Map(),
  // For each close that isn't done yet, the number of the last edit that was given before it.
  closes: Deque<Int> = Deque(),
  last_number: Int = 0,  // Numbers carry on across sessions, so each names one edit.
  owes_receipt: Bool = false,
  last_verdict_at: Duration = 0s,
  // Every edit that it was given, and the session of each that has a number, in order, and how many
  // edits came before each close that it was given. Only the proofs keep these.
  given: ProofOnly<List<Edit>> = proof_only([]),
  sent_in: ProofOnly<List<SessionId>> = proof_only([]),
  closed_after: ProofOnly<List<Int>> = proof_only([]),
}
  // The nth edit that it's given is request number n.
  claim @sent_in.size == @last_number and @given.size == @last_number + @unsent.size
  claim @unsent.items() == @given[@last_number..]
  claim every number, request in @pending {
    1 <= number <= @last_number
      and request.change == @given[number - 1]
      and @sent_in[number - 1] == @session
  }

  claim if @link is :no_session | :opening(_) | :closing(_) { @pending.is_empty() }
  claim if @is_opening() { not @unsent.is_empty() }

  // An edit that's given after a close goes in a later session than the one before it.
  claim every number in @closed_after {
    if 1 <= number < @last_number { @sent_in[number - 1] < @sent_in[number] }
  }

  // That's because a close keeps its place among the edits, until their session has been left.
  claim every session in @sent_in { session <= @session }
  claim every number in @closed_after {
    number < @last_number
      or @closes.items().has(number)
      or number == @last_number and (@link is not :live or @sent_in.last() != @session)
  }

  claim every at, number in @closes.items() {
    @closed_after.has(number)
      and @last_number <= number <= @given.size
      and every later in at + 1..@closes.size { number < @closes.items()[later] }
  }

  // It only closes the session of the edit that came just before the close.
  claim if @link is :live and @unsent.is_empty() { @sent_in.last() == @session }
  claim if @link is :closing(_) { @closes.first() == @last_number }
  claim if @closes.first() == @last_number {
    @sent_in.last() == @session and @link is :live | :expired | :closing(_)
  }

  // It uses no session but one that it was told of.
  claim @session >= 0 and if @is_in_session() { @session > 0 }
  claim every method except [receive] { @session == old @session }

  // It never goes back to a session that it has left.
  claim every method {
    @session > old @session
      or @session == old @session and if @is_in_session() { (old self).is_in_session() }
  }

  // It numbers nothing while it's opening, so the first number that an open names stays right.
  claim every method {
    if (old self).is_opening() { @last_number == old @last_number }
  }

  // A number never gets another edit or another session.
  claim every method except [enqueue] { @given == old @given }
  claim every method { (old @sent_in).is_prefix_of(@sent_in) }

  claim every method except [close] { @closed_after == old @closed_after }

  // Once a request has had its verdict, it's never pending again.
  claim every method {
    every number, _ in @pending { (old @pending).has(number) or number > old @last_number }
  }

pub fn Client.new(
  cluster_size: Size,
  window: Window,
  session_timeout: Duration,
  is_ordered: Bool = false,
) -> Client {
  require cluster_size > 0
  claim result.session == 0

  Client { window, session_timeout, is_ordered, search: Search { cluster_size } }
}

pub fn Client.enqueue(edit self, now: Duration, take change: Edit) {
  claim @given == old @given + [change]

  // After a long quiet, its session might expire before the edit got there.
  is_quiet = @unfinished() == 0 and @closes.is_empty()
  if is_quiet and (now - @last_verdict_at) * 2 >= @session_timeout { @link = :no_session }

  @given = proof_only(@given + [change])
  @unsent.push_back(change)
}

// Ends its session, once every edit so far has had a verdict. Any sooner, it would lose those edits
// or their replies.
pub fn Client.close(edit self) {
  claim @closed_after == old @closed_after + [@given.size]

  last_edit = @last_number + @unsent.size
  @closed_after = proof_only(@closed_after + [last_edit])
  has_session_to_end = @link is :live or not @unsent.is_empty()
  if has_session_to_end and @closes.last() != last_edit { @closes.push_back(last_edit) }
}

// How many of its edits have no verdict yet.
pub fn Client.unfinished(self) -> Int { @unsent.size + @pending.size }

pub fn Client.is_idle(self) -> Bool {
  @unfinished() == 0 and @closes.is_empty() and not @owes_receipt
}

// Lets some time pass, and sends whatever is due.
pub fn Client.tick(edit self, elapsed: Duration, edit effects: List<Effect>) {
  claim every at in old effects.size..effects.size { @may_send(effects[at]) }

  // It never gives up on a request, and it waits for each one that it numbers.
  claim every number in 1..=@last_number {
    @pending.has(number) == ((old @pending).has(number) or number > old @last_number)
  }

  // The receipt has to come last. None is sent if a request has just carried it, or if a close has
  // taken its place. The other two never send in the same tick, since an open or a close waits
  // until nothing is in flight.
  @send_open_or_close(elapsed, edit effects)
  @send_requests(elapsed, edit effects)
  @send_last_receipt(edit effects)
}

pub fn Client.receive(
  edit self,
  now: Duration,
  from: NodeId,
  reply: Reply,
  edit effects: List<Effect>,
) {
  // It stops waiting for a request just when it passes on a verdict for that request's own id.
  claim if reply is :done(:decided(id, verdict)) and (old self).awaits(id) {
    identical(effects, old effects + [:received(id, verdict)]) and every number: Int {
      @pending.has(number) == ((old @pending).has(number) and number != id.number)
    }
  } else {
    identical(effects, old effects)
      and every number: Int { @pending.has(number) == (old @pending).has(number) }
  }

  claim @last_number == old @last_number
  claim @session == old @session or reply == :done(:opened(@session, old @session))

  match reply {
    :redirect(leader) => {
      @search.target = leader
      if edit @link is :opening(attempt) | :closing(attempt) { attempt.hurry_if_sent_to(from) }
      for _, edit request in @pending { request.attempt.hurry_if_sent_to(from) }
    }
    // A repeated open makes a spare session, which may have expired by the time its reply arrives.
    :done(:opened(session, previous)) => {
      if @link is :opening(_) and previous == @session and session > @session {
        @session = session
        @link = :live
      }
    }
    :done(:decided(id, verdict)) => if id.session == @session and @pending.has(id.number) {
      @pending.swap_remove(id.number)
      @owes_receipt = true
      @last_verdict_at = now
      if verdict is :refused(:expired) { @link = :expired }
      effects.push(:received(id, verdict))
    }
    :done(:closed(session) | :already_gone(session)) => {
      if @link is :closing(_) and session == @session { @leave_session() }
    }
    :done(:ticked | :held(_, _) | :reported) => {}
  }
}

fn Client.send_open_or_close(edit self, elapsed: Duration, edit effects: List<Effect>) {
  // This comes first, so that the next session's open goes out at once. It waits for the verdicts,
  // because a request is never moved to a new session, where it would look new.
  if @link is :expired and @pending.is_empty() { @leave_session() }

  is_due = match edit @link {
    :opening(attempt) | :closing(attempt) => attempt.renew_if_due(elapsed, edit @search)
    :no_session => @begin_opening()
    :live => @begin_closing()
    :expired => false
  }

  if not is_due { return }
  command = if @link is :closing(_) { :close(@session) } else { @open_command() }
  effects.push(:send(@search.target, command))
}

// Returns false if it has no edit that needs a session.
fn Client.begin_opening(edit self) -> Bool {
  proved require @link is :no_session

  if @unsent.is_empty() { return false }
  @link = :opening(Attempt { node: @search.target })
  true
}

// Returns false unless a close is next, and every edit before it has a verdict.
fn Client.begin_closing(edit self) -> Bool {
  proved require @link is :live

  if not (@pending.is_empty() and @is_close_next()) { return false }
  @link = :closing(Attempt { node: @search.target })
  true
}

// Whether it has sent all the edits that were given before a close.
fn Client.is_close_next(self) -> Bool { @closes.first() == @last_number }

// The session is gone, whether it was closed or expired, so a close of it has nothing left to do.
fn Client.leave_session(edit self) {
  proved require @pending.is_empty() and @link is :expired | :closing(_)

  if @is_close_next() { _ = @closes.pop_front() }
  @link = :no_session
}

fn Client.open_command(self) -> Command {
  :open(@session_timeout, @session, if @is_ordered { @last_number + 1 } else { none })
}

// Retries go first, so that new requests are sent to the node that the retries have moved on to.
fn Client.send_requests(edit self, elapsed: Duration, edit effects: List<Effect>) {
  var due = List<Int>()
  @renew_overdue(elapsed, edit due)
  @fill_window(edit due)
  if not due.is_empty() { @send_copies(due.sorted(), edit effects) }
}

// Adds the number of each request that it's time to retry.
fn Client.renew_overdue(edit self, elapsed: Duration, edit due: List<Int>) {
  for number, edit request in @pending {
    if request.attempt.renew_if_due(elapsed, edit @search) { due.push(number) }
  }
}

// Makes requests of as many edits as there's room for, up to the next close, and adds their
// numbers.
fn Client.fill_window(edit self, edit due: List<Int>) {
  while @link is :live and @pending.size < @window and not @is_close_next() {
    change = @unsent.pop_front() else break
    @last_number += 1
    @sent_in = proof_only(@sent_in + [@session])
    @pending[@last_number] = Pending { change, attempt: Attempt { node: @search.target } }
    due.push(@last_number)
  }
}

fn Client.send_copies(self, numbers: [Int], edit effects: List<Effect>) {
  claim (old effects).is_prefix_of(effects)
  claim every at in old effects.size..effects.size { @may_send(effects[at]) }

  receipt = Frozen.of(@receipt())
  for number in numbers {
    request = @pending[number]
    id = RequestId { session: @session, number }
    effects.push(:send(request.attempt.node, :request(id, request.change, receipt)))
  }
}

// This is sent only once. If it's lost, the next request or the session's expiry frees the replies.
fn Client.send_last_receipt(edit self, edit effects: List<Effect>) {
  if not (@owes_receipt and @pending.is_empty()) { return }
  @owes_receipt = false
  if @link is :live {
    effects.push(:send(@search.target, :report(@session, Frozen.of(@receipt()))))
  }
}

fn Client.receipt(self) -> Receipt {
  // It never reports a request that it's still waiting for, or one that it has yet to send.
  claim @is_exact_receipt(result)

  Receipt { through: @last_number, missing: Set.of(@pending.keys()) }
}

// Returns true if it's time for another try. If the target was the one that didn't answer, the
// client moves on to another node.
fn Attempt.renew_if_due(edit self, elapsed: Duration, edit search: Search) -> Bool {
  @until_retry -= elapsed
  if @until_retry > 0s { return false }
  if search.target == @node { search.move_on() }
  self = Attempt { node: search.target }
  true
}

// Each node gets its turn, apart from the one that just failed to answer. The turn doesn't follow
// redirects, or the followers of a deposed leader could keep the client from ever getting further.
fn Search.move_on(edit self) {
  @guess = (@guess + 1) % @cluster_size
  if @guess == @target { @guess = (@guess + 1) % @cluster_size }
  @target = @guess
}

fn Attempt.hurry_if_sent_to(edit self, node: NodeId) {
  if @node == node { @until_retry = 0s }
}

pub spec fn Client.is_opening(self) -> Bool { @link is :opening(_) }

spec fn Client.is_in_session(self) -> Bool { @link is :live | :expired }

spec fn Client.awaits(self, id: RequestId) -> Bool {
  @pending.has(id.number) and @sent_in.get(id.number - 1) == id.session
}

// A request goes out only while it has no verdict, and with its number's own edit and session. A
// receipt covers just the requests that have had a verdict. A close goes out only once every edit
// before it has had one.
spec fn Client.may_send(self, effect: Effect) -> Bool {
  match effect {
    :send(_, :open(timeout, previous, ordered_from)) => timeout == @session_timeout
      and previous == @session
      and @is_opening()
      and if ordered_from is some(first) {
        @is_ordered and first == @last_number + 1
      } else {
        not @is_ordered
      }
    :send(_, :request(id, change, receipt)) => id.session == @session
      and @is_in_session()
      and @awaits(id)
      and @given.get(id.number - 1) == change
      and @is_exact_receipt(receipt)
    :send(_, :report(session, receipt)) =>
      session == @session and @is_in_session() and @is_exact_receipt(receipt)
    :send(_, :close(session)) => session == @session
      and @sent_in.last() == session
      and @closed_after.has(@last_number)
      and @pending.is_empty()
      and not @is_in_session()
    :send(_, :tick) | :received(_, _) => false
  }
}

// Whether the receipt covers the requests that have had a verdict, and no others.
spec fn Client.is_exact_receipt(self, receipt: Receipt) -> Bool {
  every number: Int {
    receipt.covers(number) == (number <= @last_number and not @pending.has(number))
  }
}
