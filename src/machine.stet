// The replicated state: the list, and the table of sessions that guards it. A Machine sees nothing
// but the log's entries, not even a clock or a setting, so replicas that apply the same log expire
// the same sessions at the same positions.
import ./commands { Applied, Command, Outcome, RequestId, Run, SessionId }
import ./deadlines { Deadline, Deadlines }
import ./edits { Answer, Edit }
import ./receipts { Receipt }

pub data Session {
  timeout: Duration,
  last_heard: Moment,
  received: Receipt = Receipt {},
  replies: Map<Int, Answer> = Map(),
  order: Order? = none,  // Only an ordered client's session has one.
}

// The requests from number `first` up to `next` have run, and `next` is the one whose turn it is.
pub data Order { first: Int, next: Int, held: Map<Int, Edit> = Map() }

pub type Machine {
  pub readonly position: Size = 0,             // How many entries have been applied.
  pub readonly time: Moment = Moment.epoch(),  // The latest timestamp among them.
  pub readonly items: List<Text> = [],
  pub readonly sessions: Map<SessionId, Session> = Map(),
  deadlines: Deadlines = Deadlines(),
  // Every request that has ever run, with its original answer. Only the proofs keep this.
  pub readonly history: ProofOnly<SpecMap<RequestId, Answer>> = proof_only(SpecMap()),
}
  claim every id, _ in @sessions { id <= @position }
  claim are_deadlines_of(@deadlines, @sessions)
  claim every id: RequestId {
    if @history.has(id) { id.session <= @position }
  }

  // A live session keeps the original answer to each request that ran, for exactly as long as the
  // client hasn't reported it.
  claim every id: RequestId {
    if @sessions.get(id.session) is some(session) {
      session.replies.get(id.number)
        == if session.received.covers(id.number) { none } else { @history.get(id) }
    }
  }

  // In an ordered session, the requests that have run are just those before its next, with no gap.
  // Only later ones are held, so each is waiting for one that hasn't run.
  claim every id: RequestId {
    if @sessions.get(id.session) is some(session) and session.order is some(order) {
      order.first <= order.next
        and @history.has(id) == (order.first <= id.number < order.next)
        and (id.number >= order.first or session.received.covers(id.number))
        and (id.number > order.next or not order.held.has(id.number))
    }
  }

pub fn Machine.new() -> Machine { Machine {} }

pub fn Machine.apply(edit self, stamp: Moment, command: Command) -> Applied {
  claim @position == old @position + 1 and @time == max(old @time, stamp)

  // Only a request gets a verdict or is held, and only an open is told of a session.
  claim (result.outcome is :decided(_, _) | :held(_, _)) == (command is :request(_, _, _))
  claim (result.outcome is :opened(_, _)) == (command is :open(_, _, _))
  claim (result.outcome is :closed(_) | :already_gone(_)) == (command is :close(_))

  // A request only runs for the first time, whether or not it was held.
  claim every id: RequestId {
    if result.ran(id) is some(answer) {
      not (old @history).has(id) and @history.get(id) == answer
    } else {
      @history.get(id) == (old @history).get(id)
    }
  }

  // The list changes only when requests run.
  claim if result.outcome is :decided(id, :executed(answer)) {
    command is :request(asked, change, _) and asked == id and any middle: List<Text> {
      edits.is_effect(change, old @items, middle, answer)
        and are_effects(result.released, middle, @items)
    }
  } else {
    @items == old @items and result.released.is_empty()
  }

  // The requests that it releases come straight after its own, by number, each with the edit that
  // was held.
  claim every at, run in result.released {
    command is :request(id, _, _)
      and run.id.session == id.session
      and run.id.number == id.number + 1 + at
      and (old self).held_edit(run.id) == run.change
  }

  // Nothing runs in a session that has ended, even at the entry that ends it.
  claim every id: RequestId {
    if result.ran(id) is not none { @sessions.has(id.session) }
  }

  // A request that isn't refused is held just if it's early, and is told of the first number of its
  // session that hasn't run.
  claim if command is :request(id, _, _) and result.outcome is not :decided(_, :refused(_)) {
    if @order_of(id.session) is some(order) and order.next < id.number {
      result.outcome == :held(id, order.next)
    } else {
      result.outcome is :decided(_, _)
    }
  }

  // The first held copy's edit is kept until it runs or is dropped, and nothing else is held.
  claim every id: RequestId {
    @held_edit(id)
      == if result.ran(id) is not none or result.dropped.has(id) {
        none
      } else if (old self).held_edit(id) is some(first) {
        some(first)
      } else if command is :request(asked, change, _)
          and asked == id
          and result.outcome is :held(_, _) {
            some(change)
          } else {
            none
          }
  }

  // A session is ordered for life or not at all, and its turn moves on once for each request that
  // runs.
  claim every id, before in old @sessions {
    if @sessions.get(id) is some(after) {
      if before.order is some(was) {
        after.order is some(now)
          and now.first == was.first
          and if result.outcome is :decided(request, :executed(_)) and request.session == id {
            request.number == was.next and now.next == was.next + 1 + result.released.size
          } else {
            now.next == was.next
          }
      } else {
        after.order is none
      }
    }
  }

  // A replayed answer is the original.
  claim if result.outcome is :decided(id, :replayed(answer)) { (old @history).get(id) == answer }

  // A request is refused if its session is gone or its reply was reported, and never otherwise.
  claim if command is :request(id, _, _) {
    result.outcome is :decided(told, _) | :held(told, _)
      and told == id
      and (result.outcome is :decided(_, :refused(:expired))) == (not @sessions.has(id.session))
      and (result.outcome is :decided(_, :refused(:already_received)))
        == (@sessions.get(id.session) is some(session) and session.received.covers(id.number))
  }

  // A session expires at the first entry that finds it idle for its whole timeout.
  claim every id: SessionId {
    result.expired.has(id)
      == ((old @sessions).get(id) is some(session)
        and @time - session.last_heard >= session.timeout)
  }

  // Nothing ends a session but its expiry, or its own close.
  claim every id, _ in old @sessions {
    @sessions.has(id) == not (result.expired.has(id) or command == :close(id))
  }

  // Expiry comes first, so a close may find its session gone.
  claim if command is :close(id) {
    was_live = (old @sessions).has(id) and not result.expired.has(id)
    result.outcome == if was_live { :closed(id) } else { :already_gone(id) }
  }

  // `dropped` names each request that the ended sessions held, and no others.
  claim every id: RequestId {
    result.dropped.has(id)
      == ((old self).held_edit(id) is not none and not @sessions.has(id.session))
  }

  // A new session has a new id, so one that has expired or closed never comes back.
  claim every id, _ in @sessions {
    (old @sessions).has(id) or id == @position and command is :open(_, _, _)
  }

  claim if command is :open(timeout, previous, ordered_from) {
    result.outcome == :opened(@position, previous)
      and @sessions.get(@position)
        == if ordered_from is some(first) {
          Session {
            timeout,
            last_heard: @time,
            received: Receipt { through: first - 1 },
            order: Order { first, next: first },
          }
        } else {
          Session { timeout, last_heard: @time }
        }
  }

  // Only a session's own commands keep it alive, or free its replies.
  claim every id, before in old @sessions {
    if @sessions.get(id) is some(after) {
      if receipt_from(id, command) is some(receipt) {
        after.timeout == before.timeout and after.last_heard == @time and every number: Int {
          after.received.covers(number)
            == (before.received.covers(number) or receipt.covers(number))
        }
      } else {
        identical(after, before)
      }
    }
  }

  // `freed` names each reply that a surviving session drops, and no others.
  claim every id: RequestId {
    result.freed.has(id)
      == (@sessions.has(id.session) and (old self).has_reply(id) and not @has_reply(id))
  }

  @position += 1
  @time = max(@time, stamp)
  var (expired, dropped) = expire(edit @sessions, edit @deadlines, @time)
  var freed = List<RequestId>(), released = List<Run>()
  outcome: Outcome = match command {
    :tick => :ticked
    :open(timeout, previous, ordered_from) => {
      session = Session(timeout, @time, ordered_from)
      @deadlines.add(@position, session.deadline())
      @sessions[@position] = session
      :opened(@position, previous)
    }
    :request(id, change, receipt) => if edit @sessions.get(id.session) is some(session) {
      freed = session.hear(id.session, receipt, @time, edit @deadlines)
      decision = session.decide(id, change, edit @items)
      if decision is :decided(_, :executed(answer)) {
        released = session.release(id.session, edit @items)
        proof with_a_series(@history.with_entry(id, answer), id, released)
        @history = proof_only(with_runs(@history.with_entry(id, answer), released))
      }

      decision
    } else {
      :decided(id, :refused(:expired))
    }
    :report(id, receipt) => {
      if edit @sessions.get(id) is some(session) {
        freed = session.hear(id, receipt, @time, edit @deadlines)
      }

      :reported
    }
    :close(id) => if @sessions.swap_remove(id) is some(session) {
      dropped.append(session.held_requests(id))
      @deadlines.remove(id, session.deadline())
      :closed(id)
    } else {
      :already_gone(id)
    }
  }

  Applied { expired, dropped, freed, outcome, released }
}

pub spec fn Machine.has_reply(self, id: RequestId) -> Bool {
  @sessions.get(id.session) is some(session) and session.replies.has(id.number)
}

pub spec fn Machine.order_of(self, id: SessionId) -> Order? { (try @sessions.get(id)).order }

pub spec fn Machine.held_edit(self, id: RequestId) -> Edit? {
  (try @sessions.get(id.session)).held_edit(id.number)
}

pub spec fn Session.held_edit(self, number: Int) -> Edit? { (try @order).held.get(number) }

// Whether making these edits in turn, once each, turns `before` into `after` and gives these
// answers.
pub spec fn are_effects(runs: [Run], before: [Text], after: [Text]) -> Bool {
  last = runs.last() else return after == before
  any middle: List<Text> {
    are_effects(runs[..runs.size - 1], before, middle)
      and edits.is_effect(last.change, middle, after, last.answer)
  }
}

spec fn with_runs(history: SpecMap<RequestId, Answer>, runs: [Run]) -> SpecMap<RequestId, Answer> {
  last = runs.last() else return history
  with_runs(history, runs[..runs.size - 1]).with_entry(last.id, last.answer)
}

// Whether these are the requests that come straight after this one, in order.
spec fn is_series_after(id: RequestId, runs: [Run]) -> Bool {
  every at, run in runs {
    run.id.session == id.session and run.id.number == id.number + 1 + at
  }
}

proof fn with_a_series(history: SpecMap<RequestId, Answer>, id: RequestId, runs: [Run]) {
  require is_series_after(id, runs)
  decreases runs.size
  claim every other: RequestId {
    at = other.number - id.number - 1
    with_runs(history, runs).get(other)
      == if other.session == id.session and 0 <= at < runs.size {
        runs[at].answer
      } else {
        history.get(other)
      }
  }

  if runs.size > 0 { with_a_series(history, id, runs[..runs.size - 1]) }
}

// The receipt in this command, if the command comes from that session.
pub spec fn receipt_from(session: SessionId, command: Command) -> Frozen<Receipt>? {
  match command {
    :request(id, _, receipt) if id.session == session => receipt
    :report(id, receipt) if id == session => receipt
    else => none
  }
}

// Whether an entry with this timestamp would expire a session.
pub fn Machine.has_idle_session(self, stamp: Moment) -> Bool {
  claim result == any id: SessionId {
    @sessions.get(id) is some(session) and session.is_idle(stamp)
  }

  @deadlines.first_due(stamp) is not none
}

spec fn are_deadlines_of(deadlines: Deadlines, sessions: Map<SessionId, Session>) -> Bool {
  opaque
  every id: SessionId { deadlines.get(id) == sessions.get(id)?.deadline() }
}

// Returns the sessions that expired, and the requests that they held.
fn expire(
  edit sessions: Map<SessionId, Session>,
  edit deadlines: Deadlines,
  now: Moment,
) -> (List<SessionId>, List<RequestId>) {
  proved require are_deadlines_of(deadlines, sessions)
  claim are_deadlines_of(deadlines, sessions)
  claim every id: SessionId {
    result.0.has(id) == ((old sessions).get(id) is some(session) and session.is_idle(now))
  }

  claim every id: SessionId {
    identical(sessions.get(id), if result.0.has(id) { none } else { (old sessions).get(id) })
  }

  claim every request: RequestId {
    result.1.has(request)
      == (result.0.has(request.session)
        and (old sessions).get(request.session) is some(session)
        and session.held_edit(request.number) is not none)
  }

  expired = deadlines.take_due(now)
  var dropped = List<RequestId>()
  for id in expired { dropped.append(sessions[id].held_requests(id)) }

  for at, id in expired {
    invariant every other: SessionId {
      identical(
        sessions.get(other),
        if expired[..at].has(other) { none } else { (old sessions).get(other) },
      )
    }

    sessions.swap_remove(id)
  }

  (expired, dropped)
}

fn Session.new(timeout: Duration, now: Moment, ordered_from: Int?) -> Session {
  first = ordered_from else return Session { timeout, last_heard: now }

  // Lower numbers had their verdicts in earlier sessions, and must not run here, out of turn.
  received = Receipt { through: first - 1 }
  Session { timeout, last_heard: now, received, order: Order { first, next: first } }
}

spec fn Session.is_idle(self, now: Moment) -> Bool { now - @last_heard >= @timeout }

fn Session.deadline(self) -> Deadline { @last_heard - Moment.epoch() + @timeout }

fn Session.held_requests(self, id: SessionId) -> List<RequestId> {
  claim every request: RequestId {
    result.has(request) == (request.session == id and @held_edit(request.number) is not none)
  }

  order = @order else return []
  order.held.keys().sorted().map(number => RequestId { session: id, number })
}

// Frees the replies that the client has, and says which. The receipt stays in their place, because
// a copy of one of those requests may still be on its way, and must not look new.
fn Session.hear(
  edit self,
  id: SessionId,
  receipt: Receipt,
  now: Moment,
  edit deadlines: Deadlines,
) -> List<RequestId> {
  proved require deadlines.get(id) == @deadline()
  claim every request: RequestId {
    result.has(request)
      == (request.session == id
        and (old @replies).has(request.number)
        and receipt.covers(request.number))
  }

  deadlines.remove(id, @deadline())
  @last_heard = now
  deadlines.add(id, @deadline())
  @received.merge(receipt)
  freed = @replies.keys().filter(number => receipt.covers(number))
  @replies.retain((number, _) => not receipt.covers(number))
  freed.sorted().map(number => RequestId { session: id, number })
}

fn Session.decide(edit self, id: RequestId, change: Edit, edit items: List<Text>) -> Outcome {
  if @received.covers(id.number) { return :decided(id, :refused(:already_received)) }
  if @replies.get(id.number) is some(answer) { return :decided(id, :replayed(answer)) }
  if edit @order is some(order) {
    if id.number > order.next {
      if not order.held.has(id.number) { order.held[id.number] = change }
      return :held(id, order.next)
    }

    order.next += 1
  }

  answer = edits.run(edit items, change)
  @replies[id.number] = answer
  :decided(id, :executed(answer))
}

// Runs the held requests whose turn has come.
fn Session.release(edit self, id: SessionId, edit items: List<Text>) -> List<Run> {
  claim are_effects(result, old items, items)
  claim (old self).gives_way_to(self, id, result)
  claim if @order is some(order) { not order.held.has(order.next) }

  var released = List<Run>()
  edit order = @order else return released
  spec (was, saved) = (order, @replies)
  while order.held.swap_remove(order.next) is some(change) {
    invariant order.first == was.first and order.next == was.next + released.size

    invariant every n: Int {
      order.held.get(n) == if was.next <= n < order.next { none } else { was.held.get(n) }
    }

    invariant every n: Int {
      @replies.get(n)
        == if was.next <= n < order.next and not @received.covers(n) {
          released[n - was.next].answer
        } else {
          saved.get(n)
        }
    }

    number = order.next
    order.next += 1
    answer = edits.run(edit items, change)

    // Only a false receipt covers a request that hasn't run, and nothing would free this reply.
    if not @received.covers(number) { @replies[number] = answer }
    released.push(Run { id: RequestId { session: id, number }, change, answer })
  }

  released
}

// Whether `after` is this session once it has released these requests.
spec fn Session.gives_way_to(self, after: Session, id: SessionId, released: [Run]) -> Bool {
  was = @order else return released.is_empty() and identical(after, self)
  now = after.order else return false
  identical(after, Session { ..self, replies: after.replies, order: now })
    and now.first == was.first
    and now.next == was.next + released.size
    and every at, run in released {
      run.id.session == id
        and run.id.number == was.next + at
        and was.held.get(run.id.number) == run.change
    }
    and every n: Int {
      is_released = was.next <= n < now.next
      now.held.get(n) == (if is_released { none } else { was.held.get(n) })
        and after.replies.get(n)
          == if is_released and not @received.covers(n) {
            released[n - was.next].answer
          } else {
            @replies.get(n)
          }
    }
}
