// One session's rules: which of its requests run, and which of their replies it keeps.
import ./commands { Outcome, RequestId, Run, SessionId }
import ./deadlines { Deadline }
import ./edits { Answer, Edit }
import ./receipts { Receipt }

pub data Session {
  timeout: Duration,
  last_heard: Moment,
  received: Receipt = Receipt {},
  replies: Map<Int, Answer> = Map(),
  order: Order? = none,  // Only an ordered client's session has one.
}

// The requests from number `first` up to `next` have run, and `next` is the one whose turn it is.
pub data Order { first: Int, next: Int, held: Map<Int, Edit> = Map() }

pub fn Session.new(timeout: Duration, now: Moment, ordered_from: Int?) -> Session {
  first = ordered_from else return Session { timeout, last_heard: now }

  // Lower numbers had their verdicts in earlier sessions, and must not run here, out of turn.
  received = Receipt { through: first - 1 }
  Session { timeout, last_heard: now, received, order: Order { first, next: first } }
}

pub fn Session.deadline(self) -> Deadline { @last_heard - Moment.epoch() + @timeout }

pub fn Session.held_requests(self, id: SessionId) -> List<RequestId> {
  claim every request: RequestId {
    result.has(request) == (request.session == id and @held_edit(request.number) is not none)
  }

  order = @order else return []
  order.held.keys().sorted().map(number => RequestId { session: id, number })
}

// Frees the replies that the client has, and says which. The receipt stays in their place, because
// a copy of one of those requests may still be on its way, and must not look new.
pub fn Session.hear(edit self, id: SessionId, receipt: Receipt, now: Moment) -> List<RequestId> {
  claim every request: RequestId {
    result.has(request)
      == (request.session == id
        and (old @replies).has(request.number)
        and receipt.covers(request.number))
  }

  claim every number: Int {
    @received.covers(number) == ((old @received).covers(number) or receipt.covers(number))
  }

  @last_heard = now
  @received.merge(receipt)
  freed = @replies.keys().filter(number => receipt.covers(number))
  @replies.retain((number, _) => not receipt.covers(number))
  freed.sorted().map(number => RequestId { session: id, number })
}

pub fn Session.decide(edit self, id: RequestId, change: Edit, edit items: List<Text>) -> Outcome {
  if @received.covers(id.number) { return :decided(id, :refused(:already_received)) }
  if @replies.get(id.number) is some(answer) { return :decided(id, :replayed(answer)) }
  if edit @order is some(order) {
    if id.number > order.next {
      if not order.held.has(id.number) { order.held[id.number] = change }
      return :held(id, order.next)
    }

    order.next += 1
  }

  answer = edits.run(edit items, change)
  @replies[id.number] = answer
  :decided(id, :executed(answer))
}

// Runs the held requests whose turn has come.
pub fn Session.release(edit self, id: SessionId, edit items: List<Text>) -> List<Run> {
  claim are_effects(result, old items, items)
  claim (old self).gives_way_to(self, id, result)
  claim if @order is some(order) { not order.held.has(order.next) }

  var released = List<Run>()
  edit order = @order else return released
  spec (was, saved) = (order, @replies)
  while order.held.swap_remove(order.next) is some(change) {
    invariant order.first == was.first and order.next == was.next + released.size

    invariant every n: Int {
      order.held.get(n) == if was.next <= n < order.next { none } else { was.held.get(n) }
    }

    invariant every n: Int {
      @replies.get(n)
        == if was.next <= n < order.next and not @received.covers(n) {
          released[n - was.next].answer
        } else {
          saved.get(n)
        }
    }

    number = order.next
    order.next += 1
    answer = edits.run(edit items, change)

    // Only a false receipt covers a request that hasn't run, and nothing would free this reply.
    if not @received.covers(number) { @replies[number] = answer }
    released.push(Run { id: RequestId { session: id, number }, change, answer })
  }

  released
}

pub spec fn Session.is_idle(self, now: Moment) -> Bool { now - @last_heard >= @timeout }

pub spec fn Session.held_edit(self, number: Int) -> Edit? { (try @order).held.get(number) }

// Whether making these edits in turn, once each, turns `before` into `after` and gives these
// answers.
pub spec fn are_effects(runs: [Run], before: [Text], after: [Text]) -> Bool {
  last = runs.last() else return after == before
  any middle: List<Text> {
    are_effects(runs[..runs.size - 1], before, middle)
      and edits.is_effect(last.change, middle, after, last.answer)
  }
}

// Whether `after` is this session once it has released these requests.
spec fn Session.gives_way_to(self, after: Session, id: SessionId, released: [Run]) -> Bool {
  was = @order else return released.is_empty() and identical(after, self)
  now = after.order else return false
  identical(after, Session { ..self, replies: after.replies, order: now })
    and now.first == was.first
    and now.next == was.next + released.size
    and every at, run in released {
      run.id.session == id
        and run.id.number == was.next + at
        and was.held.get(run.id.number) == run.change
    }
    and every n: Int {
      is_released = was.next <= n < now.next
      now.held.get(n) == (if is_released { none } else { was.held.get(n) })
        and after.replies.get(n)
          == if is_released and not @received.covers(n) {
            released[n - was.next].answer
          } else {
            @replies.get(n)
          }
    }
}
