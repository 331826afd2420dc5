// The replicated state: the list, and the table of sessions that guards it. A Machine sees nothing
// but the log's entries, not even a clock or a setting, so replicas that apply the same log expire
// the same sessions at the same positions.
part machine_lemmas

import ./commands { Applied, Command, Outcome, RequestId, Run, SessionId }
import ./edits { Answer, Edit }
import ./receipts { Receipt }
import ./session { Order, Session, are_effects }
import ./session_table { SessionTable }

pub type Machine {
  pub readonly position: Size = 0,             // How many entries have been applied.
  pub readonly time: Moment = Moment.epoch(),  // The latest timestamp among them.
  pub readonly items: List<Text> = [],
  pub readonly sessions: SessionTable = SessionTable(),
  // Every request that has ever run, with its original answer. Only the proofs keep this.
  pub readonly history: ProofOnly<SpecMap<RequestId, Answer>> = proof_only(SpecMap()),
}
  claim every id, _ in @sessions.live { id <= @position }
  claim every id: RequestId {
    if @history.has(id) { id.session <= @position }
  }

  // A live session keeps the original answer to each request that ran, for exactly as long as the
  // client hasn't reported it.
  claim every id: RequestId {
    if @sessions.live.get(id.session) is some(session) {
      session.replies.get(id.number)
        == if session.received.covers(id.number) { none } else { @history.get(id) }
    }
  }

  // In an ordered session, the requests that have run are just those before its next, with no gap.
  // Only later ones are held, so each is waiting for one that hasn't run.
  claim every id: RequestId {
    if @sessions.live.get(id.session) is some(session) and session.order is some(order) {
      order.first <= order.next
        and @history.has(id) == (order.first <= id.number < order.next)
        and (id.number >= order.first or session.received.covers(id.number))
        and (id.number > order.next or not order.held.has(id.number))
    }
  }

pub fn Machine.new() -> Machine { Machine {} }

pub fn Machine.apply(edit self, stamp: Moment, command: Command) -> Applied {
  claim @position == old @position + 1 and @time == max(old @time, stamp)

  // Only a request gets a verdict or is held, and only an open is told of a session.
  claim (result.outcome is :decided(_, _) | :held(_, _)) == (command is :request(_, _, _))
  claim (result.outcome is :opened(_, _)) == (command is :open(_, _, _))
  claim (result.outcome is :closed(_) | :already_gone(_)) == (command is :close(_))

  // A request only runs for the first time, whether or not it was held.
  claim every id: RequestId {
    if result.ran(id) is some(answer) {
      not (old @history).has(id) and @history.get(id) == answer
    } else {
      @history.get(id) == (old @history).get(id)
    }
  }

  // The list changes only when requests run.
  claim if result.outcome is :decided(id, :executed(answer)) {
    command is :request(asked, change, _) and asked == id and any middle: List<Text> {
      edits.is_effect(change, old @items, middle, answer)
        and are_effects(result.released, middle, @items)
    }
  } else {
    @items == old @items and result.released.is_empty()
  }

  // The requests that it releases come straight after its own, by number, each with the edit that
  // was held.
  claim every at, run in result.released {
    command is :request(id, _, _)
      and run.id.session == id.session
      and run.id.number == id.number + 1 + at
      and (old self).held_edit(run.id) == run.change
  }

  // Nothing runs in a session that has ended, even at the entry that ends it.
  claim every id: RequestId {
    if result.ran(id) is not none { @sessions.live.has(id.session) }
  }

  // A request that isn't refused is held just if it's early, and is told of the first number of its
  // session that hasn't run.
  claim if command is :request(id, _, _) and result.outcome is not :decided(_, :refused(_)) {
    if @order_of(id.session) is some(order) and order.next < id.number {
      result.outcome == :held(id, order.next)
    } else {
      result.outcome is :decided(_, _)
    }
  }

  // The first held copy's edit is kept until it runs or is dropped, and nothing else is held.
  claim every id: RequestId {
    @held_edit(id)
      == if result.ran(id) is not none or result.dropped.has(id) {
        none
      } else if (old self).held_edit(id) is some(first) {
        some(first)
      } else if command is :request(asked, change, _)
          and asked == id
          and result.outcome is :held(_, _) {
            some(change)
          } else {
            none
          }
  }

  // A session is ordered for life or not at all, and its turn moves on once for each request that
  // runs.
  claim every id, before in old @sessions.live {
    if @sessions.live.get(id) is some(after) {
      if before.order is some(was) {
        after.order is some(now)
          and now.first == was.first
          and if result.outcome is :decided(request, :executed(_)) and request.session == id {
            request.number == was.next and now.next == was.next + 1 + result.released.size
          } else {
            now.next == was.next
          }
      } else {
        after.order is none
      }
    }
  }

  // A replayed answer is the original.
  claim if result.outcome is :decided(id, :replayed(answer)) { (old @history).get(id) == answer }

  // A request is refused if its session is gone or its reply was reported, and never otherwise.
  claim if command is :request(id, _, _) {
    result.outcome is :decided(told, _) | :held(told, _)
      and told == id
      and (result.outcome is :decided(_, :refused(:expired)))
        == (not @sessions.live.has(id.session))
      and (result.outcome is :decided(_, :refused(:already_received)))
        == (@sessions.live.get(id.session) is some(session) and session.received.covers(id.number))
  }

  // A session expires at the first entry that finds it idle for its whole timeout.
  claim every id: SessionId {
    result.expired.has(id)
      == ((old @sessions.live).get(id) is some(session)
        and @time - session.last_heard >= session.timeout)
  }

  // Nothing ends a session but its expiry, or its own close.
  claim every id, _ in old @sessions.live {
    @sessions.live.has(id) == not (result.expired.has(id) or command == :close(id))
  }

  // Expiry comes first, so a close may find its session gone.
  claim if command is :close(id) {
    was_live = (old @sessions.live).has(id) and not result.expired.has(id)
    result.outcome == if was_live { :closed(id) } else { :already_gone(id) }
  }

  // `dropped` names each request that the ended sessions held, and no others.
  claim every id: RequestId {
    result.dropped.has(id)
      == ((old self).held_edit(id) is not none and not @sessions.live.has(id.session))
  }

  // A new session has a new id, so one that has expired or closed never comes back.
  claim every id, _ in @sessions.live {
    (old @sessions.live).has(id) or id == @position and command is :open(_, _, _)
  }

  claim if command is :open(timeout, previous, ordered_from) {
    result.outcome == :opened(@position, previous)
      and @sessions.live.get(@position)
        == if ordered_from is some(first) {
          Session {
            timeout,
            last_heard: @time,
            received: Receipt { through: first - 1 },
            order: Order { first, next: first },
          }
        } else {
          Session { timeout, last_heard: @time }
        }
  }

  // Only a session's own commands keep it alive, or free its replies.
  claim every id, before in old @sessions.live {
    if @sessions.live.get(id) is some(after) {
      if receipt_from(id, command) is some(receipt) {
        after.timeout == before.timeout and after.last_heard == @time and every number: Int {
          after.received.covers(number)
            == (before.received.covers(number) or receipt.covers(number))
        }
      } else {
        identical(after, before)
      }
    }
  }

  // `freed` names each reply that a surviving session drops, and no others.
  claim every id: RequestId {
    result.freed.has(id)
      == (@sessions.live.has(id.session) and (old self).has_reply(id) and not @has_reply(id))
  }

  @position += 1
  @time = max(@time, stamp)
  var (expired, dropped) = @sessions.expire(@time)
  var freed = List<RequestId>(), released = List<Run>()
  outcome: Outcome = match command {
    :tick => :ticked
    :open(timeout, previous, ordered_from) => {
      @sessions.add(@position, Session(timeout, @time, ordered_from))
      :opened(@position, previous)
    }
    :request(id, change, receipt) => {
      var decision: Outcome = :decided(id, :refused(:expired))
      @sessions.update(id.session, (edit session) => {
        freed = session.hear(id.session, receipt, @time)
        decision = session.decide(id, change, edit @items)
        if decision is :decided(_, :executed(_)) {
          released = session.release(id.session, edit @items)
        }
      })

      if decision is :decided(_, :executed(answer)) {
        proof with_a_series(@history.with_entry(id, answer), id, released)
        @history = proof_only(with_runs(@history.with_entry(id, answer), released))
      }

      decision
    }
    :report(id, receipt) => {
      @sessions.update(id, (edit session) => { freed = session.hear(id, receipt, @time) })
      :reported
    }
    :close(id) => if @sessions.remove(id) is some(session) {
      dropped.append(session.held_requests(id))
      :closed(id)
    } else {
      :already_gone(id)
    }
  }

  Applied { expired, dropped, freed, outcome, released }
}

// Whether an entry with this timestamp would expire a session.
pub fn Machine.has_idle_session(self, stamp: Moment) -> Bool {
  claim result == any id: SessionId {
    @sessions.live.get(id) is some(session) and session.is_idle(stamp)
  }

  @sessions.has_idle(stamp)
}

pub spec fn Machine.has_reply(self, id: RequestId) -> Bool {
  @sessions.live.get(id.session) is some(session) and session.replies.has(id.number)
}

pub spec fn Machine.order_of(self, id: SessionId) -> Order? { (try @sessions.live.get(id)).order }

pub spec fn Machine.held_edit(self, id: RequestId) -> Edit? {
  (try @sessions.live.get(id.session)).held_edit(id.number)
}

// The receipt in this command, if the command comes from that session.
pub spec fn receipt_from(session: SessionId, command: Command) -> Frozen<Receipt>? {
  match command {
    :request(id, _, receipt) if id.session == session => receipt
    :report(id, receipt) if id == session => receipt
    else => none
  }
}
