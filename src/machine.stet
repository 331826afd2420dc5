// The replicated state: the list, and the table of sessions that guards it. A Machine sees nothing
// but the log's entries, not even a clock or a setting, so replicas that apply the same log expire
// the same sessions at the same positions.
import ./edits { Answer, Edit }
import ./receipts { Receipt }

// The log position of the entry that opened the session, so an id is never used twice.
pub type SessionId = Int
pub data RequestId { session: SessionId, number: Int }

// A receipt is as large as its client's window, so the copies of a command share it.
pub type Command =
  | tick  // Only carries a timestamp, so that sessions expire while the log is quiet.
  // The timeout is in the log, so that replicas can't disagree on it. `previous` is the client's
  // latest session, or 0. It comes back in the reply, so that the client can tell a late one.
  | open(timeout: Duration, previous: SessionId)
  | request(RequestId, Edit, Frozen<Receipt>)
  | report(SessionId, Frozen<Receipt>)  // For a client that has no request to carry its receipt.

pub type Verdict = executed(Answer) | replayed(Answer) | refused(Refusal)

pub type Refusal =
  | expired           // The session isn't in the table.
  | already_received  // The client has said that it has the reply, so this is a late copy.

pub type Outcome =
  | ticked
  | opened(session: SessionId, previous: SessionId)
  | decided(RequestId, Verdict)
  | reported

// What one entry did. Sessions expire first, and then the entry's command runs.
pub data Applied {
  expired: List<SessionId>,
  freed: List<RequestId> = [],  // The saved replies that the command's receipt let go.
  outcome: Outcome,
}

pub data Session {
  timeout: Duration,
  last_heard: Moment,
  received: Receipt = Receipt {},
  replies: Map<Int, Answer> = Map(),
}

pub type Machine {
  pub readonly position: Size = 0,             // How many entries have been applied.
  pub readonly time: Moment = Moment.epoch(),  // The latest timestamp among them.
  pub readonly items: List<Text> = [],
  pub readonly sessions: Map<SessionId, Session> = Map(),
  // Every request that has ever run, with its original answer. Only the proofs keep this.
  pub readonly history: ProofOnly<SpecMap<RequestId, Answer>> = proof_only(SpecMap()),
}
  claim every id, _ in @sessions { id <= @position }
  claim every id: RequestId {
    if @history.has(id) { id.session <= @position }
  }

  // A live session keeps the original answer to each request that ran, for exactly as long as the
  // client hasn't reported it.
  claim every id: RequestId {
    if @sessions.get(id.session) is some(session) {
      session.replies.get(id.number)
        == if session.received.covers(id.number) { none } else { @history.get(id) }
    }
  }

pub fn Machine.new() -> Machine { Machine {} }

pub fn Machine.apply(edit self, stamp: Moment, command: Command) -> Applied {
  claim @position == old @position + 1 and @time == max(old @time, stamp)

  // Only a request gets a verdict, and only an open is told of a session.
  claim (result.outcome is :decided(_, _)) == (command is :request(_, _, _))
  claim (result.outcome is :opened(_, _)) == (command is :open(_, _))

  // The list changes only when a request runs, and then it's for the first time.
  claim if result.outcome is :decided(id, :executed(answer)) {
    not (old @history).has(id)
      and @history == (old @history).with_entry(id, answer)
      and command is :request(asked, change, _)
      and asked == id
      and edits.is_effect(change, old @items, @items, answer)
  } else {
    @items == old @items and @history == old @history
  }

  // A replayed answer is the original.
  claim if result.outcome is :decided(id, :replayed(answer)) { (old @history).get(id) == answer }

  // A request is refused if its session is gone or its reply was reported, and never otherwise.
  claim if command is :request(id, _, _) {
    result.outcome is :decided(decided, verdict)
      and decided == id
      and (verdict is :refused(:expired)) == (not @sessions.has(id.session))
      and (verdict is :refused(:already_received))
        == (@sessions.get(id.session) is some(session) and session.received.covers(id.number))
  }

  // A session expires at the first entry that finds it idle for its whole timeout.
  claim every id, session in old @sessions {
    @sessions.has(id) == (@time - session.last_heard < session.timeout)
  }

  claim every id: SessionId {
    result.expired.has(id) == ((old @sessions).has(id) and not @sessions.has(id))
  }

  // A new session has a new id, so one that has expired never comes back.
  claim every id, _ in @sessions {
    (old @sessions).has(id) or id == @position and command is :open(_, _)
  }

  claim if command is :open(timeout, previous) {
    result.outcome == :opened(@position, previous)
      and @sessions.get(@position) == Session { timeout, last_heard: @time }
  }

  // Only a session's own commands keep it alive, or free its replies.
  claim every id, before in old @sessions {
    if @sessions.get(id) is some(after) {
      if receipt_from(id, command) is some(receipt) {
        after.timeout == before.timeout and after.last_heard == @time and every number: Int {
          after.received.covers(number)
            == (before.received.covers(number) or receipt.covers(number))
        }
      } else {
        identical(after, before)
      }
    }
  }

  // `freed` names each reply that a surviving session drops, and no others.
  claim every id: RequestId {
    result.freed.has(id)
      == (@sessions.has(id.session) and (old self).has_reply(id) and not @has_reply(id))
  }

  @position += 1
  @time = max(@time, stamp)
  expired = expire(edit @sessions, @time)
  var freed = List<RequestId>()
  outcome: Outcome = match command {
    :tick => :ticked
    :open(timeout, previous) => {
      @sessions[@position] = Session { timeout, last_heard: @time }
      :opened(@position, previous)
    }
    :request(id, change, receipt) => {
      var verdict: Verdict = :refused(:expired)
      if edit @sessions.get(id.session) is some(session) {
        freed = session.hear(id.session, receipt, @time)
        verdict = session.decide(id.number, change, edit @items)
      }

      @history = proof_only(
        if verdict is :executed(answer) { @history.with_entry(id, answer) } else { @history },
      )
      :decided(id, verdict)
    }
    :report(id, receipt) => {
      if edit @sessions.get(id) is some(session) { freed = session.hear(id, receipt, @time) }
      :reported
    }
  }

  Applied { expired, freed, outcome }
}

pub spec fn Machine.has_reply(self, id: RequestId) -> Bool {
  @sessions.get(id.session) is some(session) and session.replies.has(id.number)
}

// The receipt in this command, if the command comes from that session.
pub spec fn receipt_from(session: SessionId, command: Command) -> Frozen<Receipt>? {
  match command {
    :request(id, _, receipt) if id.session == session => receipt
    :report(id, receipt) if id == session => receipt
    else => none
  }
}

// Whether an entry with this timestamp would expire a session.
pub fn Machine.has_idle_session(self, stamp: Moment) -> Bool {
  @sessions.any((_, session) => session.is_idle(stamp))
}

fn expire(edit sessions: Map<SessionId, Session>, now: Moment) -> List<SessionId> {
  expired = sessions.filter_map((id, session) => if session.is_idle(now) { id } else { none })
  if not expired.is_empty() { sessions.retain((_, session) => not session.is_idle(now)) }
  expired
}

fn Session.is_idle(self, now: Moment) -> Bool { now - @last_heard >= @timeout }

// Frees the replies that the client has, and says which. The receipt stays in their place, because
// a copy of one of those requests may still be on its way, and must not look new.
fn Session.hear(edit self, id: SessionId, receipt: Receipt, now: Moment) -> List<RequestId> {
  claim every request: RequestId {
    result.has(request)
      == (request.session == id
        and (old @replies).has(request.number)
        and receipt.covers(request.number))
  }

  @last_heard = now
  @received.merge(receipt)
  freed = @replies.keys().filter(number => receipt.covers(number))
  @replies.retain((number, _) => not receipt.covers(number))
  freed.sorted().map(number => RequestId { session: id, number })
}

fn Session.decide(edit self, number: Int, change: Edit, edit items: List<Text>) -> Verdict {
  if @received.covers(number) { return :refused(:already_received) }
  if @replies.get(number) is some(answer) { return :replayed(answer) }
  answer = edits.run(edit items, change)
  @replies[number] = answer
  :executed(answer)
}
