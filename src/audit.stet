// Watches a whole run from outside, and fails as soon as one of the rules is broken. It sees what
// no node can, such as which replies really reached their clients. It shares no logic with the code
// that it checks, and should stay that way.
import ./cluster { Event }
import ./commands { Applied, Command, Outcome, RequestId, SessionId, Verdict }
import ./edits { Answer, Edit }
import ./node { ClientId, Entry, Node, NodeId }

pub table Rule    | text: Str {
  one_leader      | "a term had two leaders"
  same_log        | "two replicas differ at one log position"
  at_most_once    | "a request ran twice"
  same_answer     | "a replayed answer wasn't the original"
  timely_expiry   | "a session expired too early or too late"
  stays_ended     | "an expired or closed session's request wasn't refused"
  fair_refusal    | "a request was refused for no good reason"
  safe_freeing    | "a reply was freed before its client had it"
  committed_reply | "a client was told something that isn't in the log"
  own_reply       | "a verdict went to a client that didn't ask for it"
  own_session     | "a client used a session that it hadn't opened"
  one_id          | "an edit wasn't sent under one id of its own"
  true_entry      | "a command in the log isn't one that its client sent"
  in_order        | "an ordered client's edits ran out of order"
  fair_holding    | "a request was held for no good reason"
  true_release    | "an edit was released that wasn't held"
  timely_release  | "a request stayed held after its turn had come"
  true_drop       | "an expiry didn't drop just the requests that were held"
  true_close      | "a close didn't end just its own session, if that was live"
  wanted_close    | "a session was closed before its client had finished with it"
  new_session     | "an edit that was given after a close went in the old session"
}

// All that has happened to one request.
pub data Record {
  client: ClientId,
  change: Edit,
  // A stage for each copy in the log, and for its release or its drop, with their positions.
  history: List<(Size, Stage)> = [],
  answer: Answer? = none,  // The one that it got when it ran.
  received: Verdict? = none,
}

pub type Stage = held | dropped | decided(Verdict)

pub type Fate = expired | closed

// Which replicas have ended a session. One that did so anywhere but at `position` breaks a rule.
pub data Ending { fate: Fate, position: Size, replicas: Set<NodeId> = Set() }

// What the log's commands and timestamps say of a session that hasn't ended.
data Lease { timeout: Duration, ends: Moment }

// An edit that a client was given, and the session that it has been sent in, if any.
data Given { change: Edit, session: SessionId? = none, precedes_close: Bool = false }

pub type Audit {
  // This comes from the script, since a client might fail to ask for its order.
  pub readonly ordered: Set<ClientId>,
  pub readonly requests: Map<RequestId, Record> = Map(),
  pub readonly endings: Map<SessionId, Ending> = Map(),
  // Each position as it was first applied, by any replica.
  pub readonly log: List<(Entry, Applied)> = [],
  leaders: Map<Int, NodeId> = Map(),
  given: Map<ClientId, List<Given>> = Map(),
  sent: Map<ClientId, List<Command>> = Map(),
  leases: Map<SessionId, Lease> = Map(),
  // When to look at each lease again, which is never after it ends.
  reminders: Heap<(Moment, SessionId)> = Heap(),
  held: Set<RequestId> = Set(),
  // Each ordered client's latest number to run, in any session.
  last_run: Map<ClientId, Int> = Map(),
  time: Moment = Moment.epoch(),  // The log's latest timestamp.
}

pub fn Audit.new(take ordered: Set<ClientId>) -> Audit { Audit { ordered } }

pub fn Audit.observe(edit self, event: Event) {
  match event {
    :step(:enqueue(client, change)) => @given.get_or_insert(client, []).push(Given { change })
    :step(:close(client)) => if edit @given.get(client) is some(edits) {
      edits[edits.size - 1].precedes_close = true
    }
    :step(_) => {}
    :elected(node, term) => check(@leaders.get_or_insert(term, node) == node, :one_leader)
    :sent(client, _, command) => {
      match command {
        :tick | :open(_, _, _) => {}
        :request(id, change, _) => @add_request(client, id, change)
        :report(session, _) | :close(session) => @check_owner(client, session)
      }

      @sent.get_or_insert(client, []).push(command)
    }
    :applied(node, position, entry, applied) => {
      if position > @log.size { @add_to_log(entry, applied) }
      (first_entry, first_applied) = @log.get(position - 1) else fail Rule.same_log
      check(entry == first_entry and applied == first_applied, :same_log)
      for session in applied.expired { @endings[session].replicas.add(node) }
      if applied.outcome is :closed(session) { @endings[session].replicas.add(node) }
    }
    :received(client, id, verdict) => {
      edit record = @requests.get(id) else fail Rule.own_reply
      check(record.client == client, :own_reply)
      check(record.count(:decided(verdict)) > 0, :committed_reply)
      record.received = verdict
    }
  }
}

// Once a cluster has settled, every replica has all that any replica ever applied, and the same
// state.
pub fn Audit.check_settled(self, nodes: [Node]) {
  entries = @log.map(((entry, _)) => entry)
  for node in nodes {
    check(node.log == entries and node.machine.position == entries.size, :same_log)
    check(node.machine.items == nodes[0].machine.items, :same_log)
    check(node.machine.sessions.live == nodes[0].machine.sessions.live, :same_log)
  }
}

// How many times the request was at this stage.
pub fn Record.count(self, stage: Stage) -> Int { @history.count(((_, each)) => each == stage) }

// A client's nth edit has to be its request number n, in the same session each time. Under a second
// id it could run twice, and no replica could tell.
fn Audit.add_request(edit self, client: ClientId, id: RequestId, change: Edit) {
  @check_owner(client, id.session)
  edit edits = @given.get(client) else fail Rule.one_id
  edit given = edits.get(id.number - 1) else fail Rule.one_id
  check(given.change == change and (given.session is none or given.session == id.session), :one_id)
  given.session = id.session
  if edits.get(id.number - 2) is some(previous) and previous.precedes_close {
    check(previous.session != id.session, :new_session)
  }

  _ = @requests.get_or_insert_by(id, () => Record { client, change })
}

fn Audit.check_owner(self, client: ClientId, session: SessionId) {
  (entry, _) = @log.get(session - 1) else fail Rule.own_session
  check(entry.command is :open(_, _, _) and entry.client == client, :own_session)
}

fn Audit.add_to_log(edit self, entry: Entry, applied: Applied) {
  check(@was_sent(entry), :true_entry)
  @log.push((entry, applied))
  @check_expiries(entry.stamp, applied.expired)
  @check_drops(applied.expired, applied.dropped)
  @renew_lease(entry.command)
  @check_close(entry, applied.outcome)
  for id in applied.freed {
    check(@requests.get(id)?.received is not none, :safe_freeing)
  }

  if applied.outcome is :decided(id, _) | :held(id, _) {
    check(entry.command is :request(asked, _, _) and asked == id, :true_entry)
  }

  if applied.outcome is :held(id, waiting_for) { @add_held(id, waiting_for) }
  if applied.outcome is :decided(id, verdict) { @add_verdict(id, verdict) }
  for run in applied.released {
    check(@requests.get(run.id)?.change == run.change, :true_release)
    @add_verdict(run.id, :executed(run.answer))
    check(@held.swap_remove(run.id), :true_release)
  }

  if applied.outcome is :decided(id, :executed(_)) and not @held.is_empty() {
    last = applied.released.last()?.id else id
    check(not @held.has(RequestId { ..last, number: last.number + 1 }), :timely_release)
  }
}

fn Audit.add_verdict(edit self, id: RequestId, verdict: Verdict) {
  edit record = @requests[id]
  has_ended = @endings.has(id.session)
  if has_ended { check(verdict == :refused(:expired), :stays_ended) }
  match verdict {
    :executed(answer) => {
      check(record.answer is none, :at_most_once)
      record.answer = answer
    }
    :replayed(answer) => check(record.answer == answer, :same_answer)
    :refused(:expired) => check(has_ended, :fair_refusal)
    :refused(:already_received) => check(record.received is not none, :fair_refusal)
  }

  record.history.push((@log.size, :decided(verdict)))
  client = record.client
  if verdict is :executed(_) and @ordered.has(client) {
    check(not @is_early(id) and id.number > (@last_run.get(client) else 0), :in_order)
    @last_run[client] = id.number
  }
}

fn Audit.add_held(edit self, id: RequestId, waiting_for: Int) {
  check(not @endings.has(id.session), :stays_ended)
  check(@ordered.has(@requests[id].client) and @is_early(id), :fair_holding)
  awaited = RequestId { ..id, number: waiting_for }
  check(@is_yet_to_run(awaited) and not @is_early(awaited), :fair_holding)
  @requests[id].history.push((@log.size, :held))
  @held.add(id)
}

// It's enough to look at the one request before it, since that was checked in its own turn.
fn Audit.is_early(self, id: RequestId) -> Bool {
  @is_yet_to_run(RequestId { ..id, number: id.number - 1 })
}

fn Audit.is_yet_to_run(self, id: RequestId) -> Bool {
  @requests.get(id) is some(record) and record.answer is none
}

// A leader makes up nothing but ticks. The search begins with the latest command, since an entry
// seldom lags far behind.
fn Audit.was_sent(self, entry: Entry) -> Bool {
  client = entry.client else return entry.command is :tick
  @sent.get(client) is some(commands)
    and commands.find_last_where(command => command == entry.command) is not none
}

// An entry has to expire the sessions whose time is up, and no others.
fn Audit.check_expiries(edit self, stamp: Moment, expired: [SessionId]) {
  @time = max(@time, stamp)
  for session in expired {
    check(@leases.swap_remove(session) is some(lease) and lease.ends <= @time, :timely_expiry)
    @endings[session] = Ending { fate: :expired, position: @log.size }
  }

  while @reminders.peek() is some((time, session)) and time <= @time {
    if @leases.get(session) is some(lease) {
      check(@time < lease.ends, :timely_expiry)
      @reminders.replace_first((lease.ends, session), (a, b) => a < b)
    } else {
      @reminders.pop((a, b) => a < b)
    }
  }
}

fn Audit.check_drops(edit self, expired: [SessionId], dropped: [RequestId]) {
  for id in dropped {
    check(expired.has(id.session) and @held.swap_remove(id), :true_drop)
    @requests[id].history.push((@log.size, :dropped))
  }

  for session in expired { check(@held.all(id => id.session != session), :true_drop) }
}

fn Audit.check_close(edit self, entry: Entry, outcome: Outcome) {
  if entry.command is :close(session) and entry.client is some(client) {
    if @leases.swap_remove(session) is none {
      return check(outcome == :already_gone(session), :true_close)
    }

    check(outcome == :closed(session), :true_close)
    check(@has_finished_with(client, session), :wanted_close)
    @endings[session] = Ending { fate: :closed, position: @log.size }
  } else {
    check(outcome is not :closed(_) | :already_gone(_), :true_close)
  }
}

// Whether the client was given a close straight after the session's last edit, and has heard a
// verdict for every edit in it. So a close never has a held request to drop.
fn Audit.has_finished_with(self, client: ClientId, session: SessionId) -> Bool {
  edits = @given.get(client) else return false
  first = edits.partition_point(given => given.session is some(used) and used < session)
  end = edits.partition_point(given => given.session is some(used) and used <= session)
  for at in first..end {
    if @requests.get(RequestId { session, number: at + 1 })?.received is none { return false }
  }

  first < end and edits[end - 1].precedes_close
}

fn Audit.renew_lease(edit self, command: Command) {
  match command {
    :tick | :close(_) => {}
    :open(timeout, _, _) => {
      @leases[@log.size] = Lease { timeout, ends: @time + timeout }
      @reminders.push((@time + timeout, @log.size), (a, b) => a < b)
    }
    :request(RequestId { session, .. }, _, _) | :report(session, _) => if edit @leases.get(session)
        is some(lease) {
      lease.ends = @time + lease.timeout
    }
  }
}

fn check(holds: Bool, rule: Rule) {
  if not holds { fail rule }
}
