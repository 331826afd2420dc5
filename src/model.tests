// Compares whole runs with a plain model. The model shares no logic with the code that it checks,
// and should stay that way.
import ./chaos { Chaos }
import ./commands { Command, Outcome, RequestId, Run, SessionId, Verdict }
import ./edits { Answer, Edit }
import ./script { Script }
import ./simulation { Few, Noise, run_quietly, with_closes }

// The spec's rules, with nothing ever freed or removed: each question is answered from the whole
// past.
type Model {
  items: List<Text> = [],
  heard: List<(SessionId, Moment)> = [],
  reported: Set<RequestId> = Set(),
  closed: Set<SessionId> = Set(),
  answers: Map<RequestId, Answer> = Map(),
  timeout: Duration,
  // Every request that an ordered client sent in the whole run. The model doesn't go by the opens.
  ordered: List<RequestId>,
  early_copies: List<(RequestId, Edit)> = [],
}

fn Model.is_live(self, session: SessionId, now: Moment) -> Bool {
  not @closed.has(session) and @heard.any(((id, time)) => id == session and now < time + @timeout)
}

fn Model.apply(edit self, position: Int, now: Moment, command: Command) -> Outcome {
  match command {
    :tick => :ticked
    :open(_, previous, _) => {
      @heard.push((position, now))
      :opened(position, previous)
    }
    :report(session, receipt) => {
      @hear(session, now, receipt.through, receipt.missing)
      :reported
    }
    :close(session) => {
      if not @is_live(session, now) { return :already_gone(session) }
      @closed.add(session)
      :closed(session)
    }
    :request(id, change, receipt) => {
      @hear(id.session, now, receipt.through, receipt.missing)
      if @is_live(id.session, now) and @awaited_by(id) is some(number) {
        @early_copies.push((id, change))
        return :held(id, number)
      }

      :decided(id, @decide(id, change, now))
    }
  }
}

// The lowest number that makes this request early, if one does.
fn Model.awaited_by(self, id: RequestId) -> Int? {
  @ordered
    .filter(other => other.session == id.session and other.number < id.number)
    .filter(other => not @answers.has(other))
    .map(other => other.number)
    .min()
}

// The requests that were early and haven't run, by number.
fn Model.held(self, session: SessionId) -> List<RequestId> {
  @ordered
    .filter(id => id.session == session and not @answers.has(id))
    .filter(id => @early_copies.any(((early, _)) => early == id))
    .sorted_by(id => id.number)
}

fn Model.release(edit self, session: SessionId, now: Moment) -> List<Run> {
  var released = List<Run>()
  for id in @held(session) {
    if @awaited_by(id) is not none { continue }
    first_copy = @early_copies.first_where(((early, _)) => early == id) else panic("it was held")
    change = copy first_copy.1
    :executed(answer) = @decide(id, change, now) else panic("a held request hasn't run")
    released.push(Run { id, change, answer })
  }

  released
}

fn Model.hear(edit self, session: SessionId, now: Moment, through: Int, missing: Set<Int>) {
  if not @is_live(session, now) { return }
  @heard.push((session, now))
  for number in 1..=through {
    if not missing.has(number) { @reported.add(RequestId { session, number }) }
  }
}

fn Model.decide(edit self, id: RequestId, change: Edit, now: Moment) -> Verdict {
  if not @is_live(id.session, now) { return :refused(:expired) }
  if @reported.has(id) { return :refused(:already_received) }
  if @answers.get(id) is some(answer) { return :replayed(answer) }
  size = @items.size
  answer: Answer = match change {
    :append(item) => {
      @items.push(item)
      :added(size)
    }
    :insert(at, item) if at <= size => {
      @items.insert(at, item)
      :added(at)
    }
    :remove(at) if at < size => :removed(@items.remove(at))
    else => :out_of_range(size)
  }

  @answers[id] = answer
  :executed(answer)
}

fn expect_model_agrees(take script: Script, is_ordered: [Bool; 3]) {
  for client in 0..3 {
    if is_ordered[client] { script.setup.ordered.add(client) }
  }

  finished = run_quietly(script)
  ordered = finished.audit.requests.filter_map((id, record) => if is_ordered[record.client] {
    id
  } else {
    none
  })

  var model = Model { timeout: 1s, ordered }, live = List<SessionId>()
  for index, (entry, applied) in finished.audit.log {
    expect applied.expired.sorted() == live.filter(id => not model.is_live(id, entry.stamp))
    expect applied.dropped == applied.expired.flat_map(id => model.held(id))
    live.retain(id => model.is_live(id, entry.stamp))
    expect applied.outcome == model.apply(index + 1, entry.stamp, entry.command)
    live.retain(id => not model.closed.has(id))
    var released = List<Run>()
    for id in live { released += model.release(id, entry.stamp) }
    expect applied.released == released
    if entry.command is :open(_, _, _) { live.push(index + 1) }
  }

  for node in finished.cluster.nodes() {
    expect node.machine.items == model.items and node.machine.sessions.live.keys().sorted() == live
  }
}

test "every verdict and expiry matches a model that forgets nothing" (
  seed: Int,
  nodes: Few,
  window: Few,
  loss: Noise,
  repeat: Noise,
  is_ordered: [Bool; 3],
) {
  script = Chaos { seed, nodes, window, loss, repeat, timeout: 1s }.script()
  expect_model_agrees(script, is_ordered)
  expect_model_agrees(with_closes(script), is_ordered)
}
