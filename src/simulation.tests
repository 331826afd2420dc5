// Whole runs with faults. The audit watches each one, and these tests then judge it in other ways.
import random
import ./chaos { Chaos }
import ./cluster { Outage, Setup }
import ./commands { RequestId, SessionId, Verdict }
import ./edits { Edit }
import ./network { Percent }
import ./node { NodeId }

pub type Few = Int where 1 <= it <= 5
pub type Noise = Percent where it <= 40
type TimeoutMs = Int where 200 <= it <= 2000

pub fn run_quietly(script: Script) -> Finished {
  run(script, (_, _, _) => {})
}

fn script_of(take setup: Setup, take steps: List<Step>) -> Script {
  client_names = List.filled_by(setup.clients, id => "c{id + 1}")
  Script { setup, client_names, steps }
}

// `random` makes up no closes, so this puts one after some of a script's steps.
pub fn with_closes(script: Script) -> Script {
  var rng = random.new(script.setup.seed), steps = List<Step>()
  for step in script.steps {
    steps.push(step)
    if rng.chance(0.2) { steps.push(:close(rng.below(script.setup.clients))) }
  }

  Script { ..script, steps }
}

// Each item is the index of its own step.
fn only_appends(chaos: Chaos) -> Script {
  var script = chaos.script()
  for index, edit step in script.steps {
    if step is :enqueue(client, _) { step = :enqueue(client, :append("{index}")) }
  }

  script
}

// This looks only at what a user can see: the answers that clients heard, and the final list.
test "an item that was added is there once, and one that was refused at most once" (
  seed: Int,
  nodes: Few,
  clients: Few,
  loss: Noise,
  ordered: Bool,
) {
  finished = run_quietly(only_appends(Chaos { seed, nodes, clients, loss, repeat: 30, ordered }))
  items = finished.cluster.nodes()[0].machine.items
  expect Set.of(items).size == items.size and finished.audit.requests.size == 40
  for _, record in finished.audit.requests {
    match record.received {
      some(:executed(:added(at)) | :replayed(:added(at))) => {
        expect record.change == :append(items[at])
      }
      else => { expect record.received == :refused(:expired) }
    }
  }
}

test "the final list has each ordered client's items in the order given, across its sessions" (
  seed: Int,
  nodes: Few,
  window: Few,
  loss: Noise,
  timeout_ms: TimeoutMs,
) {
  chaos = Chaos { seed, nodes, window, loss, repeat: 30, timeout: 1ms * timeout_ms, ordered: true }
  script = only_appends(chaos)
  var latest = List.filled(chaos.clients, 0)
  finished = run_quietly(script)
  for item in finished.cluster.nodes()[0].machine.items {
    index = item.to_int() else panic("each item is a number")
    :enqueue(client, _) = script.steps[index] else panic("each item names its step")
    expect index > latest[client]
    latest[client] = index
  }
}

test "with a long timeout, every request runs, and a session keeps at most a window of replies" (
  seed: Int,
  window: Few,
  loss: Noise,
  ordered: Bool,
) {
  var saved = Set<RequestId>()
  finished = run(Chaos { seed, window, loss, timeout: 1h, ordered }.script(), (_, event, audit) => {
    :applied(_, position, _, applied) = event else return
    if position <= audit.log.size { return }
    for id in applied.freed { saved.swap_remove(id) }

    // A held request counts too, since its reply is saved when it's released.
    if applied.outcome is :decided(id, :executed(_)) | :held(id, _) {
      saved.add(id)
      expect saved.count(other => other.session == id.session) <= window
    }
  })

  expect finished.audit.requests.count((_, record) => record.answer is not none) == 40
}

test "once the clients go quiet, every replica ends with an empty table" (
  seed: Int,
  ordered: Bool,
) {
  var script = Chaos { seed, ordered }.script()
  script.steps += [:settle, :wait(2500ms)]
  expect run_quietly(script).cluster.nodes().all(node => node.machine.sessions.live.is_empty())
}

// The tests above would show little if the made-up runs never reached the hard cases.
test "made-up runs have replays across leaders, and both kinds of refused retry" {
  var across_leaders = 0, expired_after_running = 0, late_copies = 0
  for seed in 1..=10 {
    audit = run_quietly(Chaos { seed }.script()).audit
    for _, record in audit.requests {
      (ran_at, :decided(:executed(_))) = record.history[0] else continue
      for (position, stage) in record.history[1..] {
        is_new_term = audit.log[position - 1].0.term > audit.log[ran_at - 1].0.term
        if stage is :decided(:replayed(_)) and is_new_term { across_leaders += 1 }
        if stage is :decided(:refused(:expired)) { expired_after_running += 1 }
        if stage is :decided(:refused(:already_received)) { late_copies += 1 }
      }
    }
  }

  expect across_leaders >= 5 and expired_after_running >= 5 and late_copies >= 5
}

test "made-up ordered runs have releases across leaders, repeated holds and drops" {
  var across_leaders = 0, held_again = 0, dropped = 0
  for seed in 1..=10 {
    audit = run_quietly(Chaos { seed, ordered: true }.script()).audit
    for _, record in audit.requests {
      (held_at, :held) = record.history[0] else continue
      holds = record.count(:held)
      if holds > 1 { held_again += 1 }
      dropped += record.count(:dropped)
      (ran_at, :decided(:executed(_))) = record.history[holds] else continue
      if audit.log[ran_at - 1].0.term > audit.log[held_at - 1].0.term { across_leaders += 1 }
    }
  }

  expect across_leaders >= 5 and held_again >= 5 and dropped >= 5
}

// model.tests takes the log's timestamps as given. These two tests hold them to the time that
// passed.
test "the log's time is never ahead of the fastest that any clock has been" (
  seed: Int,
  nodes: Few,
) {
  var rng = random.new(seed), steps = List<Step>()
  for _ in 0..40 {
    id = rng.below(nodes)
    steps.push(match rng.below(5) {
      0 => :elect(id)
      1 => :restart(id)
      2 => :enqueue(0, :append("tea"))
      else => :shift_clock(id, 1s * rng.between(-10, 10))
    })

    steps.push(:wait(1ms * rng.between(1, 300)))
  }

  var errors = List.filled(nodes, 0s), fastest = 0s
  _ = run(script_of(Setup { nodes, clients: 1, seed }, steps), (now, event, _) => {
    if event is :step(:shift_clock(id, shift)) {
      errors[id] += shift
      fastest = max(fastest, errors[id])
    }

    if event is :applied(_, _, entry, _) { expect entry.stamp <= Moment.epoch() + now + fastest }
  })
}

test "an idle session lasts no longer than its timeout, whoever leads and however slow the clocks" (
  seed: Int,
  nodes: Few,
) {
  var rng = random.new(seed)
  var steps = List.filled_by(nodes, id => Step.shift_clock(id, 1s * rng.between(-10, 10)))
  steps += [:enqueue(0, :append("tea")), :settle]
  for _ in 0..4 {
    id = rng.below(nodes)
    steps += [:shift_clock(id, -1s * rng.below(10)), :elect(id), :settle, :wait(500ms)]
  }

  finished = run_quietly(script_of(Setup { nodes, clients: 1, seed }, steps))
  expect finished.cluster.nodes().all(node => node.machine.sessions.live.is_empty())
}

test "with only edits, closes and waits, every edit runs, however long the pauses" (
  seed: Int,
  nodes: Few,
  clients: Few,
  window: Few,
  timeout_ms: TimeoutMs,
  is_ordered: [Bool; 5],
) {
  var rng = random.new(seed), steps = List<Step>()
  for _ in 0..20 {
    steps.push(:enqueue(rng.below(clients), :append("tea")))

    // Each pause is near a multiple of half the timeout, where a client's choice is closest.
    pause_ms = rng.below(4) * timeout_ms / 2 + rng.between(-50, 50)
    if pause_ms > 0 { steps.push(:wait(1ms * pause_ms)) }
  }

  var setup = Setup { nodes, clients, window, session_timeout: 1ms * timeout_ms, seed }
  for client in 0..clients {
    if is_ordered[client] { setup.ordered.add(client) }
  }

  script = script_of(setup, steps)
  for finished in [run_quietly(script), run_quietly(with_closes(script))] {
    expect finished.audit.requests.all((_, record) => record.received is some(:executed(_)))
    expect finished.cluster.nodes()[0].machine.items.size == 20
  }
}

// What can be seen of one client from outside, and so which sessions it may use.
type Onlooker {
  timeout: Duration,
  unfinished: Int = 0,
  quiet_since: Duration? = none,
  session: SessionId = 0,  // The latest one that it has used.
  has_left: Bool = true,   // It may send nothing more in that session.
  has_heard_expiry: Bool = false,
}

fn Onlooker.see_edit(edit self, now: Duration) {
  if @quiet_since.take() is some(since) and now >= since + @timeout / 2 { @has_left = true }
  @unfinished += 1
}

fn Onlooker.see_verdict(edit self, now: Duration, verdict: Verdict) {
  @unfinished -= 1
  if @unfinished == 0 { @quiet_since = now }
  if verdict == :refused(:expired) { @has_heard_expiry = true }
}

fn Onlooker.see_use(edit self, session: SessionId) {
  if session == @session {
    expect not @has_left
  } else {
    expect session > @session and (@has_left or @has_heard_expiry)
    self = Onlooker { ..self, session, has_left: false, has_heard_expiry: false }
  }
}

test "a client changes session after a long quiet, and otherwise only after an expiry" (
  seed: Int,
  window: Few,
  timeout_ms: TimeoutMs,
) {
  chaos = Chaos { seed, window, timeout: 1ms * timeout_ms }
  var onlookers = List.filled(chaos.clients, Onlooker { timeout: chaos.timeout })
  _ = run(chaos.script(), (now, event, _) => {
    match event {
      :step(:enqueue(client, _)) => onlookers[client].see_edit(now)
      :received(client, _, verdict) => onlookers[client].see_verdict(now, verdict)
      :sent(client, _, :request(RequestId { session, .. }, _, _) | :report(session, _)) =>
        onlookers[client].see_use(session)
      else => {}
    }
  })
}

// The list that these edits give if they're made one at a time.
fn intended_list(changes: [Edit]) -> List<Text> {
  var items = List<Text>()
  for change in changes { _ = edits.run(edit items, change) }
  items
}

test "twenty mixed edits from an ordered client give the intended list" (seed: Int) {
  steps =
    Chaos { seed, clients: 1, requests: 20 }.script().steps.filter(step => step is :enqueue(_, _))
  var script = script_of(Setup { clients: 1, seed }, steps)
  script.setup.ordered.add(0)
  finished = run_quietly(script)
  changes = steps.filter_map(step => if step is :enqueue(_, change) { change } else { none })
  expect finished.cluster.nodes()[0].machine.items == intended_list(changes)
  expect finished.audit.requests.all((_, record) => record.count(:held) <= 1)
}

// This goes by the script alone. The timeout is too long for any session to expire.
test "whatever the faults, a close costs no edit, and ends just the session of those before it" (
  seed: Int,
  nodes: Few,
  window: Few,
  loss: Noise,
  ordered: Bool,
) {
  chaos = Chaos { seed, nodes, window, loss, repeat: 30, timeout: 1h, ordered }
  script = with_closes(only_appends(chaos))
  finished = run_quietly(script)
  var session_of = Map<(Int, Int), SessionId>()
  for id, record in finished.audit.requests {
    expect record.received is some(:executed(_) | :replayed(_))
    session_of[(record.client, id.number)] = id.session
  }

  var numbers = List.filled(chaos.clients, 0), current = Map<Int, SessionId>()
  var closed = Set<SessionId>()
  for step in script.steps {
    if step is :enqueue(client, _) {
      numbers[client] += 1
      session = session_of[(client, numbers[client])]
      expect current.get_or_insert(client, session) == session and not closed.has(session)
    }

    if step is :close(client) and current.swap_remove(client) is some(session) {
      closed.add(session)
    }
  }

  expect Set.of(finished.audit.endings.keys()) == closed
  for node in finished.cluster.nodes() {
    expect node.machine.items.size == 40
    expect closed.all(session => not node.machine.sessions.live.has(session))
    expect current.all((_, session) => node.machine.sessions.live.has(session))
  }
}

test "made-up runs with closes have repeated ones, ones that come too late, and late copies" {
  var repeated = 0, too_late = 0, late_copies = 0
  for seed in 1..=10 {
    audit = run_quietly(with_closes(Chaos { seed, timeout: 1s }.script())).audit
    for (_, applied) in audit.log {
      match applied.outcome {
        :already_gone(id) if audit.endings[id].fate is :closed => repeated += 1
        :already_gone(_) => too_late += 1
        :decided(id, :refused(:expired)) if audit.endings[id.session].fate is :closed =>
          late_copies += 1
        else => {}
      }
    }
  }

  expect repeated >= 5 and too_late >= 5 and late_copies >= 5
}

type OutageMs = Int where 1 <= it <= 10_000

// The nodes beyond a partition could be a majority themselves, and then the work wouldn't wait.
type TotalOutage = Outage where it is not :partition

// The clients stay in touch with n1 throughout, and have no session until a majority is back.
test "an edit that waits out an outage runs, however long that lasts" (
  seed: Int,
  clients: Few,
  outage: TotalOutage,
  outage_ms: OutageMs,
  had_sessions: Bool,
) {
  var rng = random.new(seed), steps = List<Step>()
  appends = List.filled_by(clients, id => Step.enqueue(id, :append("tea")))
  if had_sessions { steps += appends + [:settle, :wait(3s)] }
  nodes = rng.between(2, 5)
  steps += outage.steps(List.filled_by(nodes, id => NodeId(id))[nodes / 2..])
  for step in appends { steps += [step, :wait(1ms * rng.between(1, 300))] }
  steps.push(:wait(1ms * outage_ms))
  finished = run_quietly(script_of(Setup { nodes, clients, seed }, steps))
  expect finished.cluster.nodes()[0].machine.items.size == clients * (1 + Int(had_sessions))
}
