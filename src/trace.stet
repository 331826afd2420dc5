// Tells the story of a run as it happens.
import ./audit { Audit }
import ./cluster { Event }
import ./commands { Applied, Command, RequestId, SessionId, Verdict }
import ./edits { Edit }
import ./node { ClientId, Entry, NodeId }
import ./words

// The lines for an event, given the audit of all that came before it. A log entry is told once,
// when it commits. An expiry or a close is told for each replica, so that a reader can compare
// their positions.
pub fn lines(event: Event, audit: Audit, names: [Text]) -> List<Text> {
  match event {
    :step(step) => ["> {words.step(names, step)}"]
    :elected(node, term) => ["{words.node(node)} leads term {term}"]
    :sent(client, node, command) => [
      "{names[client]} {sending(command, audit)} to {words.node(node)}",
    ]
    :received(client, id, verdict) => [
      "{names[client]} hears #{id.number}: {words.verdict_detail(verdict)}",
    ]
    :applied(node, position, entry, applied) => {
      var news = applied.expired
        .filter(session => not has_ended_on(audit, session, node))
        .map(session => expiry_text(node, session, position, applied.dropped))
      if applied.outcome is :closed(session) and not has_ended_on(audit, session, node) {
        news.push("{words.node(node)} closes session {session} at log {position}")
      }

      if position <= audit.log.size { return news }
      stamp = words.seconds(entry.stamp - Moment.epoch())
      entry_lines(entry, applied, names).map(line => "log {position} [{stamp}] {line}") + news
    }
  }
}

fn has_ended_on(audit: Audit, session: SessionId, node: NodeId) -> Bool {
  audit.endings.get(session) is some(ending) and ending.replicas.has(node)
}

fn expiry_text(node: NodeId, session: SessionId, position: Size, dropped: [RequestId]) -> Text {
  text = "{words.node(node)} expires session {session} at log {position}"
  own = dropped.filter(id => id.session == session)
  if own.is_empty() { text } else { "{text}, dropping {numbers(own)}" }
}

fn sending(command: Command, audit: Audit) -> Text {
  match command {
    :tick => panic("only a leader makes a tick")
    :open(_, _, _) => "sends open"
    :report(_, _) => "sends a receipt"
    :close(_) => "sends close"
    :request(id, _, _) => "{if audit.requests.has(id) { "resends" } else { "sends" }} #{id.number}"
  }
}

// The entry's own line, and then one for each request that it released.
fn entry_lines(entry: Entry, applied: Applied, names: [Text]) -> List<Text> {
  client: ClientId = entry.client else return ["tick"]
  var text = match (entry.command, applied.outcome) {
    (_, :opened(session, _)) => "{names[client]} opens session {session}"
    (_, :closed(session)) => "{names[client]} closes session {session}"
    (_, :already_gone(session)) => "{names[client]} closes session {session}: already gone"
    (:request(_, change, _), :decided(id, verdict)) =>
      request_text(names, client, id, change, verdict_text(verdict))
    (:request(_, change, _), :held(id, waiting_for)) =>
      request_text(names, client, id, change, "HELD, waiting for #{waiting_for}")
    else => "receipt from {names[client]}"
  }

  if not applied.freed.is_empty() { text.add("; frees {numbers(applied.freed)}") }
  var told: List<Text> = [text]
  for run in applied.released {
    told.push(request_text(names, client, run.id, run.change, verdict_text(:executed(run.answer))))
  }

  told
}

fn request_text(names: [Text], client: ClientId, id: RequestId, change: Edit, fate: Str) -> Text {
  "{words.request(names, client, id.number)} {words.change(change)}: {fate}"
}

fn verdict_text(verdict: Verdict) -> Text {
  "{words.verdict_kind(verdict).upper_ascii()}, {words.verdict_detail(verdict)}"
}

fn numbers(ids: [RequestId]) -> Text { ids.map(id => "#{id.number}").join(" ") }
