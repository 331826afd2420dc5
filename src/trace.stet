// Tells the story of a run as it happens.
import ./audit { Audit }
import ./cluster { Event }
import ./machine { Applied, Command, SessionId }
import ./node { ClientId, Entry, NodeId }
import ./words

// The lines for an event, given the audit of all that came before it. A log entry is told once,
// when it commits. An expiry is told for each replica, so that a reader can compare their
// positions.
pub fn lines(event: Event, audit: Audit, names: [Text]) -> List<Text> {
  match event {
    :step(step) => ["> {words.step(names, step)}"]
    :elected(node, term) => ["{words.node(node)} leads term {term}"]
    :sent(client, node, command) => [
      "{names[client]} {sending(command, audit)} to {words.node(node)}",
    ]
    :received(client, id, verdict) => [
      "{names[client]} hears #{id.number}: {words.verdict_detail(verdict)}",
    ]
    :applied(node, position, entry, applied) => {
      news = applied.expired
        .filter(session => not has_expired_on(audit, session, node))
        .map(session => "{words.node(node)} expires session {session} at log {position}")
      if position <= audit.log.size { return news }
      stamp = words.seconds(entry.stamp - Moment.epoch())
      ["log {position} [{stamp}] {entry_text(entry, applied, names)}"] + news
    }
  }
}

fn has_expired_on(audit: Audit, session: SessionId, node: NodeId) -> Bool {
  audit.expiries.get(session) is some(expiry) and expiry.replicas.has(node)
}

fn sending(command: Command, audit: Audit) -> Text {
  match command {
    :tick => panic("only a leader makes a tick")
    :open(_, _, _) => "sends open"
    :report(_, _) => "sends a receipt"
    :request(id, _, _) => "{if audit.requests.has(id) { "resends" } else { "sends" }} #{id.number}"
  }
}

fn entry_text(entry: Entry, applied: Applied, names: [Text]) -> Text {
  client: ClientId = entry.client else return "tick"
  text = match (entry.command, applied.outcome) {
    (_, :opened(session, _)) => "{names[client]} opens session {session}"
    (:request(_, change, _), :decided(id, verdict)) => {
      request = "{words.request(names, client, id.number)} {words.change(change)}"
      "{request}: {words.verdict_kind(verdict).upper_ascii()}, {words.verdict_detail(verdict)}"
    }
    else => "receipt from {names[client]}"
  }

  if applied.freed.is_empty() { return text }
  "{text}; frees {applied.freed.map(id => "#{id.number}").join(" ")}"
}
