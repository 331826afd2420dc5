// What became of each request, each session and the list, once a run has settled.
import printf
import unicode
import ./audit { Audit, Record }
import ./machine { Machine, SessionId }
import ./words

// `state` is any replica's, since the audit has found that they're all the same.
pub fn text(audit: Audit, state: Machine, names: [Text]) -> Text {
  [requests(audit, names), sessions(audit, state, names), totals(audit, state)].join("\n")
}

fn requests(audit: Audit, names: [Text]) -> Text {
  var rows: List<List<Text>> = [["request", "edit", "in the log", "client heard"]]
  for request in audit.requests.entry_list()
      .sorted_by(each => (each.value.client, each.key.number)) {
    record = request.value
    heard = record.received else panic("a settled client has a verdict for every request")
    rows.push([
      words.request(names, record.client, request.key.number),
      words.change(record.change),
      history(record),
      words.verdict_detail(heard),
    ])
  }

  unicode.format_table(rows, [])
}

// Such as "held at 5 6, executed at 8, replayed at 9". No copy is held once another has had a
// verdict.
fn history(record: Record) -> Text {
  var text = "", previous = ""
  if not record.held_at.is_empty() {
    text.add("held at {record.held_at.map(at => "{at}").join(" ")}")
  }

  if record.dropped_at is some(position) { text.add(", dropped at {position}") }
  for (position, verdict) in record.verdicts {
    kind = words.verdict_kind(verdict)
    if kind != previous {
      text.add("{if text.is_empty() { "" } else { ", " }}{kind} at")
    }

    text.add(" {position}")
    previous = kind
  }

  text
}

fn sessions(audit: Audit, state: Machine, names: [Text]) -> Text {
  var rows: List<List<Text>> = [["session", "client", "state"]]
  for (entry, applied) in audit.log {
    if applied.outcome is :opened(id, _) and entry.client is some(client) {
      rows.push(["{id}", names[client], session_state(audit, state, id)])
    }
  }

  unicode.format_table(rows, [])
}

fn session_state(audit: Audit, state: Machine, id: SessionId) -> Text {
  if audit.endings.get(id) is some(ending) {
    replicas = words.nodes(ending.replicas.keys().sorted())
    return "{ending.fate.name} at {ending.position} on {replicas}"
  }

  "live, with {state.sessions[id].replies.size.with_noun("saved reply", "saved replies")}"
}

fn totals(audit: Audit, state: Machine) -> Text {
  verdicts =
    audit.requests.values().flat_map(record => record.verdicts.map(((_, verdict)) => verdict))
  counts = ["executed", "replayed", "refused"]
    .map(
      kind => "{verdicts.count(verdict => words.verdict_kind(verdict) == kind).with_commas()} {kind}"
    )
    .join(", ")
  requested = audit.requests.size.with_noun("request", "requests")
  copies =
    audit.log.count(((entry, _)) => entry.command is :request(_, _, _)).with_noun("copy", "copies")
  """
    The list on every replica: [{printf.replace_control_chars(state.items.join(", "))}]
    {requested}, {copies} in the log: {counts}.
    {held_totals(audit)}Every rule held.

    """
}

// A whole line, or nothing if no client is ordered.
fn held_totals(audit: Audit) -> Text {
  if audit.ordered.is_empty() { return "" }
  held = audit.requests.values().filter(record => not record.held_at.is_empty())
  executed = held.count(record => record.answer() is not none).with_commas()
  dropped = held.count(record => record.dropped_at is not none).with_commas()
  "{held.size.with_noun("request", "requests")} held: {executed} executed, {dropped} dropped.\n"
}
