// What became of each request, each session and the list, once a run has settled.
import unicode
import ./audit { Audit, Record, Stage }
import ./commands { SessionId }
import ./machine { Machine }
import ./words

const max_column_width = 60

// `state` is any replica's, since the audit has found that they're all the same.
pub fn text(audit: Audit, state: Machine, names: [Text]) -> Text {
  [requests(audit, names), sessions(audit, state, names), totals(audit, state)].join("\n")
}

fn requests(audit: Audit, names: [Text]) -> Text {
  var rows: List<List<Text>> = [["request", "edit", "in the log", "client heard"]]
  for request in audit.requests.entry_list()
      .sorted_by(each => (each.value.client, each.key.number)) {
    record = request.value
    heard = record.received else panic("a settled client has a verdict for every request")
    rows.push([
      words.request(names, record.client, request.key.number),
      words.change(record.change),
      history(record),
      words.verdict_detail(heard),
    ])
  }

  lined_up(rows)
}

// Such as "held at 5 6, executed at 8, replayed at 9".
fn history(record: Record) -> Text {
  var text = "", previous = ""
  for (position, stage) in record.history {
    word = stage_word(stage)
    if word != previous {
      if not text.is_empty() { text.add(", ") }
      text.add("{word} at")
      previous = word
    }

    text.add(" {position}")
  }

  text
}

table stage_word(stage: Stage) -> Str {
  :held             => "held"
  :dropped          => "dropped"
  :decided(verdict) => words.verdict_kind(verdict)
}

fn sessions(audit: Audit, state: Machine, names: [Text]) -> Text {
  var rows: List<List<Text>> = [["session", "client", "state"]]
  for (entry, applied) in audit.log {
    if applied.outcome is :opened(id, _) and entry.client is some(client) {
      rows.push(["{id}", names[client], session_state(audit, state, id)])
    }
  }

  lined_up(rows)
}

fn session_state(audit: Audit, state: Machine, id: SessionId) -> Text {
  if audit.endings.get(id) is some(ending) {
    replicas = words.nodes(ending.replicas.keys().sorted())
    return "{ending.fate.name} at {ending.position} on {replicas}"
  }

  "live, with {state.sessions.live[id].replies.size.with_noun("saved reply", "saved replies")}"
}

fn totals(audit: Audit, state: Machine) -> Text {
  requested = audit.requests.size.with_noun("request", "requests")
  copies =
    audit.log.count(((entry, _)) => entry.command is :request(_, _, _)).with_noun("copy", "copies")
  """
    The list on every replica: [{words.safe_text(state.items.join(", "))}]
    {requested}, {copies} in the log: {verdict_totals(audit)}.
    {held_totals(audit)}Every rule held.

    """
}

fn verdict_totals(audit: Audit) -> Text {
  var executed = 0, replayed = 0, refused = 0
  for _, record in audit.requests {
    for (_, stage) in record.history {
      match stage {
        :decided(:executed(_)) => executed += 1
        :decided(:replayed(_)) => replayed += 1
        :decided(:refused(_)) => refused += 1
        :held | :dropped => {}
      }
    }
  }

  "{executed.with_commas()} executed, {replayed.with_commas()} replayed, "
    + "{refused.with_commas()} refused"
}

// A whole line, or nothing if no client is ordered.
fn held_totals(audit: Audit) -> Text {
  if audit.ordered.is_empty() { return "" }
  held = audit.requests.values().filter(record => record.count(:held) > 0)
  executed = held.count(record => record.answer is not none).with_commas()
  dropped = held.count(record => record.count(:dropped) > 0).with_commas()
  "{held.size.with_noun("request", "requests")} held: {executed} executed, {dropped} dropped.\n"
}

// A cell that's too wide for a column pushes only the rest of its own row to the right. Otherwise
// one long row would pad every other.
fn lined_up(take rows: List<List<Text>>) -> Text {
  var widths = List.filled(rows[0].size, 0)
  for edit row in rows {
    for column, edit cell in row {
      if cell.chars.any(c => c.is_unsafe_to_print()) { cell = words.safe_cell(cell) }
      width = unicode.display_width(cell)
      if width <= max_column_width { widths[column] = max(widths[column], width) }
    }
  }

  var text = ""
  for row in rows {
    last = row.size - 1
    for column in 0..last {
      text.add(unicode.pad_end(row[column], widths[column]))
      text.add("  ")
    }

    text.add("{row[last]}\n")
  }

  text
}
