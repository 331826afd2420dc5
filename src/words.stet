// How the trace and the summary word things.
import printf
import ./cluster { Step }
import ./commands { Verdict }
import ./edits { Answer, Edit }
import ./network { Party }
import ./node { ClientId, NodeId }

// Makes a script's text safe to print. Each control character or direction mark becomes U+FFFD.
pub fn safe_text(text: Str) -> Text { printf.replace_control_chars(text) }

// A table's cell differs from all other text in one way. It leaves out the three invisible marks
// that are common in Hebrew and Arabic numbers and dates, so that they take up no column.
pub fn safe_cell(text: Str) -> Text {
  safe_text(text.replace("\u{200e}", "").replace("\u{200f}", "").replace("\u{61c}", ""))
}

pub fn node(id: NodeId) -> Text { "n{id + 1}" }

pub fn nodes(ids: [NodeId]) -> Text { ids.map(id => node(id)).join(" ") }

pub fn request(names: [Text], client: ClientId, number: Int) -> Text { "{names[client]}#{number}" }

pub fn seconds(time: Duration) -> Text { "{time.ms() / 1000}.{(time.ms() % 1000).zero_pad(3)}" }

pub fn change(change: Edit) -> Text {
  match change {
    :append(item) => "append {item}"
    :insert(at, item) => "insert {at} {item}"
    :remove(at) => "remove {at}"
  }
}

pub fn answer(answer: Answer) -> Text {
  match answer {
    :added(at) => "added at {at}"
    :removed(item) => "removed {item}"
    :out_of_range(size) => "out of range for {size.with_noun("item", "items")}"
  }
}

pub table verdict_kind(verdict: Verdict) -> Str {
  :executed(_) => "executed"
  :replayed(_) => "replayed"
  :refused(_)  => "refused"
}

pub fn verdict_detail(verdict: Verdict) -> Text {
  match verdict {
    :executed(original) | :replayed(original) => answer(original)
    :refused(:expired) => "session expired"
    :refused(:already_received) => "reply already received"
  }
}

// The step as a script would have it.
pub fn step(names: [Text], step: Step) -> Text {
  match step {
    :enqueue(client, edit_made) => "{names[client]} {change(edit_made)}"
    :close(client) => "{names[client]} close"
    :wait(length) => "wait {length}"
    :elect(id) => "elect {node(id)}"
    :crash(id) => "crash {node(id)}"
    :restart(id) => "restart {node(id)}"
    :shift_clock(id, shift) => "clock {node(id)} {if shift < 0s { "" } else { "+" }}{shift}"
    :fault(:isolate(who)) => "isolate {party(names, who)}"
    :fault(:deafen(who)) => "deafen {party(names, who)}"
    :fault(:delay(who, length)) => "delay {party(names, who)} {length}"
    :fault(:partition(side)) => "partition {nodes(side)}"
    :fault(:loss(percent)) => "loss {percent}"
    :fault(:repeat(percent)) => "repeat {percent}"
    :heal => "heal"
    :settle => "settle"
  }
}

fn party(names: [Text], who: Party) -> Text {
  match who {
    :node(id) => node(id)
    :client(id) => names[id]
  }
}
