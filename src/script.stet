// Reads a script: some settings, and then one step on each line. README.md lists them.
import time
import ./client { Window }
import ./cluster { Count, Setup, Step }
import ./edits { Edit }
import ./network { Party, Percent }
import ./node { ClientId, NodeId }

// A Moment ends after about 18,000 years. A log that got there would never expire another session.
const max_clock_shifts = 24h * 365 * 10_000

const byte_order_mark = "\u{feff}"

pub data Script { setup: Setup, client_names: List<Text>, steps: List<Step> }

pub data Invalid { line: Int, message: Text }

data Mistake { message: Text }

// The words that can begin a line, apart from a client's name.
table Keyword | usage: Str {
  nodes       | "nodes COUNT"
  clients     | "clients NAME..."
  window      | "window COUNT"
  timeout     | "timeout DURATION"
  seed        | "seed NUMBER"
  ordered     | "ordered NAME..."
  wait        | "wait DURATION"
  elect       | "elect NODE"
  crash       | "crash NODE"
  restart     | "restart NODE"
  clock       | "clock NODE SHIFT"
  isolate     | "isolate WHO"
  deafen      | "deafen WHO"
  delay       | "delay WHO DURATION"
  partition   | "partition NODE..."
  loss        | "loss PERCENT"
  repeat      | "repeat PERCENT"
  heal        | "heal"
  settle      | "settle"
}

pub fn parse(source: [u8]) -> Script {
  var script = Script { setup: Setup { clients: 0 }, client_names: [], steps: [] }
  var clock_shifts = 0s
  body = source.strip_prefix(byte_order_mark) else source
  for index, line in body.split('\n').list() {
    text = line.utf8() else fail Invalid { line: index + 1, message: "expected UTF-8" }
    words = text.words().list()
    comment = words.find_where(word => word.starts_with("#")) else words.size
    script.add_line(words[..comment], edit clock_shifts) catch mistake {
      fail Invalid { line: index + 1, message: mistake.message }
    }
  }

  script
}

// `clock_shifts` adds up the size of every shift so far.
fn Script.add_line(edit self, words: [Str], edit clock_shifts: Duration) {
  first = words.first() else return
  if @find_client(first) is some(client) {
    @steps.push(match words[1..] {
      ["close"] => :close(client)
      ["close", extra, ..] => fail mistake(extra, "nothing after `close`")
      else => :enqueue(client, parse_edit(words[1..]))
    })

    return
  }

  keyword = Keyword.from_name(first) else fail mistake(first, "a setting, a step or a client")
  if keyword is :nodes | :clients | :window | :timeout | :seed | :ordered
      and not @steps.is_empty() {
    fail Mistake { message: "settings go before the first step" }
  }

  match (keyword, words[1..]) {
    (:nodes, [count]) =>
      @setup.nodes = Count.of(number(count)) else fail mistake(count, "1 or more")
    (:clients, [_, ..]) => for name in words[1..] { @add_client(name) }
    (:window, [count]) =>
      @setup.window = Window.of(number(count)) else fail mistake(count, "1 or more")
    (:timeout, [length]) => @setup.session_timeout = duration(length)
    (:seed, [seed]) => @setup.seed = number(seed)
    (:ordered, [_, ..]) => for name in words[1..] {
      client = @find_client(name) else fail mistake(name, "a client")
      @setup.ordered.add(client)
    }
    else => {
      step = @parse_step(keyword, words[1..])
      if step is :shift_clock(_, shift) { clock_shifts += shift.abs() }
      if clock_shifts > max_clock_shifts {
        fail Mistake { message: "clocks can shift by 10,000 years in all" }
      }

      @steps.push(step)
    }
  }
}

fn Script.parse_step(self, keyword: Keyword, operands: [Str]) -> Step {
  match (keyword, operands) {
    (:wait, [length]) => :wait(duration(length))
    (:elect, [name]) => :elect(@node(name))
    (:crash, [name]) => :crash(@node(name))
    (:restart, [name]) => :restart(@node(name))
    (:clock, [name, shift]) => :shift_clock(@node(name), signed_duration(shift))
    (:isolate, [name]) => :fault(:isolate(@party(name)))
    (:deafen, [name]) => :fault(:deafen(@party(name)))
    (:delay, [name, length]) => :fault(:delay(@party(name), duration(length)))
    (:partition, [_, ..]) => :fault(:partition(operands.map(name => @node(name))))
    (:loss, [share]) => :fault(:loss(percent(share)))
    (:repeat, [share]) => :fault(:repeat(percent(share)))
    (:heal, []) => :heal
    (:settle, []) => :settle
    else => fail Mistake { message: "expected `{keyword.usage}`" }
  }
}

fn parse_edit(words: [Str]) -> Edit {
  match words {
    ["append", _, ..] => :append(words[1..].join(" "))
    ["insert", at, _, ..] => :insert(index(at), words[2..].join(" "))
    ["remove", at] => :remove(index(at))
    else => fail Mistake {
      message: "expected `append ITEM`, `insert INDEX ITEM` or `remove INDEX`",
    }
  }
}

fn Script.add_client(edit self, name: Str) {
  is_taken = @client_names.has(name) or Keyword.from_name(name) is not none
  if is_taken or node_number(name) is not none { fail mistake(name, "a name that's free") }
  @client_names.push(name)
  @setup.clients = @client_names.size
}

fn Script.find_client(self, name: Str) -> ClientId? { @client_names.find(name) }

// Nodes are named n1, n2 and so on.
fn node_number(name: Str) -> Int? { (try name.strip_prefix("n")).parse_digits(10) }

fn Script.node(self, name: Str) -> NodeId {
  if node_number(name) is some(n) and 1 <= n <= @setup.nodes { return n - 1 }
  fail mistake(name, "a node from n1 to n{@setup.nodes}")
}

fn Script.party(self, name: Str) -> Party {
  if node_number(name) is not none { return :node(@node(name)) }
  :client(@find_client(name) else fail mistake(name, "a node or a client"))
}

fn number(word: Str) -> Int { word.to_int() else fail mistake(word, "a whole number") }

fn index(word: Str) -> Size {
  Size.of(number(word)) else fail mistake(word, "an index, from 0")
}

fn percent(word: Str) -> Percent {
  Percent.of(number(word)) else fail mistake(word, "a number from 0 to 100")
}

fn signed_duration(word: Str) -> Duration {
  time.parse_duration(word) else fail mistake(word, "a duration, such as 250ms or 2s")
}

fn duration(word: Str) -> Duration {
  length = signed_duration(word)
  if length <= 0s { fail mistake(word, "a duration above zero") }
  length
}

fn mistake(word: Str, wanted: Str) -> Mistake {
  Mistake { message: "expected {wanted}, but found `{word}`" }
}
