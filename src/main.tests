// These tests run the real main on a simulated machine.
import random
import unicode
import server/scenarios { CommandResult, run_command, write_file }

const examples = embed "../examples/"
const expected = embed "../test/expected/"

pub fn with_tool(scene: fn()) { scenarios.run(main, autostart: false, scene) }

pub fn expect_summary(source: Str, summary: Str) {
  with_tool(() => {
    expect run_command("--quiet play -", input: source) == CommandResult { stdout: summary }
  })
}

// The trace's lines that have one of these words, without their times.
pub fn traced(source: Str, wanted: [Str]) -> List<Text> {
  var found = List<Text>()
  with_tool(() => {
    for line in run_command("play -", input: source).stdout.lines() {
      if wanted.any(word => line.contains(word)) { found.push(line[9..]) }
    }
  })

  found
}

test "each example prints its story" with scenarios {
  (name, source) = examples[each(0..examples.size)]
  (_, output) = expected.first_where(((each_name, _)) => each_name == name.replace(".txt", ".out"))
    else panic("every example has its output in test/expected")
  with_tool(() => {
    write_file("script", source)
    expect run_command("play script") == CommandResult { stdout: output.utf8_lossy() }
  })
}

test "an item can't send escapes to the terminal" with scenarios {
  with_tool(() => {
    output = run_command("play -", input: "clients ann\r\nann append \u{1b}[2J\r\n").stdout
    expect output.contains("ann#1 append \u{fffd}[2J: EXECUTED") and not output.contains("\u{1b}")
  })
}

test "the first edit after an outage runs, in the session of its client's last open"
    with scenarios {
  source = """
    clients ann
    crash n2
    crash n3
    ann append milk
    wait 9400ms
    """
  summary = """
    request  edit         in the log      client heard
    ann#1    append milk  executed at 14  added at 0

    session  client  state
    2        ann     expired at 5 on n1 n2 n3
    3        ann     expired at 6 on n1 n2 n3
    4        ann     expired at 7 on n1 n2 n3
    5        ann     expired at 8 on n1 n2 n3
    6        ann     expired at 9 on n1 n2 n3
    7        ann     expired at 10 on n1 n2 n3
    8        ann     expired at 11 on n1 n2 n3
    9        ann     expired at 12 on n1 n2 n3
    10       ann     expired at 13 on n1 n2 n3
    11       ann     live, with 0 saved replies
    12       ann     live, with 0 saved replies

    The list on every replica: [milk]
    1 request, 1 copy in the log: 1 executed, 0 replayed, 0 refused.
    Every rule held.

    """
  expect_summary(source, summary)
}

test "an ordered client's edits run after an outage that outlasts its session" with scenarios {
  source = """
    clients ann
    ordered ann
    window 1
    ann append a
    wait 3s
    crash n2
    crash n3
    ann append b
    ann remove 0
    wait 4s
    """
  summary = """
    request  edit      in the log      client heard
    ann#1    append a  executed at 3   added at 0
    ann#2    append b  executed at 12  added at 1
    ann#3    remove 0  executed at 13  removed a

    session  client  state
    2        ann     expired at 5 on n1 n2 n3
    6        ann     expired at 9 on n1 n2 n3
    7        ann     expired at 10 on n1 n2 n3
    8        ann     expired at 11 on n1 n2 n3
    9        ann     live, with 0 saved replies
    10       ann     live, with 0 saved replies

    The list on every replica: [b]
    3 requests, 3 copies in the log: 3 executed, 0 replayed, 0 refused.
    0 requests held: 0 executed, 0 dropped.
    Every rule held.

    """
  expect_summary(source, summary)
}

test "each client gets the session of its own last open" with scenarios {
  source = """
    clients ann bo
    crash n2
    crash n3
    ann append milk
    wait 50ms
    bo append eggs
    wait 3950ms
    delay bo 100ms
    restart n2
    wait 500ms
    """
  summary = """
    request  edit         in the log      client heard
    ann#1    append milk  executed at 13  added at 0
    bo#1     append eggs  executed at 15  added at 1

    session  client  state
    2        ann     expired at 8 on n1 n2 n3
    3        bo      expired at 8 on n1 n2 n3
    4        ann     expired at 10 on n1 n2 n3
    5        bo      expired at 10 on n1 n2 n3
    6        ann     expired at 12 on n1 n2 n3
    7        bo      expired at 12 on n1 n2 n3
    8        ann     live, with 0 saved replies
    9        bo      live, with 0 saved replies
    10       ann     live, with 0 saved replies
    11       bo      live, with 0 saved replies

    The list on every replica: [milk, eggs]
    2 requests, 2 copies in the log: 2 executed, 0 replayed, 0 refused.
    Every rule held.

    """
  expect_summary(source, summary)
}

test "the session of a client's last open may have expired too" with scenarios {
  source = """
    clients ann
    crash n2
    crash n3
    ann append milk
    wait 1s
    isolate ann
    wait 3s
    """
  summary = """
    request  edit         in the log    client heard
    ann#1    append milk  refused at 5  session expired

    session  client  state
    2        ann     expired at 4 on n1 n2 n3
    3        ann     expired at 4 on n1 n2 n3

    The list on every replica: []
    1 request, 1 copy in the log: 0 executed, 0 replayed, 1 refused.
    Every rule held.

    """
  expect_summary(source, summary)
}

test "a cell of 60 columns widens its column, and one of 61 pushes only its own row"
    with scenarios {
  source = """
    clients ann
    window 1
    ann append aaaaaaaaaaaaaaaaaaaaaaaaaaaaaaaaaaaaaaaaaaaaaaaaaaaaa
    ann append bbbbbbbbbbbbbbbbbbbbbbbbbbbbbbbbbbbbbbbbbbbbbbbbbbbbbb
    ann append tea
    """
  summary = """
    request  edit                                                          in the log     client heard
    ann#1    append aaaaaaaaaaaaaaaaaaaaaaaaaaaaaaaaaaaaaaaaaaaaaaaaaaaaa  executed at 3  added at 0
    ann#2    append bbbbbbbbbbbbbbbbbbbbbbbbbbbbbbbbbbbbbbbbbbbbbbbbbbbbbb  executed at 4  added at 1
    ann#3    append tea                                                    executed at 5  added at 2

    session  client  state
    2        ann     live, with 0 saved replies

    The list on every replica: [aaaaaaaaaaaaaaaaaaaaaaaaaaaaaaaaaaaaaaaaaaaaaaaaaaaaa, bbbbbbbbbbbbbbbbbbbbbbbbbbbbbbbbbbbbbbbbbbbbbbbbbbbbbb, tea]
    3 requests, 3 copies in the log: 3 executed, 0 replayed, 0 refused.
    Every rule held.

    """
  expect_summary(source, summary)
}

test "a long history pushes only its own row" with scenarios {
  source = """
    nodes 1
    clients ann bo
    timeout 1h
    ann append a
    settle
    bo append b
    settle
    deafen bo
    bo append c
    wait 5s
    """
  summary = """
    request  edit      in the log     client heard
    ann#1    append a  executed at 3  added at 0
    bo#1     append b  executed at 6  added at 1
    bo#2     append c  executed at 8, replayed at 9 10 11 12 13 14 15 16 17 18 19 20 21 22 23 24 25  added at 2

    session  client  state
    2        ann     live, with 0 saved replies
    5        bo      live, with 0 saved replies

    The list on every replica: [a, b, c]
    3 requests, 20 copies in the log: 3 executed, 17 replayed, 0 refused.
    Every rule held.

    """
  expect_summary(source, summary)
}

test "a long name pushes only its own row, in both tables" with scenarios {
  source = """
    clients ann nxxxxxxxxxxxxxxxxxxxxxxxxxxxxxxxxxxxxxxxxxxxxxxxxxxxxxxxxxxxx
    ann append a
    settle
    nxxxxxxxxxxxxxxxxxxxxxxxxxxxxxxxxxxxxxxxxxxxxxxxxxxxxxxxxxxxx append b
    """
  summary = """
    request  edit      in the log     client heard
    ann#1    append a  executed at 3  added at 0
    nxxxxxxxxxxxxxxxxxxxxxxxxxxxxxxxxxxxxxxxxxxxxxxxxxxxxxxxxxxxx#1  append b  executed at 6  added at 1

    session  client  state
    2        ann     live, with 0 saved replies
    5        nxxxxxxxxxxxxxxxxxxxxxxxxxxxxxxxxxxxxxxxxxxxxxxxxxxxxxxxxxxxx  live, with 0 saved replies

    The list on every replica: [a, b]
    2 requests, 2 copies in the log: 2 executed, 0 replayed, 0 refused.
    Every rule held.

    """
  expect_summary(source, summary)
}

// Checks the gap after each cell of a table, none of whose cells holds two spaces in a row.
fn expect_lined_up(text: Str) {
  lines = text.lines()
  rows =
    lines.map(line => line.split_text("  ").map(cell => cell.trim()).filter(cell => cell != ""))
  for at, row in rows {
    var rest = lines[at]
    for column, cell in row[..row.size - 1] {
      after = rest.strip_prefix(cell) else panic("the cells came from this line")
      rest = after.trim_start()
      widths = rows.map(other => unicode.display_width(other[column]))
      widest = widths.filter(width => width <= 60).max() else panic("a heading is narrow")
      expect after.size - rest.size == if widths[at] > 60 { 2 } else { 2 + widest - widths[at] }
    }

    expect rest == row[row.size - 1]
  }
}

test "in both tables, a column fits its cells of up to 60 columns, and no wider one" (seed: Int)
    with scenarios {
  var rng = random.new(seed), source = "nodes 1\n", steps = ""
  for id in 0..4 {
    name = "c{id}{"x".repeat(rng.below(2) * rng.between(50, 65))}"
    item = "i{"茶".repeat(rng.below(2) * rng.between(20, 30))}{"e\u{301}".repeat(rng.below(3))}"
    source.add("clients {name}\n")
    steps.add("{name} append {item}\nsettle\ndeafen {name}\n{name} remove 0\n")
    steps.add("wait {rng.below(8000)}ms\n")
  }

  with_tool(() => {
    result = run_command("--quiet play -", input: source + steps)
    [requests, sessions, _] = result.stdout.split_text("\n\n").list() else panic("three parts")
    expect_lined_up(requests)
    expect_lined_up(sessions)
  })
}

test "a table leaves out invisible direction marks, and doesn't count them" with scenarios {
  source = "nodes 1\nclients ann\nann append a\u{200f}b\u{7}c\n"
  with_tool(() => {
    expect run_command("--quiet play -", input: source).stdout.lines()[..2] == [
      "request  edit         in the log     client heard",
      "ann#1    append ab\u{fffd}c  executed at 3  added at 0",
    ]
  })
}
