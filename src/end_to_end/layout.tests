// How the summary's tables line up, and how other people's text is made safe to print.
import random
import unicode
import server/scenarios { run_command }
import ../main { expect_summary, with_tool }

// Checks the gap after each cell of a table, none of whose cells holds two spaces in a row.
fn expect_lined_up(text: Str) {
  lines = text.lines()
  rows =
    lines.map(line => line.split_text("  ").map(cell => cell.trim()).filter(cell => cell != ""))
  for at, row in rows {
    var rest = lines[at]
    for column, cell in row[..row.size - 1] {
      after = rest.strip_prefix(cell) else panic("the cells came from this line")
      rest = after.trim_start()
      widths = rows.map(other => unicode.display_width(other[column]))
      widest = widths.filter(width => width <= 60).max() else panic("a heading is narrow")
      expect after.size - rest.size == if widths[at] > 60 { 2 } else { 2 + widest - widths[at] }
    }

    expect rest == row[row.size - 1]
  }
}

test "a cell of 60 columns widens its column, and one of 61 pushes only its own row"
    with scenarios {
  source = """
    clients ann
    window 1
    ann append aaaaaaaaaaaaaaaaaaaaaaaaaaaaaaaaaaaaaaaaaaaaaaaaaaaaa
    ann append bbbbbbbbbbbbbbbbbbbbbbbbbbbbbbbbbbbbbbbbbbbbbbbbbbbbbb
    ann append tea
    """
  summary = """
    request  edit                                                          in the log     client heard
    ann#1    append aaaaaaaaaaaaaaaaaaaaaaaaaaaaaaaaaaaaaaaaaaaaaaaaaaaaa  executed at 3  added at 0
    ann#2    append bbbbbbbbbbbbbbbbbbbbbbbbbbbbbbbbbbbbbbbbbbbbbbbbbbbbbb  executed at 4  added at 1
    ann#3    append tea                                                    executed at 5  added at 2

    session  client  state
    2        ann     live, with 0 saved replies

    The list on every replica: [aaaaaaaaaaaaaaaaaaaaaaaaaaaaaaaaaaaaaaaaaaaaaaaaaaaaa, bbbbbbbbbbbbbbbbbbbbbbbbbbbbbbbbbbbbbbbbbbbbbbbbbbbbbb, tea]
    3 requests, 3 copies in the log: 3 executed, 0 replayed, 0 refused.
    Every rule held.

    """
  expect_summary(source, summary)
}

test "a long history pushes only its own row" with scenarios {
  source = """
    nodes 1
    clients ann bo
    timeout 1h
    ann append a
    settle
    bo append b
    settle
    deafen bo
    bo append c
    wait 5s
    """
  summary = """
    request  edit      in the log     client heard
    ann#1    append a  executed at 3  added at 0
    bo#1     append b  executed at 6  added at 1
    bo#2     append c  executed at 8, replayed at 9 10 11 12 13 14 15 16 17 18 19 20 21 22 23 24 25  added at 2

    session  client  state
    2        ann     live, with 0 saved replies
    5        bo      live, with 0 saved replies

    The list on every replica: [a, b, c]
    3 requests, 20 copies in the log: 3 executed, 17 replayed, 0 refused.
    Every rule held.

    """
  expect_summary(source, summary)
}

test "a long name pushes only its own row, in both tables" with scenarios {
  source = """
    clients ann nxxxxxxxxxxxxxxxxxxxxxxxxxxxxxxxxxxxxxxxxxxxxxxxxxxxxxxxxxxxx
    ann append a
    settle
    nxxxxxxxxxxxxxxxxxxxxxxxxxxxxxxxxxxxxxxxxxxxxxxxxxxxxxxxxxxxx append b
    """
  summary = """
    request  edit      in the log     client heard
    ann#1    append a  executed at 3  added at 0
    nxxxxxxxxxxxxxxxxxxxxxxxxxxxxxxxxxxxxxxxxxxxxxxxxxxxxxxxxxxxx#1  append b  executed at 6  added at 1

    session  client  state
    2        ann     live, with 0 saved replies
    5        nxxxxxxxxxxxxxxxxxxxxxxxxxxxxxxxxxxxxxxxxxxxxxxxxxxxxxxxxxxxx  live, with 0 saved replies

    The list on every replica: [a, b]
    2 requests, 2 copies in the log: 2 executed, 0 replayed, 0 refused.
    Every rule held.

    """
  expect_summary(source, summary)
}

test "in both tables, a column fits its cells of up to 60 columns, and no wider one" (seed: Int)
    with scenarios {
  var rng = random.new(seed), source = "nodes 1\n", steps = ""
  for id in 0..4 {
    name = "c{id}{"x".repeat(rng.below(2) * rng.between(50, 65))}"
    item = "i{"茶".repeat(rng.below(2) * rng.between(20, 30))}{"e\u{301}".repeat(rng.below(3))}"
    source.add("clients {name}\n")
    steps.add("{name} append {item}\nsettle\ndeafen {name}\n{name} remove 0\n")
    steps.add("wait {rng.below(8000)}ms\n")
  }

  with_tool(() => {
    result = run_command("--quiet play -", input: source + steps)
    [requests, sessions, _] = result.stdout.split_text("\n\n").list() else panic("three parts")
    expect_lined_up(requests)
    expect_lined_up(sessions)
  })
}

test "an item can't send escapes to the terminal" with scenarios {
  with_tool(() => {
    output = run_command("play -", input: "clients ann\r\nann append \u{1b}[2J\r\n").stdout
    expect output.contains("ann#1 append \u{fffd}[2J: EXECUTED") and not output.contains("\u{1b}")
  })
}

test "a table leaves out invisible direction marks, and doesn't count them" with scenarios {
  source = "nodes 1\nclients ann\nann append a\u{200f}b\u{7}c\n"
  with_tool(() => {
    expect run_command("--quiet play -", input: source).stdout.lines()[..2] == [
      "request  edit         in the log     client heard",
      "ann#1    append ab\u{fffd}c  executed at 3  added at 0",
    ]
  })
}

test "a table leaves out a direction mark, and the list shows it as U+FFFD" with scenarios {
  source = """
    nodes 1
    clients ann
    window 1
    ann append 茶
    ann append a\u{200f}b\u{7}c
    """
  summary = """
    request  edit         in the log     client heard
    ann#1    append 茶    executed at 3  added at 0
    ann#2    append ab\u{fffd}c  executed at 4  added at 1

    session  client  state
    2        ann     live, with 0 saved replies

    The list on every replica: [茶, a\u{fffd}b\u{fffd}c]
    2 requests, 2 copies in the log: 2 executed, 0 replayed, 0 refused.
    Every rule held.

    """
  expect_summary(source, summary)
}
