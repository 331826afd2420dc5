// Helpers for the tests in end_to_end/, which run the real main on a simulated machine. Each topic
// has a file there, and a test that a script prints something goes in its topic's file, with that
// output written out.
import server/scenarios { CommandResult, run_command, write_file }

const examples = embed "../examples/"

pub fn with_tool(scene: fn()) { scenarios.run(main, autostart: false, scene) }

// The script prints just this summary, with --quiet.
pub fn expect_summary(source: Str, summary: Str) {
  with_tool(() => {
    expect run_command("--quiet play -", input: source) == CommandResult { stdout: summary }
  })
}

// The script, read from a file, prints just this trace and summary.
pub fn expect_story(source: Str, story: Str) {
  with_tool(() => {
    write_file("script", source)
    expect run_command("play script") == CommandResult { stdout: story }
  })
}

// The trace's lines that have one of these words, without their times.
pub fn traced(source: Str, wanted: [Str]) -> List<Text> {
  var found = List<Text>()
  with_tool(() => {
    for line in run_command("play -", input: source).stdout.lines() {
      if wanted.any(word => line.contains(word)) { found.push(line[9..]) }
    }
  })

  found
}

// The script of this name in examples/.
pub fn example(name: Str) -> Text {
  (_, source) = examples.first_where(((file, _)) => file == name) else panic("no such example")
  source.utf8_lossy()
}

// A new example fails this. Give it a test with `expect_story`, and then list it here.
test "no example is without a test" {
  expect examples.map(((name, _)) => name).sorted()
    == ["closed.txt", "expired.txt", "held.txt", "late-copy.txt", "lost-reply.txt"]
}
