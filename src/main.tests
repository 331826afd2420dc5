// These tests run the real main on a simulated machine.
import server/scenarios { CommandResult, run_command, write_file }

const examples = embed "../examples/"
const expected = embed "../test/expected/"

pub fn with_tool(scene: fn()) { scenarios.run(main, autostart: false, scene) }

pub fn expect_summary(source: Str, summary: Str) {
  with_tool(() => {
    expect run_command("--quiet play -", input: source) == CommandResult { stdout: summary }
  })
}

// The trace's lines that have one of these words, without their times.
pub fn traced(source: Str, wanted: [Str]) -> List<Text> {
  var found = List<Text>()
  with_tool(() => {
    for line in run_command("play -", input: source).stdout.lines() {
      if wanted.any(word => line.contains(word)) { found.push(line[9..]) }
    }
  })

  found
}

test "each example prints its story" with scenarios {
  (name, source) = examples[each(0..examples.size)]
  (_, output) = expected.first_where(((each_name, _)) => each_name == name.replace(".txt", ".out"))
    else panic("every example has its output in test/expected")
  with_tool(() => {
    write_file("script", source)
    expect run_command("play script") == CommandResult { stdout: output.utf8_lossy() }
  })
}
