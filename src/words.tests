import ./script

test "a step is shown as a script has it" {
  line = each(
    "ann append oat milk",
    "ann insert 0 tea",
    "ann remove 1",
    "ann close",
    "wait 1.5s",
    "elect n2",
    "crash n1",
    "restart n1",
    "clock n2 +2s",
    "clock n3 -250ms",
    "isolate ann",
    "deafen n2",
    "delay ann 3s",
    "partition n1 n2",
    "loss 10",
    "repeat 5",
    "heal",
    "settle",
  )
  expect step(["ann"], script.parse("clients ann\n{line}").steps[0]) == line
}

test seconds {
  7ms     => "0.007"
  12340ms => "12.340"
}

test "only a cell leaves out the invisible direction marks" {
  mark = each("\u{200e}", "\u{200f}", "\u{61c}")
  expect safe_text("a{mark}b") == "a\u{fffd}b" and safe_cell("a{mark}b") == "ab"
}

test "a control character or a direction override is replaced everywhere" {
  unsafe = each("\u{7}", "\u{1b}", "\u{85}", "\u{2028}", "\u{202e}", "\u{2066}")
  expect safe_text("a{unsafe}b") == "a\u{fffd}b" and safe_cell("a{unsafe}b") == "a\u{fffd}b"
}
