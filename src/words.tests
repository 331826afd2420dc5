import ./script

test "a step is shown as a script has it" {
  line = each(
    "ann append oat milk",
    "ann insert 0 tea",
    "ann remove 1",
    "ann close",
    "wait 1.5s",
    "elect n2",
    "crash n1",
    "restart n1",
    "clock n2 +2s",
    "clock n3 -250ms",
    "isolate ann",
    "deafen n2",
    "delay ann 3s",
    "partition n1 n2",
    "loss 10",
    "repeat 5",
    "heal",
    "settle",
  )
  expect step(["ann"], script.parse("clients ann\n{line}").steps[0]) == line
}

test seconds {
  7ms     => "0.007"
  12340ms => "12.340"
}
