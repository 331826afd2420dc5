test "a script has as many edits as were asked for" (seed: Int, requests: u8) {
  steps = Chaos { seed, requests, rounds: each(1, 7) }.script().steps
  expect steps.count(step => step is :enqueue(_, _)) == requests
}
