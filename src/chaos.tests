test "a script has as many edits as were asked for" (seed: Int, requests: u8) {
  steps = Chaos { seed, requests, rounds: each(1, 7) }.script().steps
  expect steps.count(step => step is :enqueue(_, _)) == requests
}

test "ordering covers every client, and changes no step" (seed: Int) {
  (plain, ordered) = (Chaos { seed }.script(), Chaos { seed, ordered: true }.script())
  expect plain.setup.ordered.is_empty() and ordered.setup.ordered.keys() == [0, 1, 2]
  expect ordered.steps == plain.steps
}
