fn led(edits: Int, term: Int, unmatched: Int, sessions: Int) -> Backlog {
  Backlog { edits, leader: Leader { term, unmatched, sessions } }
}

// When a cluster is first stuck, in seconds, if its backlog changes to each of these, 10 s apart.
fn stuck_at(backlogs: [Backlog], start: Duration = 0s) -> Int {
  var watchdog = Watchdog(start, 60s, backlogs[0]), second = 0
  while not watchdog.is_stuck(1s * second) {
    second += 1
    watchdog.observe(1s * second, backlogs[min(second / 10, backlogs.size - 1)])
  }

  second
}

test "a verdict, a step of a leader's search, or an expiry after the last verdict is progress" {
  expect stuck_at([led(2, 1, 0, 5), led(1, 1, 0, 5)]) == 70
  expect stuck_at([led(2, 1, 9, 5), led(2, 1, 8, 5), led(2, 1, 7, 5)]) == 80
  expect stuck_at([led(0, 1, 0, 5), led(0, 1, 0, 9), led(0, 1, 0, 8)]) == 80
}

test "an expiry while an edit waits, or an election, is no progress" {
  expect stuck_at([led(1, 1, 0, 5), led(1, 1, 0, 4)]) == 60
  expect stuck_at([led(0, 1, 9, 5), led(0, 2, 8, 4)]) == 60
}

test "a leader's progress ends with it, and the next one's counts afresh" {
  searching = [led(0, 1, 9, 0), led(0, 1, 1, 0)]
  expect stuck_at(searching + [Backlog { edits: 0, leader: none }]) == 60
  expect stuck_at(searching + [led(0, 2, 9, 0), led(0, 2, 8, 0)]) == 90
}

test "early progress doesn't cut short the wait for messages that were delayed" {
  expect stuck_at([led(2, 1, 9, 5), led(0, 1, 0, 0)], start: 100s) == 160
}
