// The step `ann close`.
import server/scenarios { CommandResult, run_command }
import ../main { example, expect_story, expect_summary, traced, with_tool }

test "the trace shows a close whose answer is lost" with scenarios {
  story = """
      0.000  > elect n1
      0.000  > settle
      0.010  n1 leads term 1
      0.012  log 1 [0.010] tick
      0.068  > ann append milk
      0.068  > settle
      0.069  ann sends open to n1
      0.085  log 2 [0.078] ann opens session 2
      0.094  ann sends #1 to n1
      0.109  log 3 [0.097] ann#1 append milk: EXECUTED, added at 0
      0.111  ann hears #1: added at 0
      0.111  ann sends a receipt to n1
      0.118  log 4 [0.114] receipt from ann; frees #1
      0.173  > deafen ann
      0.173  > ann close
      0.173  > wait 100ms
      0.174  ann sends close to n1
      0.183  log 5 [0.177] ann closes session 2
      0.183  n1 closes session 2 at log 5
      0.228  n3 closes session 2 at log 5
      0.232  n2 closes session 2 at log 5
      0.273  > heal
      0.273  > ann append eggs
      0.273  > settle
      0.474  ann sends close to n2
      0.482  ann sends close to n1
      0.491  log 6 [0.485] ann closes session 2: already gone
      0.498  ann sends open to n1
      0.515  log 7 [0.505] ann opens session 7
      0.521  ann sends #2 to n1
      0.535  log 8 [0.526] ann#2 append eggs: EXECUTED, added at 1
      0.545  ann hears #2: added at 1
      0.545  ann sends a receipt to n1
      0.556  log 9 [0.548] receipt from ann; frees #2

    request  edit         in the log     client heard
    ann#1    append milk  executed at 3  added at 0
    ann#2    append eggs  executed at 8  added at 1

    session  client  state
    2        ann     closed at 5 on n1 n2 n3
    7        ann     live, with 0 saved replies

    The list on every replica: [milk, eggs]
    2 requests, 2 copies in the log: 2 executed, 0 replayed, 0 refused.
    Every rule held.

    """
  expect_story(example("closed.txt"), story)
}

test "a close ends its own client's session, and no other" with scenarios {
  source = """
    clients ann bo
    timeout 1h
    ann append milk
    settle
    bo append eggs
    settle
    ann close
    """
  summary = """
    request  edit         in the log     client heard
    ann#1    append milk  executed at 3  added at 0
    bo#1     append eggs  executed at 6  added at 1

    session  client  state
    2        ann     closed at 8 on n1 n2 n3
    5        bo      live, with 0 saved replies

    The list on every replica: [milk, eggs]
    2 requests, 2 copies in the log: 2 executed, 0 replayed, 0 refused.
    Every rule held.

    """
  expect_summary(source, summary)
}

test "a close waits for the edits before it, and the edits after it wait for its answer"
    with scenarios {
  source = """
    clients ann
    window 1
    ann append a
    ann append b
    ann close
    ann append c
    """
  summary = """
    request  edit      in the log     client heard
    ann#1    append a  executed at 3  added at 0
    ann#2    append b  executed at 4  added at 1
    ann#3    append c  executed at 7  added at 2

    session  client  state
    2        ann     closed at 5 on n1 n2 n3
    6        ann     live, with 0 saved replies

    The list on every replica: [a, b, c]
    3 requests, 3 copies in the log: 3 executed, 0 replayed, 0 refused.
    Every rule held.

    """
  expect_summary(source, summary)
}

test "a client with no session to end sends nothing, and numbers carry on after a close"
    with scenarios {
  source = """
    clients ann bo
    bo close
    ann append milk
    settle
    ann close
    settle
    ann close
    settle
    ann remove 0
    settle
    ann close
    wait 3s
    """
  summary = """
    request  edit         in the log     client heard
    ann#1    append milk  executed at 3  added at 0
    ann#2    remove 0     executed at 7  removed milk

    session  client  state
    2        ann     closed at 5 on n1 n2 n3
    6        ann     closed at 9 on n1 n2 n3

    The list on every replica: []
    2 requests, 2 copies in the log: 2 executed, 0 replayed, 0 refused.
    Every rule held.

    """
  expect_summary(source, summary)
}

test "a close finds the next leader, and a replica that was down catches up with it"
    with scenarios {
  source = """
    clients ann
    ann append milk
    settle
    crash n1
    elect n2
    wait 100ms
    ann close
    wait 1s
    """
  summary = """
    request  edit         in the log     client heard
    ann#1    append milk  executed at 3  added at 0

    session  client  state
    2        ann     closed at 6 on n1 n2 n3

    The list on every replica: [milk]
    1 request, 1 copy in the log: 1 executed, 0 replayed, 0 refused.
    Every rule held.

    """
  expect_summary(source, summary)
}

test "a close whose answer is lost is retried, and its copies do nothing" with scenarios {
  source = """
    nodes 1
    clients ann
    ann append milk
    settle
    deafen ann
    ann close
    wait 400ms
    settle
    ann append eggs
    """
  summary = """
    request  edit         in the log     client heard
    ann#1    append milk  executed at 3  added at 0
    ann#2    append eggs  executed at 9  added at 1

    session  client  state
    2        ann     closed at 5 on n1
    8        ann     live, with 0 saved replies

    The list on every replica: [milk, eggs]
    2 requests, 2 copies in the log: 2 executed, 0 replayed, 0 refused.
    Every rule held.

    """
  expect_summary(source, summary)
}

test "a late copy of a closed session's request is refused" with scenarios {
  source = """
    clients ann
    ann append milk
    settle
    delay ann 1s
    ann append eggs
    wait 100ms
    heal
    wait 500ms
    ann close
    """
  summary = """
    request  edit         in the log                   client heard
    ann#1    append milk  executed at 3                added at 0
    ann#2    append eggs  executed at 5, refused at 8  added at 1

    session  client  state
    2        ann     closed at 7 on n1 n2 n3

    The list on every replica: [milk, eggs]
    2 requests, 3 copies in the log: 2 executed, 0 replayed, 1 refused.
    Every rule held.

    """
  expect_summary(source, summary)
}

test "a close of a session that has expired takes a position, and does nothing else"
    with scenarios {
  source = """
    clients ann
    ann append milk
    settle
    wait 3s
    ann close
    settle
    ann append eggs
    """
  summary = """
    request  edit         in the log     client heard
    ann#1    append milk  executed at 3  added at 0
    ann#2    append eggs  executed at 8  added at 1

    session  client  state
    2        ann     expired at 5 on n1 n2 n3
    7        ann     live, with 0 saved replies

    The list on every replica: [milk, eggs]
    2 requests, 2 copies in the log: 2 executed, 0 replayed, 0 refused.
    Every rule held.

    """
  expect_summary(source, summary)
}

test "an ordered client keeps its order in the session after a close" with scenarios {
  source = """
    clients ann
    ordered ann
    ann append milk
    settle
    ann close
    settle
    ann append eggs
    settle
    isolate ann
    ann append tea
    wait 100ms
    heal
    ann remove 2
    settle
    ann close
    """
  summary = """
    request  edit         in the log                 client heard
    ann#1    append milk  executed at 3              added at 0
    ann#2    append eggs  executed at 7              added at 1
    ann#3    append tea   executed at 10             added at 2
    ann#4    remove 2     held at 9, executed at 10  removed tea

    session  client  state
    2        ann     closed at 5 on n1 n2 n3
    6        ann     closed at 12 on n1 n2 n3

    The list on every replica: [milk, eggs]
    4 requests, 4 copies in the log: 4 executed, 0 replayed, 0 refused.
    1 request held: 1 executed, 0 dropped.
    Every rule held.

    """
  expect_summary(source, summary)
}

test "a replica tells of a close after that entry's expiries, and not again when it restarts"
    with scenarios {
  source = """
    nodes 1
    clients ann bo
    bo append a
    wait 1s
    ann append b
    settle
    wait 989ms
    ann close
    settle
    restart n1
    """
  expect traced(source, ["closes", "expires"]) == [
    "log 8 [2.036] ann closes session 5",
    "n1 expires session 2 at log 8",
    "n1 closes session 5 at log 8",
  ]
}

test "a word after `close` exits with 2" with scenarios {
  with_tool(() => {
    expect run_command("--quiet play -", input: "clients ann\nann close now\n") == CommandResult {
      exit_code: 2,
      stderr: "retries: line 2: expected nothing after `close`, but found `now`\n",
    }
  })
}
