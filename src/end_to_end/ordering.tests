// Ordered clients, whose early requests are held, and then released or dropped.
import server/scenarios { CommandResult, run_command }
import ../main { example, expect_story, expect_summary, traced, with_tool }

test "the trace shows a held request outliving its leader" with scenarios {
  story = """
      0.000  > elect n1
      0.000  > settle
      0.010  n1 leads term 1
      0.012  log 1 [0.010] tick
      0.068  > ann append milk
      0.068  > settle
      0.069  ann sends open to n1
      0.085  log 2 [0.078] ann opens session 2
      0.094  ann sends #1 to n1
      0.109  log 3 [0.097] ann#1 append milk: EXECUTED, added at 0
      0.111  ann hears #1: added at 0
      0.111  ann sends a receipt to n1
      0.118  log 4 [0.114] receipt from ann; frees #1
      0.173  > isolate ann
      0.173  > ann append eggs
      0.173  > wait 100ms
      0.174  ann sends #2 to n1
      0.273  > heal
      0.273  > ann remove 1
      0.273  > wait 100ms
      0.274  ann sends #3 to n1
      0.278  log 5 [0.275] ann#3 remove 1: HELD, waiting for #2
      0.373  > crash n1
      0.373  > elect n2
      0.373  > wait 500ms
      0.389  n2 leads term 2
      0.399  log 6 [0.389] tick
      0.474  ann resends #2 to n2
      0.490  log 7 [0.483] ann#2 append eggs: EXECUTED, added at 1
      0.490  log 7 [0.483] ann#3 remove 1: EXECUTED, removed eggs
      0.491  ann hears #3: removed eggs
      0.493  ann hears #2: added at 1
      0.493  ann sends a receipt to n2
      0.505  log 8 [0.494] receipt from ann; frees #2 #3
      0.873  > settle

    request  edit         in the log                client heard
    ann#1    append milk  executed at 3             added at 0
    ann#2    append eggs  executed at 7             added at 1
    ann#3    remove 1     held at 5, executed at 7  removed eggs

    session  client  state
    2        ann     live, with 0 saved replies

    The list on every replica: [milk]
    3 requests, 3 copies in the log: 3 executed, 0 replayed, 0 refused.
    1 request held: 1 executed, 0 dropped.
    Every rule held.

    """
  expect_story(example("held.txt"), story)
}

test "a remove that overtakes an append is held until the append has run" with scenarios {
  source = """
    clients ann
    ordered ann
    ann append milk
    settle
    delay ann 100ms
    ann append eggs
    wait 1ms
    heal
    ann remove 1
    """
  summary = """
    request  edit         in the log                client heard
    ann#1    append milk  executed at 3             added at 0
    ann#2    append eggs  executed at 6             added at 1
    ann#3    remove 1     held at 5, executed at 6  removed eggs

    session  client  state
    2        ann     live, with 0 saved replies

    The list on every replica: [milk]
    3 requests, 3 copies in the log: 3 executed, 0 replayed, 0 refused.
    1 request held: 1 executed, 0 dropped.
    Every rule held.

    """
  expect_summary(source, summary)
}

test "held requests run by number, after one that's out of range, and hold up no other client"
    with scenarios {
  source = """
    clients ann bo
    ordered ann
    ann append a
    settle
    bo append b
    settle
    delay ann 200ms
    ann remove 9
    wait 1ms
    delay ann 20ms
    ann append c
    wait 1ms
    heal
    ann insert 0 d
    wait 50ms
    delay bo 50ms
    bo append e
    wait 1ms
    heal
    bo append f
    """
  summary = """
    request  edit        in the log                 client heard
    ann#1    append a    executed at 3              added at 0
    ann#2    remove 9    executed at 13             out of range for 4 items
    ann#3    append c    held at 9, executed at 13  added at 4
    ann#4    insert 0 d  held at 8, executed at 13  added at 0
    bo#1     append b    executed at 6              added at 1
    bo#2     append e    executed at 11             added at 3
    bo#3     append f    executed at 10             added at 2

    session  client  state
    2        ann     live, with 0 saved replies
    5        bo      live, with 0 saved replies

    The list on every replica: [d, a, b, f, e, c]
    7 requests, 7 copies in the log: 7 executed, 0 replayed, 0 refused.
    2 requests held: 2 executed, 0 dropped.
    Every rule held.

    """
  expect_summary(source, summary)
}

test "a held request is released by the next leader" with scenarios {
  source = """
    clients ann
    ordered ann
    ann append a
    settle
    isolate ann
    ann append b
    wait 100ms
    heal
    ann append c
    wait 100ms
    crash n1
    elect n2
    wait 500ms
    """
  summary = """
    request  edit      in the log                client heard
    ann#1    append a  executed at 3             added at 0
    ann#2    append b  executed at 7             added at 1
    ann#3    append c  held at 5, executed at 7  added at 2

    session  client  state
    2        ann     live, with 0 saved replies

    The list on every replica: [a, b, c]
    3 requests, 3 copies in the log: 3 executed, 0 replayed, 0 refused.
    1 request held: 1 executed, 0 dropped.
    Every rule held.

    """
  expect_summary(source, summary)
}

test "a request that's held twice survives a restart, and its reply is replayed" with scenarios {
  source = """
    nodes 1
    clients ann
    ordered ann
    ann append a
    settle
    isolate ann
    ann append b
    wait 100ms
    heal
    ann remove 0
    wait 50ms
    isolate ann
    wait 200ms
    heal
    wait 100ms
    crash n1
    restart n1
    elect n1
    deafen ann
    wait 200ms
    heal
    """
  summary = """
    request  edit      in the log                                 client heard
    ann#1    append a  executed at 3                              added at 0
    ann#2    append b  executed at 8, replayed at 10              added at 1
    ann#3    remove 0  held at 5 6, executed at 8, replayed at 9  removed a

    session  client  state
    2        ann     live, with 0 saved replies

    The list on every replica: [b]
    3 requests, 6 copies in the log: 3 executed, 2 replayed, 0 refused.
    1 request held: 1 executed, 0 dropped.
    Every rule held.

    """
  expect_summary(source, summary)
}

test "an entry that comes too late drops the held requests, and the next edit opens a new session"
    with scenarios {
  source = """
    clients ann
    ordered ann
    ann append a
    settle
    delay ann 50ms
    ann append b
    wait 1ms
    heal
    delay n2 100ms
    delay n3 100ms
    ann append c
    wait 20ms
    clock n1 +1h
    wait 45ms
    settle
    ann append d
    """
  summary = """
    request  edit      in the log                             client heard
    ann#1    append a  executed at 3                          added at 0
    ann#2    append b  refused at 6                           session expired
    ann#3    append c  held at 5, dropped at 6, refused at 7  session expired
    ann#4    append d  executed at 9                          added at 1

    session  client  state
    2        ann     expired at 6 on n1 n2 n3
    8        ann     live, with 0 saved replies

    The list on every replica: [a, d]
    4 requests, 5 copies in the log: 2 executed, 0 replayed, 2 refused.
    1 request held: 0 executed, 1 dropped.
    Every rule held.

    """
  expect_summary(source, summary)
}

test "a new session's order starts at its own first request" with scenarios {
  source = """
    nodes 1
    clients ann
    ordered ann
    ann append a
    wait 3s
    delay ann 100ms
    ann append b
    wait 150ms
    heal
    ann append c
    """
  summary = """
    request  edit      in the log                client heard
    ann#1    append a  executed at 3             added at 0
    ann#2    append b  executed at 8             added at 1
    ann#3    append c  held at 7, executed at 8  added at 2

    session  client  state
    2        ann     expired at 5 on n1
    6        ann     live, with 0 saved replies

    The list on every replica: [a, b, c]
    3 requests, 3 copies in the log: 3 executed, 0 replayed, 0 refused.
    1 request held: 1 executed, 0 dropped.
    Every rule held.

    """
  expect_summary(source, summary)
}

test "a request isn't held for an earlier one whose reply was lost" with scenarios {
  source = """
    nodes 1
    clients ann
    ordered ann
    ann append a
    settle
    deafen ann
    ann append b
    wait 50ms
    heal
    ann append c
    wait 50ms
    ann append d
    """
  summary = """
    request  edit      in the log                    client heard
    ann#1    append a  executed at 3                 added at 0
    ann#2    append b  executed at 5, replayed at 8  added at 1
    ann#3    append c  executed at 6                 added at 2
    ann#4    append d  executed at 7                 added at 3

    session  client  state
    2        ann     live, with 0 saved replies

    The list on every replica: [a, b, c, d]
    4 requests, 5 copies in the log: 4 executed, 1 replayed, 0 refused.
    0 requests held: 0 executed, 0 dropped.
    Every rule held.

    """
  expect_summary(source, summary)
}

test "what a receipt frees stays on its entry's line, held or not" with scenarios {
  source = """
    nodes 1
    clients ann
    ordered ann
    ann append a
    settle
    delay n1 200ms
    ann append b
    wait 20ms
    isolate ann
    ann append c
    wait 5ms
    heal
    ann append d
    wait 20ms
    """
  expect traced(source, ["log 6 ", "log 7 "]) == [
    "log 6 [0.066] ann#4 append d: HELD, waiting for #3",
    "log 7 [0.366] ann#3 append c: EXECUTED, added at 2; frees #2",
    "log 7 [0.366] ann#4 append d: EXECUTED, added at 3",
  ]
  expect traced("{source}\nwait 200ms\nann append e", ["log 7 "])
    == ["log 7 [0.291] ann#5 append e: HELD, waiting for #3; frees #2"]
}

test "each replica lists what it dropped of each session, in rising order" with scenarios {
  source = """
    clients ann bo cy
    ordered ann bo
    ann append a
    bo append b
    cy append c
    settle
    isolate ann
    isolate bo
    ann append d
    bo append e
    wait 20ms
    heal
    delay ann 20ms
    ann append f
    wait 1ms
    heal
    ann append g
    bo append h
    wait 100ms
    clock n1 +1h
    wait 100ms
    restart n2
    """
  var expiries = List<Text>()
  for node in ["n1", "n2", "n3"] {
    expiries += [
      "{node} expires session 2 at log 14, dropping #3",
      "{node} expires session 3 at log 14",
      "{node} expires session 4 at log 14, dropping #3 #4",
    ]
  }

  expect traced(source, ["expires"]).sorted() == expiries
}

test "the line on held requests is there even if the ordered client sends nothing" with scenarios {
  with_tool(() => {
    output = run_command("--quiet play -", input: "clients ann bo\nordered bo\nann append a").stdout
    expect output.ends_with("refused.\n0 requests held: 0 executed, 0 dropped.\nEvery rule held.\n")
  })
}

test "ordering a client that wasn't declared exits with 2" with scenarios {
  with_tool(() => {
    expect run_command("--quiet play -", input: "clients ann\nordered ann bo\nann append a\n")
      == CommandResult {
        exit_code: 2,
        stderr: "retries: line 2: expected a client, but found `bo`\n",
      }
  })
}
