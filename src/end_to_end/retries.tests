// Requests that are sent again, and then executed, replayed or refused.
import server/scenarios
import ../main { example, expect_story, expect_summary }

test "the next leader replays the replies that were lost with the last one" with scenarios {
  story = """
      0.000  > elect n1
      0.000  > settle
      0.010  n1 leads term 1
      0.012  log 1 [0.010] tick
      0.068  > ann append milk
      0.068  > settle
      0.069  ann sends open to n1
      0.085  log 2 [0.078] ann opens session 2
      0.094  ann sends #1 to n1
      0.109  log 3 [0.097] ann#1 append milk: EXECUTED, added at 0
      0.111  ann hears #1: added at 0
      0.111  ann sends a receipt to n1
      0.118  log 4 [0.114] receipt from ann; frees #1
      0.173  > deafen ann
      0.173  > ann append eggs
      0.173  > ann remove 0
      0.173  > wait 100ms
      0.174  ann sends #2 to n1
      0.174  ann sends #3 to n1
      0.182  log 5 [0.176] ann#3 remove 0: EXECUTED, removed milk
      0.188  log 6 [0.177] ann#2 append eggs: EXECUTED, added at 0
      0.273  > crash n1
      0.273  > heal
      0.273  > elect n2
      0.273  > wait 500ms
      0.279  n2 leads term 2
      0.295  log 7 [0.279] tick
      0.474  ann resends #2 to n2
      0.474  ann resends #3 to n2
      0.479  log 8 [0.477] ann#3 remove 0: REPLAYED, removed milk
      0.483  ann hears #3: removed milk
      0.490  log 9 [0.478] ann#2 append eggs: REPLAYED, added at 0
      0.497  ann hears #2: added at 0
      0.497  ann sends a receipt to n2
      0.517  log 10 [0.505] receipt from ann; frees #2 #3
      0.773  > settle

    request  edit         in the log                    client heard
    ann#1    append milk  executed at 3                 added at 0
    ann#2    append eggs  executed at 6, replayed at 9  added at 0
    ann#3    remove 0     executed at 5, replayed at 8  removed milk

    session  client  state
    2        ann     live, with 0 saved replies

    The list on every replica: [eggs]
    3 requests, 5 copies in the log: 3 executed, 2 replayed, 0 refused.
    Every rule held.

    """
  expect_story(example("lost-reply.txt"), story)
}

test "a late copy is refused, though its reply has been freed" with scenarios {
  story = """
      0.000  > elect n1
      0.000  > settle
      0.010  n1 leads term 1
      0.012  log 1 [0.010] tick
      0.068  > ann append milk
      0.068  > settle
      0.069  ann sends open to n1
      0.085  log 2 [0.078] ann opens session 2
      0.094  ann sends #1 to n1
      0.109  log 3 [0.097] ann#1 append milk: EXECUTED, added at 0
      0.111  ann hears #1: added at 0
      0.111  ann sends a receipt to n1
      0.118  log 4 [0.114] receipt from ann; frees #1
      0.173  > delay ann 1s
      0.173  > ann append eggs
      0.173  > wait 1ms
      0.174  ann sends #2 to n1
      0.174  > heal
      0.174  > settle
      0.474  ann resends #2 to n2
      0.489  ann resends #2 to n1
      0.499  log 5 [0.494] ann#2 append eggs: EXECUTED, added at 1
      0.500  ann hears #2: added at 1
      0.500  ann sends a receipt to n1
      0.515  log 6 [0.504] receipt from ann; frees #2
      1.187  log 7 [1.177] ann#2 append eggs: REFUSED, reply already received

    request  edit         in the log                   client heard
    ann#1    append milk  executed at 3                added at 0
    ann#2    append eggs  executed at 5, refused at 7  added at 1

    session  client  state
    2        ann     live, with 0 saved replies

    The list on every replica: [milk, eggs]
    2 requests, 3 copies in the log: 2 executed, 0 replayed, 1 refused.
    Every rule held.

    """
  expect_story(example("late-copy.txt"), story)
}

test "every replica expires a session at one position, and its retry is refused" with scenarios {
  story = """
      0.000  > elect n1
      0.000  > settle
      0.010  n1 leads term 1
      0.012  log 1 [0.010] tick
      0.068  > clock n2 +3600s
      0.068  > ann append milk
      0.068  > settle
      0.069  ann sends open to n1
      0.085  log 2 [0.078] ann opens session 2
      0.094  ann sends #1 to n1
      0.109  log 3 [0.097] ann#1 append milk: EXECUTED, added at 0
      0.111  ann hears #1: added at 0
      0.111  ann sends a receipt to n1
      0.118  log 4 [0.114] receipt from ann; frees #1
      0.173  > deafen ann
      0.173  > ann append eggs
      0.173  > wait 100ms
      0.174  ann sends #2 to n1
      0.183  log 5 [0.177] ann#2 append eggs: EXECUTED, added at 1
      0.273  > isolate ann
      0.273  > crash n3
      0.273  > wait 600ms
      0.474  ann resends #2 to n2
      0.688  log 6 [0.677] tick
      0.688  n1 expires session 2 at log 6
      0.731  n2 expires session 2 at log 6
      0.774  ann resends #2 to n3
      0.873  > restart n3
      0.873  > heal
      0.873  > settle
      0.890  n3 expires session 2 at log 6
      1.074  ann resends #2 to n1
      1.095  log 7 [1.082] ann#2 append eggs: REFUSED, session expired
      1.098  ann hears #2: session expired
      1.141  > ann append tea
      1.141  > settle
      1.142  ann sends open to n1
      1.154  log 8 [1.148] ann opens session 8
      1.160  ann sends #3 to n1
      1.175  log 9 [1.165] ann#3 append tea: EXECUTED, added at 2
      1.182  ann hears #3: added at 2
      1.182  ann sends a receipt to n1
      1.190  log 10 [1.183] receipt from ann; frees #3

    request  edit         in the log                   client heard
    ann#1    append milk  executed at 3                added at 0
    ann#2    append eggs  executed at 5, refused at 7  session expired
    ann#3    append tea   executed at 9                added at 2

    session  client  state
    2        ann     expired at 6 on n1 n2 n3
    8        ann     live, with 0 saved replies

    The list on every replica: [milk, eggs, tea]
    3 requests, 4 copies in the log: 3 executed, 0 replayed, 1 refused.
    Every rule held.

    """
  expect_story(example("expired.txt"), story)
}

test "a remove that's retried at the next leader is replayed, and doesn't run again"
    with scenarios {
  source = """
    clients ann
    ann append milk
    settle
    deafen ann
    ann remove 0
    wait 100ms
    crash n1
    heal
    elect n2
    wait 500ms
    """
  story = """
      0.000  > elect n1
      0.000  > settle
      0.010  n1 leads term 1
      0.012  log 1 [0.010] tick
      0.068  > ann append milk
      0.068  > settle
      0.069  ann sends open to n1
      0.085  log 2 [0.078] ann opens session 2
      0.094  ann sends #1 to n1
      0.109  log 3 [0.097] ann#1 append milk: EXECUTED, added at 0
      0.111  ann hears #1: added at 0
      0.111  ann sends a receipt to n1
      0.118  log 4 [0.114] receipt from ann; frees #1
      0.173  > deafen ann
      0.173  > ann remove 0
      0.173  > wait 100ms
      0.174  ann sends #2 to n1
      0.183  log 5 [0.177] ann#2 remove 0: EXECUTED, removed milk
      0.273  > crash n1
      0.273  > heal
      0.273  > elect n2
      0.273  > wait 500ms
      0.280  n2 leads term 2
      0.293  log 6 [0.280] tick
      0.474  ann resends #2 to n2
      0.489  log 7 [0.478] ann#2 remove 0: REPLAYED, removed milk
      0.491  ann hears #2: removed milk
      0.491  ann sends a receipt to n2
      0.499  log 8 [0.495] receipt from ann; frees #2
      0.773  > settle

    request  edit         in the log                    client heard
    ann#1    append milk  executed at 3                 added at 0
    ann#2    remove 0     executed at 5, replayed at 7  removed milk

    session  client  state
    2        ann     live, with 0 saved replies

    The list on every replica: []
    2 requests, 3 copies in the log: 2 executed, 1 replayed, 0 refused.
    Every rule held.

    """
  expect_story(source, story)
}

test "a request that only a deposed leader took runs once, under the next" with scenarios {
  source = """
    clients ann
    ann append milk
    settle
    partition n1
    ann insert 0 tea
    wait 50ms
    elect n2
    wait 1s
    """
  summary = """
    request  edit          in the log     client heard
    ann#1    append milk   executed at 3  added at 0
    ann#2    insert 0 tea  executed at 6  added at 0

    session  client  state
    2        ann     live, with 0 saved replies

    The list on every replica: [tea, milk]
    2 requests, 2 copies in the log: 2 executed, 0 replayed, 0 refused.
    Every rule held.

    """
  expect_summary(source, summary)
}

test "a first try that arrives after its retry's reply was reported is refused" with scenarios {
  source = """
    clients ann
    ann append milk
    settle
    delay ann 1s
    ann remove 0
    wait 100ms
    heal
    wait 500ms
    ann append eggs
    """
  summary = """
    request  edit         in the log                   client heard
    ann#1    append milk  executed at 3                added at 0
    ann#2    remove 0     executed at 5, refused at 9  removed milk
    ann#3    append eggs  executed at 7                added at 0

    session  client  state
    2        ann     live, with 0 saved replies

    The list on every replica: [eggs]
    3 requests, 4 copies in the log: 3 executed, 0 replayed, 1 refused.
    Every rule held.

    """
  expect_summary(source, summary)
}
