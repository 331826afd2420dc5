// Edits that wait for a session while no majority of the nodes is running.
import server/scenarios
import ../main { expect_summary }

test "the first edit after an outage runs, in the session of its client's last open"
    with scenarios {
  source = """
    clients ann
    crash n2
    crash n3
    ann append milk
    wait 9400ms
    """
  summary = """
    request  edit         in the log      client heard
    ann#1    append milk  executed at 14  added at 0

    session  client  state
    2        ann     expired at 5 on n1 n2 n3
    3        ann     expired at 6 on n1 n2 n3
    4        ann     expired at 7 on n1 n2 n3
    5        ann     expired at 8 on n1 n2 n3
    6        ann     expired at 9 on n1 n2 n3
    7        ann     expired at 10 on n1 n2 n3
    8        ann     expired at 11 on n1 n2 n3
    9        ann     expired at 12 on n1 n2 n3
    10       ann     expired at 13 on n1 n2 n3
    11       ann     live, with 0 saved replies
    12       ann     live, with 0 saved replies

    The list on every replica: [milk]
    1 request, 1 copy in the log: 1 executed, 0 replayed, 0 refused.
    Every rule held.

    """
  expect_summary(source, summary)
}

test "an ordered client's edits run after an outage that outlasts its session" with scenarios {
  source = """
    clients ann
    ordered ann
    window 1
    ann append a
    wait 3s
    crash n2
    crash n3
    ann append b
    ann remove 0
    wait 4s
    """
  summary = """
    request  edit      in the log      client heard
    ann#1    append a  executed at 3   added at 0
    ann#2    append b  executed at 12  added at 1
    ann#3    remove 0  executed at 13  removed a

    session  client  state
    2        ann     expired at 5 on n1 n2 n3
    6        ann     expired at 9 on n1 n2 n3
    7        ann     expired at 10 on n1 n2 n3
    8        ann     expired at 11 on n1 n2 n3
    9        ann     live, with 0 saved replies
    10       ann     live, with 0 saved replies

    The list on every replica: [b]
    3 requests, 3 copies in the log: 3 executed, 0 replayed, 0 refused.
    0 requests held: 0 executed, 0 dropped.
    Every rule held.

    """
  expect_summary(source, summary)
}

test "each client gets the session of its own last open" with scenarios {
  source = """
    clients ann bo
    crash n2
    crash n3
    ann append milk
    wait 50ms
    bo append eggs
    wait 3950ms
    delay bo 100ms
    restart n2
    wait 500ms
    """
  summary = """
    request  edit         in the log      client heard
    ann#1    append milk  executed at 13  added at 0
    bo#1     append eggs  executed at 15  added at 1

    session  client  state
    2        ann     expired at 8 on n1 n2 n3
    3        bo      expired at 8 on n1 n2 n3
    4        ann     expired at 10 on n1 n2 n3
    5        bo      expired at 10 on n1 n2 n3
    6        ann     expired at 12 on n1 n2 n3
    7        bo      expired at 12 on n1 n2 n3
    8        ann     live, with 0 saved replies
    9        bo      live, with 0 saved replies
    10       ann     live, with 0 saved replies
    11       bo      live, with 0 saved replies

    The list on every replica: [milk, eggs]
    2 requests, 2 copies in the log: 2 executed, 0 replayed, 0 refused.
    Every rule held.

    """
  expect_summary(source, summary)
}

test "the session of a client's last open may have expired too" with scenarios {
  source = """
    clients ann
    crash n2
    crash n3
    ann append milk
    wait 1s
    isolate ann
    wait 3s
    """
  summary = """
    request  edit         in the log    client heard
    ann#1    append milk  refused at 5  session expired

    session  client  state
    2        ann     expired at 4 on n1 n2 n3
    3        ann     expired at 4 on n1 n2 n3

    The list on every replica: []
    1 request, 1 copy in the log: 0 executed, 0 replayed, 1 refused.
    Every rule held.

    """
  expect_summary(source, summary)
}
