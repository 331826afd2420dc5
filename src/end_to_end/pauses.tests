// Which session a client uses after a pause, an expiry or a slow reply to its open.
import server/scenarios
import ../main { expect_summary }

test "an edit after a long pause runs, in a new session" with scenarios {
  source = """
    clients ann
    ann append a
    wait 3s
    ann append b
    """
  summary = """
    request  edit      in the log     client heard
    ann#1    append a  executed at 3  added at 0
    ann#2    append b  executed at 7  added at 1

    session  client  state
    2        ann     expired at 5 on n1 n2 n3
    6        ann     live, with 0 saved replies

    The list on every replica: [a, b]
    2 requests, 2 copies in the log: 2 executed, 0 replayed, 0 refused.
    Every rule held.

    """
  expect_summary(source, summary)
}

test "a client that was quiet for just under half its timeout keeps its session" with scenarios {
  source = """
    clients ann
    ann append a
    wait 1042ms # quiet for 999 ms
    ann append b
    """
  summary = """
    request  edit      in the log     client heard
    ann#1    append a  executed at 3  added at 0
    ann#2    append b  executed at 5  added at 1

    session  client  state
    2        ann     live, with 0 saved replies

    The list on every replica: [a, b]
    2 requests, 2 copies in the log: 2 executed, 0 replayed, 0 refused.
    Every rule held.

    """
  expect_summary(source, summary)
}

test "a client that was quiet for exactly half its timeout opens a new session" with scenarios {
  source = """
    clients ann
    ann append a
    wait 1043ms # quiet for 1,000 ms
    ann append b
    """
  summary = """
    request  edit      in the log     client heard
    ann#1    append a  executed at 3  added at 0
    ann#2    append b  executed at 6  added at 1

    session  client  state
    2        ann     live, with 0 saved replies
    5        ann     live, with 0 saved replies

    The list on every replica: [a, b]
    2 requests, 2 copies in the log: 2 executed, 0 replayed, 0 refused.
    Every rule held.

    """
  expect_summary(source, summary)
}

test "an edit that was sent stays in its session, however long its verdict takes" with scenarios {
  source = """
    clients ann
    ann append a
    settle
    deafen ann
    ann append b
    wait 100ms
    isolate ann
    wait 3s
    settle
    ann append c
    """
  summary = """
    request  edit      in the log                   client heard
    ann#1    append a  executed at 3                added at 0
    ann#2    append b  executed at 5, refused at 7  session expired
    ann#3    append c  executed at 9                added at 2

    session  client  state
    2        ann     expired at 6 on n1 n2 n3
    8        ann     live, with 0 saved replies

    The list on every replica: [a, b, c]
    3 requests, 4 copies in the log: 3 executed, 0 replayed, 1 refused.
    Every rule held.

    """
  expect_summary(source, summary)
}

test "a late reply for a spare session is ignored after an expiry" with scenarios {
  source = """
    nodes 1
    clients ann
    window 1
    timeout 1s
    delay ann 500ms
    ann append a
    wait 1ms
    heal
    wait 400ms
    delay n1 3s
    wait 200ms
    heal
    isolate ann
    ann append b
    ann append c
    wait 2600ms
    heal
    delay ann 150ms
    wait 290ms
    heal
    """
  summary = """
    request  edit      in the log      client heard
    ann#1    append a  executed at 3   added at 0
    ann#2    append b  refused at 8    session expired
    ann#3    append c  executed at 10  added at 1

    session  client  state
    2        ann     expired at 6 on n1
    5        ann     expired at 7 on n1
    9        ann     live, with 0 saved replies

    The list on every replica: [a, c]
    3 requests, 3 copies in the log: 2 executed, 0 replayed, 1 refused.
    Every rule held.

    """
  expect_summary(source, summary)
}

test "a late reply for a spare session is ignored after a pause" with scenarios {
  source = """
    nodes 1
    clients ann
    timeout 1s
    delay ann 500ms
    ann append a
    wait 1ms
    heal
    wait 400ms
    delay n1 3s
    wait 200ms
    heal
    wait 2800ms
    delay ann 200ms
    ann append b
    wait 1ms
    heal
    """
  summary = """
    request  edit      in the log     client heard
    ann#1    append a  executed at 3  added at 0
    ann#2    append b  executed at 9  added at 1

    session  client  state
    2        ann     expired at 6 on n1
    5        ann     expired at 7 on n1
    8        ann     live, with 0 saved replies

    The list on every replica: [a, b]
    2 requests, 2 copies in the log: 2 executed, 0 replayed, 0 refused.
    Every rule held.

    """
  expect_summary(source, summary)
}

test "the reply to an open's first try is taken, even after a second try" with scenarios {
  source = """
    nodes 1
    clients ann
    delay n1 400ms
    ann append a
    wait 1s
    """
  summary = """
    request  edit      in the log                    client heard
    ann#1    append a  executed at 4, replayed at 5  added at 0

    session  client  state
    2        ann     live, with 0 saved replies
    3        ann     live, with 0 saved replies

    The list on every replica: [a]
    1 request, 2 copies in the log: 1 executed, 1 replayed, 0 refused.
    Every rule held.

    """
  expect_summary(source, summary)
}

test "a session that was just taken is used, however short its timeout" with scenarios {
  source = """
    nodes 1
    clients ann
    timeout 1ms
    ann append a
    """
  summary = """
    request  edit      in the log    client heard
    ann#1    append a  refused at 4  session expired

    session  client  state
    2        ann     expired at 3 on n1

    The list on every replica: []
    1 request, 1 copy in the log: 0 executed, 0 replayed, 1 refused.
    Every rule held.

    """
  expect_summary(source, summary)
}

test "an idle session expires, though its leader's clock is set back" with scenarios {
  source = """
    clients ann
    ann append milk
    settle
    clock n1 -1h
    wait 2500ms
    """
  summary = """
    request  edit         in the log     client heard
    ann#1    append milk  executed at 3  added at 0

    session  client  state
    2        ann     expired at 5 on n1 n2 n3

    The list on every replica: [milk]
    1 request, 1 copy in the log: 1 executed, 0 replayed, 0 refused.
    Every rule held.

    """
  expect_summary(source, summary)
}
