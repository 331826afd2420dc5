# Reviews

## 2027-01-07, at 98aa161

I found no wrong answer, lost edit or panic. I found three bugs, all at large sizes or long waits.

**Tried:**
- 40,000 random scripts with every kind of step, 1 to 7 nodes and timeouts from 1 ms to 1 h. A separate
  checker read each trace, for the list, the answers, order, closes and the positions of expiries.
- 40,000 more with a minority of the nodes out for good. Every edit and close got through.
- A close that's repeated, follows a quiet or an expiry, or meets a restart.
- The largest timeouts, clock shifts, seeds and windows. Control characters, CRLF, a client named
  `close`, a script that's empty, cut short or behind a link, and a full disk.
- Up to 1,001 nodes, 100,000 clients, 100,000 requests and a simulated day.

### Bugs, worst first

**1. A run takes minutes when many sessions are live.**

    clients ann bo cy
    timeout 1h
    deafen ann
    deafen bo
    deafen cy
    ann append milk
    bo append eggs
    cy append tea
    wait 2h

It should take a few seconds: it has three edits, and with `timeout 2s` it takes 0.9 s. `play --quiet`
took 78 s, and ended with 12,000 spare sessions live. Likewise, `random --quiet --clients 100000
--requests 100000` took 216 s, where `--clients 20` takes 2 s. README.md gives about 3 s for 100,000
requests, and names no cost for sessions or clients. The answers were right.

**2. One slow follower makes a run take minutes.**

    { echo 'clients ann'; echo 'delay n3 1h'; seq -f 'ann append x%g' 100000; echo 'wait 2h'; } |
      tmp/main play --quiet -

It should take seconds: with `isolate n3` in place of the delay, it takes 1.1 s. It took 239 s, and 51 s
with 20,000 edits. README.md's list of costs has nothing like it. The answers were right.

**3. A very large cluster with no faults left can fail to elect a leader.**

    nodes 1001
    clients ann
    crash n1
    ann append milk

The edit should run, since README.md says that a leader is elected and every request gets a verdict
once the faults end, and `nodes` has no limit. No leader was elected in the 60 s after `settle`, and the
program exited with 1: "the cluster didn't settle once its faults had ended". That happened for 10 of
seeds 1 to 12, for one of them with 801 nodes (`seed 5`), and for none with 601 or fewer.

### For the owner to decide

README.md or NOTES.md names each of these, so they aren't counted as bugs. Each could hurt a user.

- **After an outage, a client's first edit is usually refused.** With `clients ann`, `crash n2`,
  `crash n3`, `ann append milk` and `wait 10s`, ann takes a session that has already expired, though
  three of her later opens are live. The edit is first sent to a healthy cluster, and never runs. That
  happened for 15 of seeds 1 to 20. Should a client prefer the session from its latest open?
- **An ordered client carries on after a gap, and can remove the wrong item.** Try `clients ann`,
  `ordered ann`, `window 2`, `ann append a`, `settle`, `isolate ann`, `ann insert 0 b`,
  `ann insert 0 c`, `ann remove 0` and `wait 3s`. Both inserts are refused, and the remove takes `a`,
  where it was meant for `c`. Should the edits behind a refused one be refused too?
- **A close can leave its client's other sessions in the table.** With `clients ann`, `timeout 1h`,
  `deafen ann`, `ann append a`, `ann close` and `wait 1s`, two spare sessions stay for the hour, which is
  what the ticket wanted to avoid. So does a session that was left after a quiet. Should it end those too?
- **One faulty leader costs edits while a majority is healthy.** Once ann has a session, her next edit
  is refused after `clock n1 +1h`, or if `deafen n1` lasts 3 s. Should a deaf leader step down, and
  should a jump in the log's time be limited?
- **An item is cut short at a word that begins with `#`.** `ann append issue #12 is open` appends
  `issue`, with no warning. Should there be a way to quote it?

### What's called proved

README.md said more than the claims do in two places, and the next commit corrects it.

- No claim says that a client keeps its requests in flight when it's given an edit or a close. In a
  scratch copy whose client forgot them all at both points, all 179 claims were still proved. So what
  receipts, opens and closes are proved to wait for is that the client has stopped waiting, and not that
  it has a verdict. The committed client does keep them.
- Neither a claim nor the audit ties a session's timeout to the script's. Both take it from the open.

## 2027-01-07, at a10594d

A second look at the same code. I found no wrong answer, lost edit or panic. I found three more bugs: two
runs that are wrongly called stuck, and a summary that takes gigabytes.

**Tried:**
- When `settle` ends, and when it gives up: with sessions still expiring, and with a replica far behind.
- 9,000 random scripts with up to 31 nodes, 20 clients and a window of 50. A separate checker held the
  summary's rows and totals to the trace, and each client to its window. `--quiet` gave the same summary,
  and the scripts of only edits, closes and waits ran every edit.
- Deaf and slow followers, a slow leader, and a minority of up to 21 nodes down.
- The largest and smallest delays, 100,000 named clients, 10,000 rounds, 100,000 requests on 101 nodes,
  and requests that are retried for hours.

### Bugs, worst first

**1. A healthy cluster is called stuck while its sessions go on expiring.** This script has no fault:

    { echo 'timeout 70s'; seq -f 'clients c%g' 5000
      for i in $(seq 5000); do echo "c$i append x"; echo 'wait 15ms'; done; } | tmp/main play --quiet -

It should print its summary and exit with 0. No rule was broken, and the trace shows that all 5,000 edits
were executed and heard by 75.095 s. The program went on logging expiries until 135 s. It then printed
"the cluster didn't settle once its faults had ended" and no summary, and exited with 1. That happened for
all of seeds 1 to 6. With `wait 70s` added at the end, it passes.

Thirty clients with one edit each are enough, if they leave spare sessions. This failed in the same way
for all of seeds 1 to 10. With seed 1, every edit was heard within 0.4 s of the last `settle` beginning:

    { echo 'timeout 90s'; seq -f 'clients c%g' 30
      for i in $(seq 30); do echo "deafen c$i"; echo "c$i append x"; echo 'wait 30ms'; done
      echo 'wait 90s'; } | tmp/main play --quiet -

**2. One request that's retried for an hour makes the summary take gigabytes.**

    { printf 'clients ann bo\nbo append a\nsettle\ndeafen bo\nbo append b\nwait 1h\n'
      seq -f 'ann append x%g' 100000; } | tmp/main play --quiet - | wc -c

README.md gives about 200 MB of memory for 100,000 requests, and without `deafen bo` this takes 214 MB
and prints 7 MB. With it, the program took 3.9 GB and printed 1.9 GB, of which all but 6 MB was spaces:
each of ann's rows is about 19,000 columns wide.

**3. A cluster is called stuck while a replica with a long, stale log is catching up.** It takes thousands
of terms whose entries reached no other node, so few users would meet it.

    { echo 'clients ann'
      for i in $(seq 8000); do
        printf 'delay n2 20ms\ndelay n3 20ms\nelect n1\nwait 11ms\ndeafen n2\ndeafen n3\nwait 32ms\nheal\n'
      done
      echo 'crash n1'; seq -f 'ann append x%g' 8000; printf 'wait 100s\nelect n2\nwait 1s\n'
    } | tmp/main play --quiet -

It should exit with 0, since `settle` waits until every replica has caught up, and n1 does get there: with
`restart n1` and `wait 100s` added at the end, the run passes. The program exited with 1, as stuck. With
4,000 in place of both 8,000s, it passes.

### For the owner to decide

README.md or NOTES.md names each of these, so they aren't counted as bugs. Each could hurt a user.

- **Many rounds make `random` take minutes.** `random --quiet --requests 100000 --rounds 10000` hadn't
  finished when I stopped it after 560 s. It takes 31 s with `--rounds 1000`, and 10,000 requests in 10,000
  rounds take 61 s. README.md says only that a restart takes longer as a run goes on. Should the cost be
  cut, or given in figures?
- **In a large cluster, a client's session can expire while it looks for the leader.** Try `nodes 15`,
  `clients ann`, `ann append a`, `settle`, a `crash` of each of n1 to n7, `ann append b` and `wait 10s`.
  There's a new leader within 0.4 s, but ann spends 300 ms on each dead node, and her edit is refused.
  With the wait at 60 s, that happened for all of seeds 1 to 10, and for none with 6 of 13 nodes down.
  Should a client try several nodes at once?
