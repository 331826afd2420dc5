# Retries Across Leaders

A client whose request times out can't tell whether it happened. This program simulates a cluster that
makes retrying safe, so that you can watch how it does so. Its nodes run edits to one list through a
majority log (Raft), and keep a replicated table of sessions and saved replies. You give it a script of
edits and faults, and it shows what became of each edit. An edit changes the list at most once, however
often it's retried and whoever leads.

## The words that it uses

- A client sends an **open** to get a **session**, which is the cluster's memory of its requests. A
  session ends when its client closes it, or **expires** once it has been idle for its timeout. If an
  open is repeated, each copy makes a session, and those that the client doesn't take are **spare**.
- A **request** is one edit, sent in a session under a number of its own. `ann#2` is ann's second. A
  client sends copies of it until it hears a verdict, and keeps up to a **window** of requests in flight.
- A **verdict** is what the cluster decides about a copy that reaches the log. The first copy is
  **executed**. A later one is **replayed**, which means that it gets the original answer and changes
  nothing. But any copy is **refused** if its session has ended, or if a receipt has covered its request.
- A **receipt** is a client's report of the replies that it has. It lets the cluster free them.
- A client can ask to be **ordered**. A copy of its request is then **held**, with no verdict yet, if an
  earlier request of its session hasn't run.

## An example

This script is examples/lost-reply.txt:

    # The leader runs two requests and crashes, and ann never hears its replies.
    # The next leader replays them from the session table.
    clients ann

    ann append milk
    settle

    deafen ann
    ann append eggs
    ann remove 0
    wait 100ms
    crash n1
    heal
    elect n2
    wait 500ms

Build the program, and play the script:

    stet build
    tmp/main play examples/lost-reply.txt

It prints a trace, and then a summary:

      0.000  > elect n1
      0.000  > settle
      0.010  n1 leads term 1
      0.012  log 1 [0.010] tick
      0.068  > ann append milk
      0.068  > settle
      0.069  ann sends open to n1
      0.085  log 2 [0.078] ann opens session 2
      0.094  ann sends #1 to n1
      0.109  log 3 [0.097] ann#1 append milk: EXECUTED, added at 0
      0.111  ann hears #1: added at 0
      0.111  ann sends a receipt to n1
      0.118  log 4 [0.114] receipt from ann; frees #1
      0.173  > deafen ann
      0.173  > ann append eggs
      0.173  > ann remove 0
      0.173  > wait 100ms
      0.174  ann sends #2 to n1
      0.174  ann sends #3 to n1
      0.182  log 5 [0.176] ann#3 remove 0: EXECUTED, removed milk
      0.188  log 6 [0.177] ann#2 append eggs: EXECUTED, added at 0
      0.273  > crash n1
      0.273  > heal
      0.273  > elect n2
      0.273  > wait 500ms
      0.279  n2 leads term 2
      0.295  log 7 [0.279] tick
      0.474  ann resends #2 to n2
      0.474  ann resends #3 to n2
      0.479  log 8 [0.477] ann#3 remove 0: REPLAYED, removed milk
      0.483  ann hears #3: removed milk
      0.490  log 9 [0.478] ann#2 append eggs: REPLAYED, added at 0
      0.497  ann hears #2: added at 0
      0.497  ann sends a receipt to n2
      0.517  log 10 [0.505] receipt from ann; frees #2 #3
      0.773  > settle

    request  edit         in the log                    client heard
    ann#1    append milk  executed at 3                 added at 0
    ann#2    append eggs  executed at 6, replayed at 9  added at 0
    ann#3    remove 0     executed at 5, replayed at 8  removed milk

    session  client  state
    2        ann     live, with 0 saved replies

    The list on every replica: [eggs]
    3 requests, 5 copies in the log: 3 executed, 2 replayed, 0 refused.
    Every rule held.

Each line of the trace begins with the simulated time in seconds. `>` marks a step of the script, and
`log 5 [0.176]` is the entry at position 5, with its leader's timestamp. A `tick` is an entry that only
carries a timestamp. ann's remove ran at position 5, ahead of her append, and she never heard that it
had. Her retry reached the next leader at position 8, which replayed the answer and left eggs on the
list.

examples/expired.txt and examples/late-copy.txt show the two kinds of refusal.

## Running it

    tmp/main play SCRIPT
    tmp/main random --seed 2 --nodes 5 --quiet

`play` runs a script, which it reads from standard input if SCRIPT is `-`. `random` makes one up from a
seed, and `random --help` lists its options. With `--quiet`, either prints just the summary. The same
script or seed always gives the same run.

In the summary's two tables, a column is as wide as its widest cell of 60 columns or fewer. A wider cell
is printed whole, and pushes only the rest of its own row to the right. A control character or a
direction mark in a name or an item is shown as U+FFFD, except that the tables leave out the invisible
marks U+200E, U+200F and U+061C.

The exit code is 0 if every rule held, 1 if one was broken or the cluster got stuck, 2 for a bad
script or option, 3 if output was lost, 102 if memory ran out, and 141 if its reader closed the pipe.

## Scripts

A script has its settings first, and then one step on each line. A word that begins with `#` starts a
comment. The nodes are n1, n2 and so on. Every run begins by electing n1, and ends with `settle`.

| Line | What it does |
|-|-|
| `clients ann bo` | Names the clients. |
| `ordered ann bo` | Runs each of these clients' edits in the order given. They have to be named already. Repeats add up. |
| `nodes 3`, `window 4`, `timeout 2s`, `seed 1` | Sets the rest, which have these defaults. A client keeps up to `window` requests in flight, and its session may be idle for less than `timeout`. |
| `ann append milk`, `ann insert 0 eggs`, `ann remove 0` | Gives a client an edit to send. Indexes count from 0. |
| `ann close` | Has a client end its session, once its earlier edits have their verdicts. |
| `wait 100ms` | Lets time pass. No other step does, apart from `settle`. |
| `elect n2` | The node stands for election now, if it's running. It loses if its log is behind. |
| `crash n1`, `restart n1` | A node keeps its term, its vote and its log, and rebuilds the rest. |
| `clock n2 +1h` | Moves a node's clock, forward or back. |
| `isolate ann`, `deafen n1` | Cuts off a client or a node, or just what's sent to it. |
| `delay ann 1s` | What it sends takes that much longer than usual. This replaces its earlier `delay`. |
| `partition n1 n2` | Cuts these nodes off from the other nodes. Clients reach both sides. Partitions add up. |
| `heal` | Ends every `isolate`, `deafen`, `delay` and `partition`. |
| `loss 10`, `repeat 10` | That percentage of messages is lost, or arrives again up to 3 s later. |
| `settle` | Ends all network faults, restarts what's down, and waits until every request has a verdict, every close is answered and every replica has caught up. |

## When a first try can be refused

A client is **quiet** from when it hears a verdict that leaves it no edit, waiting or in flight, until
it's given another. After a quiet of half its timeout or more, it opens a new session for that edit. So
if a script has only edits, closes and waits, and a timeout of 200 ms or more, every edit runs.

But the cluster can't tell a first try from a retry, and still refuses one whose session has expired by
the time that it reaches the log. That can happen in these ways:

- A fault holds up the edit, or those ahead of it in the client's window.
- The client's last verdict was slow to arrive, since its quiet counts only from when it heard that.
- The reply to its open was slow, or the timeout is tiny, since it always uses a session that it has
  just taken.
- A leader's clock is fast, which expires sessions early.

A client that gets no reply to its open sends another, so during an outage they can pile up in the
leader's log. When a leader commits several of one client's opens at once, each makes a session, but it
answers only the last. **The last one may have expired too,** as it does if the client was cut off for
the rest of the outage, and then the edit is still refused.

## Keeping a client's edits in order

Requests that are in flight together run in the order that they reach the log, so `remove 1` may run
before the append that was given first. `window 1` prevents that, but takes about three times as long.
The setting `ordered ann` keeps both the order and a full window, and `random --ordered` does that for
every client, with the same steps as without it. An ordered client sends and retries just as others do,
and the cluster keeps the order:

- A request is early if a lower-numbered request of its session hasn't run. An edit that was out of
  range has run. Nothing waits for an earlier session or another client.
- An early copy is **held** in the replicated session table, so it survives elections and restarts. It
  leaves the list alone, and gets no reply yet.
- When a request runs, the held ones that are no longer early run straight after it, by number, at the
  same log position. The leader that took that entry sends all of the replies.
- When a session expires, its held requests are **dropped**, and their retries are refused.

In examples/held.txt, a held request outlives its leader:

      0.278  log 5 [0.275] ann#3 remove 1: HELD, waiting for #2
      0.373  > crash n1
      ...
      0.474  ann resends #2 to n2
      0.490  log 7 [0.483] ann#2 append eggs: EXECUTED, added at 1
      0.490  log 7 [0.483] ann#3 remove 1: EXECUTED, removed eggs

A drop shows as `n1 expires session 2 at log 9, dropping #5 #6`. The summary gives a request's history,
such as `held at 5, executed at 7`, and if any client is ordered, it counts the held requests too, each
once: `2 requests held: 1 executed, 1 dropped.` In its totals, "copies" counts the log's request entries,
and "executed" every request that ran, held or not.

**An expiry can still leave a gap in a client's edits.** Those that it had sent, and that hadn't run,
never run. Those that it hadn't sent go on in a new session, in order, so their indexes may no longer
mean what was intended. The client hears "session expired" for each edit in the gap, and may hear it
for some that did run.

## Closing a session

A client that has finished needn't wait to expire. The step `ann close` ends ann's session:

- The close waits until every edit that was given before it has a verdict, so it loses no edit and no
  reply. It's then sent, however long the client has been quiet, and retried until it's answered.
- At its log position, every replica removes the session, with all that's kept for it. A late copy of
  one of its requests is refused as "session expired".
- If the session has already expired or closed, the close takes a position and is answered, but does
  nothing else.
- A client sends nothing if it never had an edit, has had none since its last `close`, or has heard
  that its latest session expired.
- Edits that are given after a `close` wait for its answer, and go in a new session. Their numbers
  carry on.

In examples/closed.txt, the answer to a close is lost:

      0.174  ann sends close to n1
      0.183  log 5 [0.177] ann closes session 2
      0.183  n1 closes session 2 at log 5
      ...
      0.482  ann sends close to n1
      0.491  log 6 [0.485] ann closes session 2: already gone

The summary gives the session's state as `closed at 5 on n1 n2 n3`. A close isn't a request, so it has no
number, and the totals don't count it. It ends only the client's latest session: one that the client
left after a quiet, or a spare one from a repeated open, still has to expire. `random` makes up no closes.

## Limits

**Some faults cost edits, or stop a run.**
- `deafen` on the leader can stop all work until `heal`. The leader doesn't step down, and its heartbeats
  hold off an election. Sessions may expire because of that wait.
- With about 800 nodes or more, an election can fail, and the run then ends as stuck.
- With 7 of 15 nodes down, a session can expire while its client looks for the leader, since the client
  waits 300 ms at each node that doesn't answer.

**Large runs take time and memory.** The times are rough, and depend on the machine.
- Logs are never compacted, so memory grows with the run, and a restart takes longer as it goes on.
- 100,000 requests take about 3 s and 200 MB. Time grows faster than that, as an insert or a remove
  shifts the rest of the list, so 400,000 take about 35 s.
- Each request costs time in proportion to how many its client has in flight, so 10,000 at once take
  about 20 s.
- One follower with `delay n3 1h` makes 20,000 edits take about 30 s.
- `random --requests 100000 --rounds 1000` takes about 20 s, and more rounds take longer.
- An ordered client retries its held requests too, so on a lossy network it puts more copies in the log.
- Each client costs some time in every simulated millisecond, busy or not, so 5,000 clients take about
  5 s for each simulated minute. Live sessions cost little time, even 100,000 of them.

**A script can't say everything.**
- There is no quoting, so an item ends before a word that begins with `#`.
- A script's clock shifts may add up to 10,000 years, which keeps timestamps in their range. Other sizes
  and durations have no limits. An absurd `--clients`, `--nodes` or `--requests` runs out of memory, and
  `delay ann 1y` takes about an hour.

## What's proved, and what's only tested

A proof covers every input. `stet prove` checks the proofs, and `stet test --scripts` runs the tests.

**Proved of the log,** for a cluster of any size, whatever the crashes, clocks and timers, and however
its messages are lost, repeated or delayed (src/replicas.stet and src/cluster.stet):
- A term has at most one leader.
- All replicas apply one agreed log, in order. It only grows, and a majority always has all of it.
- A replica's list and session table are just what that log gives, up to the position that it has
  applied, even after a restart. So replicas at the same position are alike, and all expire or close a
  session at the same position, and run or drop a held request at the same position.
- Every verdict that a client hears comes from one of its own entries in that log. It's for that entry's
  request, or for a held one that the entry released. A held copy gets no reply.
- Two answers to one request never differ, whichever leaders gave them.
- A client's session is one that its own entry in that log opened, so no two clients share one.
- A node sends a vote only to the one candidate that it has recorded for that term, and records one
  only if that candidate's log is as new as its own. One that accepts an append then has just the
  entries that were sent. src/raft.stet has all the rules that a node is proved to keep.

**Proved of the list and the session table,** for any log whatever (src/machine.stet and the
modules that it uses, src/promises.stet and src/replay.stet):
- A request changes the list at most once, held or not, and nothing else changes it.
- A replayed answer equals the original.
- A saved reply is kept until a receipt in the log covers it or its session ends, and is freed then.
  The replies that an entry reports as freed are just those that its receipt let go.
- A session expires at the first entry that finds it idle for its whole timeout, by the log's
  timestamps alone. Nothing else ends it but a close that names it.
- A close removes its session, if that's still live after the entry's expiries. To the list and to every
  other session, it's just the passing of time.
- Once a session has expired or closed, it never comes back, its requests are refused and change
  nothing, and none that it held ever runs. The requests that an entry reports as dropped are just those
  that were held by the sessions that it ended.
- A request is refused only if its session is gone or a receipt covers it. An ordered session treats
  all the numbers before its first as covered.
- The requests of an ordered session run by number, from the first that its open named, with none
  skipped.
- Unless it's refused, a request of an ordered session is held exactly while an earlier one hasn't run.
  No other request is held. The first copy's edit is kept until it runs or is dropped.

**Proved of a client,** whatever it's told (src/client.stet and src/promises.stet):
- Its nth edit is only ever sent as request number n, and always in the same session.
- It sends requests and receipts only in the latest session that it has taken from a reply, and
  never goes back to one that it has left.
- Once it has taken a session, it ignores the replies to all the opens that it sent before. For its next
  session, it takes the first reply to a later open that offers a newer one.
- An ordered client's opens ask for order, starting at its next request. Other clients' opens don't.
- It hears at most one verdict for a request, and never sends that request again afterward.
- However long a request has been in flight, the client doesn't give up on it, and no reply but its own
  verdict ends the wait.
- Its receipts cover all the requests that it has sent, apart from those still in flight, and no others.
- It opens or closes a session only when it has no request in flight.
- It sends a close only if it was given one, and only for the session of the edit just before
  that. An edit that's given after a close goes in a later session.

**Where the proofs stop.**
- They say that nothing wrong happens, and not that anything does. A cluster that never elected a
  leader or a client that never sent would pass most of them, so progress is only tested.
- It isn't proved that a client keeps its requests in flight when it's given another edit or a close.
  So the rule that a receipt, an open or a close waits for the earlier verdicts rests partly on tests,
  and for receipts and closes, on the audit.
- Expiry is proved for the timeout that a session's open carries. That this is the script's `timeout`
  is only tested.
- The proofs don't rule out a panic, such as a number that overflows, or running out of memory.
- A crash keeps a node's term, vote and log whole. There's no real disk to tear a write.
- The network is proved to forge no message between nodes, and no verdict. That a client's command
  reaches the leader unchanged is left to the audit.
- Order is proved within an ordered session. That a client which the script orders gets such sessions,
  and that its edits keep their order from one session to the next, is left to the audit.

**Checked on every run,** by an audit that watches from outside (src/audit.stet), and not proved:
- Each command in the log is just as its client sent it, and each request is an edit that its client
  was given.
- A verdict goes to the client that sent that request.
- No reply is freed before its client really has it, and a close ends a session only once its client
  has heard a verdict for every edit in it.
- The edits of each client that the script orders run in the order given, across all of its sessions.

The audit also checks again that a term has one leader, that replicas apply the same log with the same
results, that a client uses only sessions that it opened, that an edit keeps one id and runs at most
once, that replays match, that sessions expire neither early nor late by the log's timestamps, that an
ended session's requests are refused, and that requests are held, released and dropped just when they
should be.

**Only tested:**
- A leader is elected and every request gets a verdict once the faults end, or while just a minority of
  the nodes is down, isolated or partitioned off. "Limits" gives the exception, for a very large cluster.
- A leader sends the replies to all the requests that its entry releases.
- Of one client's opens that commit together, a leader answers just the last. With the default
  timeout and up to five nodes, an edit that waits out an outage for its session then runs, so long as
  its client can still reach the leader.
- A cluster isn't called stuck while its replicas are catching up or its last sessions are expiring,
  however long that takes. One that only retries or holds elections is.
- A close is sent, and retried until it's answered, unless its client has no session to end.
- A client leaves its session after a quiet of half its timeout, and keeps it after a shorter one.
- A script of only edits, closes and waits, with a timeout of 200 ms or more, runs every edit.
- The log's time is never ahead of the fastest that any clock has been, and slow clocks don't hold it
  back.
- A quiet cluster still expires its sessions, and keeps at most a window of replies for each.
- The audit itself, the reading of scripts, the trace and the summary are only tested. Whole runs are
  compared with a plain model that forgets nothing.

## The code

| In src/ | What it holds |
|-|-|
| commands, edits, receipts | These say what a log entry can ask for, and what can come of it. |
| machine, session_table, session, deadlines | These are the replicated state, which is the list and the sessions. |
| node, client | These are the rules that each one follows. They do no input or output. |
| replicas | This is all the nodes together, with the claims that they agree. |
| raft, replay, promises, machine_lemmas, safety/ | These are only for the proofs. They say what a node may do, what a log gives, and why that's safe. |
| network, cluster, simulation, audit, watchdog | These are the simulated world, and the checks on it. |
| script, chaos | One reads a script, and the other makes one up. |
| main, trace, summary, words | These are the command and its output. |

A module's tests are beside it, in its .tests file, and src/model.tests has the plain model. A test of
what the command prints goes in its topic's file in src/end_to_end/, and uses the helpers in
src/main.tests. The scripts in test/ run the built program, for large sizes and for speed.

The spec functions, the audit and the plain model may look like the code that they check. Keep them apart
from it, or one slip would change both.
