# Notes

## Rules that must always hold
1. My request changes the list at most once, held or not, however often I retry it and whoever leads.
2. If my retry is answered, the answer is the one that the request got when it ran.
3. My reply is kept until I say that I have it, or until my session expires. A close says that I have
   them all, so I send one only when I do.
4. Every replica ends my session at the same log position: the first entry that finds it idle for its
   whole timeout, by the log's timestamps, or that closes it. My close ends no other session.
5. Once my session has expired or closed, it never comes back, and none of its requests runs, held or
   not. Their copies are refused, and are never run as new.
6. An edit that I was told about is never lost. Every replica applies the same log in the same order,
   and runs each edit, held or not, at the same position.
7. Each of my edits is sent under one id of its own, in a session that I opened, and its verdict goes
   to nobody else. An edit that I've sent stays in its session.
8. If my script has only edits, closes and waits, and a timeout of 200 ms or more, every edit runs,
   however long I pause.
9. A reply to an open from before I took my last session never gives me a session.
10. If I'm ordered, those of my edits that run do so in the order that I gave them, whoever leads, and
    none stays held once all the earlier ones of its session have run.
11. A cluster that's getting nearer to settled is never called stuck, and one that only retries or holds
    elections forever is.

## Other rules
These are the ones that neither SPEC.md nor README.md gives.

- A session's id is the log position that opened it. A spare session expires like any other.
- Any request, retry or receipt that reaches the log keeps its session alive. So does a held copy, whose
  receipt counts too. Clients send nothing just to keep a session alive.
- An entry expires sessions before its own command runs, so a retry that's exactly a timeout late is
  refused.
- A retry is known by its session and number alone. If it carries another edit, that's ignored, even
  while the first copy is held.
- An edit whose index is out of range counts as executed, and that answer is replayed like any other.
- A client's quiet is measured in simulated time. Its request numbers carry on in each new session.
- A client never sends a refused edit again. It reports "session expired", which leaves the outcome
  unknown, and opens a new session for the edits that it hasn't sent yet.
- Nobody is told of a dropped request until a retry of it is refused.
- A client retries at once if it's redirected. Otherwise it retries after 300 ms, at each node in turn,
  wherever it was redirected in between.
- A client that has nothing more to send reports its last replies once. If that's lost, they're kept
  until its next request or its session's end. If a close is due, it sends that in place of the report.
- Only the leader that took an entry replies to it, and to the held requests that it releases, whoever
  took those. The open that it answers, of several that commit together, is the client's last in the
  log, even if that's a late copy which the client will ignore.
- The log's time never goes back. A leader whose clock is behind the log carries on from the last
  timestamp, by the time that has passed since. If it has restarted, it counts only from when it applied
  that entry again.
- Time passes in whole milliseconds, so each `wait` is rounded up to one.
- A cluster is called stuck if it makes no progress for 60 simulated seconds after its faults end.
  Progress is a verdict for an edit, a leader's step toward where a follower's log matches its own, or
  a session that ends once every edit has a verdict. The last two count only while that leader leads.
- In the trace, an entry's line comes first, then the requests that it released, then any expiries, and
  then the session that it closed.
