# Notes

## Open questions about the spec
- **Is an expired session's *first* try of a request refused too?** Yes. Once a session is gone, the
  cluster can't tell a first try from a retry, so it refuses both.
- **What does a client do with a refused request?** It reports that the outcome is unknown, and never
  sends that edit again. It opens a new session for the edits that it hasn't sent yet.

## Rules that must always hold
1. My request changes the list at most once, however often I retry it and whoever leads.
2. If my retry is answered, the answer is the one that the request got when it ran.
3. My reply is kept until I say that I have it, or until my session expires.
4. Every replica expires my session at the same log position, and only once it has been idle for its
   whole timeout, by the log's timestamps.
5. Once my session has expired, its requests are refused, and are never run as new.
6. An edit that I was told about is never lost: every replica applies the same log in the same order.
