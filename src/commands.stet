// What a log entry can ask of the replicated state, and what can come of it.
import ./edits { Answer, Edit }
import ./receipts { Receipt }

// The log position of the entry that opened the session, so an id is never used twice.
pub type SessionId = Int
pub data RequestId { session: SessionId, number: Int }

// A receipt is as large as its client's window, so the copies of a command share it.
pub type Command =
  | tick  // Only carries a timestamp, so that sessions expire while the log is quiet.
  // The timeout is in the log, so that replicas can't disagree on it. `previous` is the client's
  // latest session, or 0. It comes back in the reply, so that the client can tell a late one.
  // Request numbers carry on across sessions, so an ordered client says where this one's begin.
  | open(timeout: Duration, previous: SessionId, ordered_from: Int?)
  | request(RequestId, Edit, Frozen<Receipt>)
  | report(SessionId, Frozen<Receipt>)  // For a client that has no request to carry its receipt.
  | close(SessionId)

pub type Verdict = executed(Answer) | replayed(Answer) | refused(Refusal)

pub type Refusal =
  | expired           // The session isn't in the table.
  | already_received  // The client has said that it has the reply, so this is a late copy.

pub type Outcome =
  | ticked
  | opened(session: SessionId, previous: SessionId)
  | decided(RequestId, Verdict)
  | held(RequestId, waiting_for: Int)  // An earlier request of its ordered session hasn't run.
  | reported
  | closed(SessionId)
  | already_gone(SessionId)  // A close found that its session had expired or closed.

// A request that ran.
pub data Run { id: RequestId, change: Edit, answer: Answer }

// What one entry did. Sessions expire first, then the entry's command runs, and then any held
// requests that were waiting for it.
pub data Applied {
  expired: List<SessionId>,
  // The requests that were held by the sessions that expired or closed, by number in each.
  dropped: List<RequestId> = [],
  freed: List<RequestId> = [],  // The saved replies that the command's receipt let go.
  outcome: Outcome,
  released: List<Run> = [],
}

// The request's answer, if this entry ran it.
pub spec fn Applied.ran(self, id: RequestId) -> Answer? {
  if @outcome is :decided(decided, :executed(answer)) and decided == id { return answer }
  @released.first_where(run => run.id == id)?.answer
}
