// The replicated state: the list, and the table of sessions that guards it. A Machine sees nothing
// but the log's entries, so replicas that apply the same log are in the same state.
import ./edits { Answer, Edit }
import ./receipts { Receipt }

// The log position of the entry that opened the session, so an id is never used twice.
pub type SessionId = Int
pub data RequestId { session: SessionId, number: Int }

pub type Command =
  | tick
  | open
  | request(RequestId, Edit, Receipt)
  | report(SessionId, Receipt)  // For a client that has no request to carry its receipt.

pub type Verdict = executed(Answer) | replayed(Answer) | refused(Refusal)

pub type Refusal =
  | expired           // The session isn't in the table.
  | already_received  // The client has said that it has the reply, so this is a late copy.

pub type Outcome = ticked | opened(SessionId) | decided(RequestId, Verdict) | reported

pub data Session { received: Receipt = Receipt {}, replies: Map<Int, Answer> = Map() }

pub type Machine {
  pub readonly position: Size = 0,  // How many entries have been applied.
  pub readonly items: List<Text> = [],
  pub readonly sessions: Map<SessionId, Session> = Map(),
  // Every request that has ever run, with its original answer. Only the proofs keep this.
  pub readonly history: ProofOnly<SpecMap<RequestId, Answer>> = proof_only(SpecMap()),
}
  claim every id, _ in @sessions { id <= @position }
  claim every id: RequestId {
    if @history.has(id) { id.session <= @position }
  }

  // A live session keeps the original answer to each request that ran, for exactly as long as the
  // client hasn't reported it.
  claim every id: RequestId {
    if @sessions.get(id.session) is some(session) {
      session.replies.get(id.number)
        == if session.received.covers(id.number) { none } else { @history.get(id) }
    }
  }

pub fn Machine.new() -> Machine { Machine {} }

pub fn Machine.apply(edit self, command: Command) -> Outcome {
  claim @position == old @position + 1

  // The list changes only when a request runs, and then it's for the first time.
  claim if result is :decided(id, :executed(answer)) {
    not (old @history).has(id)
      and @history == (old @history).with_entry(id, answer)
      and command is :request(asked, change, _)
      and asked == id
      and edits.is_effect(change, old @items, @items, answer)
  } else {
    @items == old @items and @history == old @history
  }

  // A replayed answer is the original.
  claim if result is :decided(id, :replayed(answer)) { (old @history).get(id) == answer }

  @position += 1
  match command {
    :tick => :ticked
    :open => {
      @sessions[@position] = Session {}
      :opened(@position)
    }
    :request(id, change, receipt) => {
      edit session = @sessions.get(id.session) else return :decided(id, :refused(:expired))
      session.accept(receipt)
      verdict = session.decide(id.number, change, edit @items)
      @history = proof_only(
        if verdict is :executed(answer) { @history.with_entry(id, answer) } else { @history },
      )
      :decided(id, verdict)
    }
    :report(id, receipt) => {
      if edit @sessions.get(id) is some(session) { session.accept(receipt) }
      :reported
    }
  }
}

// Frees the replies that the client has. The receipt stays in their place, because a copy of one of
// those requests may still be on its way, and must not look new.
fn Session.accept(edit self, receipt: Receipt) {
  @received.merge(receipt)
  @replies.retain((number, _) => not receipt.covers(number))
}

fn Session.decide(edit self, number: Int, change: Edit, edit items: List<Text>) -> Verdict {
  if @received.covers(number) { return :refused(:already_received) }
  if @replies.get(number) is some(answer) { return :replayed(answer) }
  answer = edits.run(edit items, change)
  @replies[number] = answer
  :executed(answer)
}
