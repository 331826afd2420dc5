// Only for the proofs: how the requests that an entry releases are added to a machine's history.
part of machine

spec fn with_runs(history: SpecMap<RequestId, Answer>, runs: [Run]) -> SpecMap<RequestId, Answer> {
  last = runs.last() else return history
  with_runs(history, runs[..runs.size - 1]).with_entry(last.id, last.answer)
}

// Whether these are the requests that come straight after this one, in order.
spec fn is_series_after(id: RequestId, runs: [Run]) -> Bool {
  every at, run in runs {
    run.id.session == id.session and run.id.number == id.number + 1 + at
  }
}

proof fn with_a_series(history: SpecMap<RequestId, Answer>, id: RequestId, runs: [Run]) {
  require is_series_after(id, runs)
  decreases runs.size
  claim every other: RequestId {
    at = other.number - id.number - 1
    with_runs(history, runs).get(other)
      == if other.session == id.session and 0 <= at < runs.size {
        runs[at].answer
      } else {
        history.get(other)
      }
  }

  if runs.size > 0 { with_a_series(history, id, runs[..runs.size - 1]) }
}
