// What a log gives when it's applied from its start. The claims use this to say that a replica's
// state depends on nothing else. The program never calls it.
import ./commands { Applied, RequestId, Verdict }
import ./edits { Answer }
import ./machine { Machine }
import ./node { Entry }

pub data Replayed { machine: Machine, last: Applied? }

// The state of a new machine that has applied these entries, and what the last of them did. It's
// none only if applying them would panic.
pub spec fn replay(log: [Entry]) -> Replayed? {
  entry = log.last() else return Replayed { machine: Machine(), last: none }
  before = try replay(log[..log.size - 1])
  apply_to_copy(before.machine, entry)
}

fn apply_to_copy(machine: Machine, entry: Entry) -> Replayed? {
  var next = copy machine
  last = next.apply(entry.stamp, entry.command)
  Replayed { machine: next, last }
}

// The verdict that the entry at this position gives to this request, if it gives one.
pub spec fn verdict_at(log: [Entry], position: Int, id: RequestId) -> Verdict? {
  if not (1 <= position <= log.size) { return none }
  replayed = try replay(log[..position])
  applied = try replayed.last
  if applied.outcome is :decided(decided, verdict) and decided == id { return verdict }
  :executed(try applied.ran(id))
}

pub spec fn answer_in(verdict: Verdict?) -> Answer? {
  if verdict is some(:executed(answer) | :replayed(answer)) { answer } else { none }
}

// In any log, only the first entry that answers a request runs it, and the rest give the same
// answer.
pub proof fn only_the_first_copy_runs(log: [Entry], earlier: Int, later: Int, id: RequestId) {
  require earlier < later
  claim if answer_in(verdict_at(log, earlier, id)) is some(answer)
      and verdict_at(log, later, id) is some(verdict) {
    verdict == :replayed(answer) or verdict is :refused(_)
  } by {
    answer_is_remembered(log, earlier, later - 1, id)
  }
}

proof fn answer_is_remembered(log: [Entry], earlier: Int, later: Int, id: RequestId) {
  require earlier <= later <= log.size, answer_in(verdict_at(log, earlier, id)) is not none
  decreases later - earlier
  claim if replay(log[..later]) is some(replayed) {
    replayed.machine.history.get(id) == answer_in(verdict_at(log, earlier, id))
  }

  if earlier < later { answer_is_remembered(log, earlier, later - 1, id) }
}

// A session's id is the position of the entry that opened it.
pub proof fn position_is_size(log: [Entry]) {
  decreases log.size
  claim if replay(log) is some(replayed) {
    replayed.machine.position == log.size
      and if replayed.last?.outcome is some(:opened(session, _)) { session == log.size }
  }

  if log.size > 0 { position_is_size(log[..log.size - 1]) }
}
