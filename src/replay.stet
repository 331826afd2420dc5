// What a log gives when it's applied from its start. The claims use this to say that a replica's
// state depends on nothing else. The program never calls it.
import ./machine { Applied, Machine }
import ./node { Entry }

pub data Replayed { machine: Machine, last: Applied? }

// The state of a new machine that has applied these entries, and what the last of them did. It's
// none only if applying them would panic.
pub spec fn replay(log: [Entry]) -> Replayed? {
  entry = log.last() else return Replayed { machine: Machine(), last: none }
  before = try replay(log[..log.size - 1])
  apply_to_copy(before.machine, entry)
}

fn apply_to_copy(machine: Machine, entry: Entry) -> Replayed? {
  var next = copy machine
  last = next.apply(entry.stamp, entry.command)
  Replayed { machine: next, last }
}
