// How a client reports which replies it has received.

// The client has the reply to every request up to number `through`, apart from those in `missing`.
// Naming the gaps keeps a receipt as small as the client's window, and one slow request doesn't
// stop the replies after it from being freed.
pub data Receipt { through: Int = 0, missing: Set<Int> = Set() }

pub fn Receipt.covers(self, number: Int) -> Bool { number <= @through and not @missing.has(number) }

// Receipts can reach the log in any order, so an old one must never undo a newer one.
pub fn Receipt.merge(edit self, other: Receipt) {
  claim every number: Int {
    @covers(number) == ((old self).covers(number) or other.covers(number))
  }

  @missing.retain(number => not other.covers(number))
  for number in other.missing {
    if number > @through { @missing.add(number) }
  }

  @through = max(@through, other.through)
}
