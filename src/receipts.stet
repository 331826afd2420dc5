// How a client reports which replies it has received.

// The client has the reply to every request up to number `through`, apart from those in `missing`.
// Naming the gaps keeps a receipt as small as the client's window, and one slow request doesn't
// stop the replies after it from being freed.
pub data Receipt { through: Int = 0, missing: Set<Int> = Set() }

pub fn Receipt.covers(self, number: Int) -> Bool { number <= @through and not @missing.has(number) }

// Receipts can reach the log in any order, so an old one must never undo a newer one.
pub fn Receipt.merged(self, other: Receipt) -> Receipt {
  claim every number: Int {
    result.covers(number) == (@covers(number) or other.covers(number))
  }

  var missing = @missing.union(other.missing)
  missing.retain(number => not @covers(number) and not other.covers(number))
  Receipt { through: max(@through, other.through), missing }
}
