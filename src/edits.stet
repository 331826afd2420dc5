// The edits that clients make to the shared list. None of them is safe to run twice, which is why
// the cluster needs sessions.

// Indexes count from 0.
pub type Edit = append(Text) | insert(Size, Text) | remove(Size)

pub type Answer =
  | added(Size)         // The new item's index.
  | removed(Text)       // The item that was there.
  | out_of_range(Size)  // The size of the list, which hasn't changed.

pub fn run(edit items: List<Text>, change: Edit) -> Answer {
  claim is_effect(change, old items, items, result)

  match change {
    :append(item) => {
      items.push(item)
      :added(items.size - 1)
    }
    :insert(at, item) if at <= items.size => {
      items.insert(at, item)
      :added(at)
    }
    :remove(at) if at < items.size => :removed(items.remove(at))
    :insert(_, _) | :remove(_) => :out_of_range(items.size)
  }
}

// Whether making the edit exactly once turns `before` into `after`, and gives this answer.
pub spec fn is_effect(change: Edit, before: [Text], after: [Text], answer: Answer) -> Bool {
  is_untouched = after == before and answer is :out_of_range(size) and size == before.size
  match change {
    :append(item) => after == before + [item] and answer is :added(at) and at == before.size
    :insert(at, item) => if at > before.size {
      is_untouched
    } else {
      after == before[..at] + [item] + before[at..] and answer == :added(at)
    }
    :remove(at) => if at >= before.size {
      is_untouched
    } else {
      after == before.without(at) and answer == :removed(before[at])
    }
  }
}
