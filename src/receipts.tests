test "a receipt covers everything up to its end, apart from the gaps" {
  receipt = Receipt { through: 4, missing: Set.of([2, 4]) }
  expect [1, 2, 3, 4, 5].filter(number => receipt.covers(number)) == [1, 3]
}

test "an old receipt adds nothing to a newer one, whichever comes first" {
  older = Receipt { through: 3, missing: Set.of([1, 2, 3]) }
  newer = Receipt { through: 5, missing: Set.of([2, 5]) }
  for (first, second) in [(older, newer), (newer, older)] {
    var merged = copy first
    merged.merge(second)
    expect merged == newer
  }
}
