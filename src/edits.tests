test "each edit answers with what it did" {
  var items = List<Text>()
  expect run(edit items, :append("milk")) == :added(0)
  expect run(edit items, :insert(0, "eggs")) == :added(0)
  expect run(edit items, :insert(2, "tea")) == :added(2)
  expect run(edit items, :remove(1)) == :removed("milk")
  expect items == ["eggs", "tea"]
}

test "an index past the end leaves the list alone" {
  var items: List<Text> = ["milk"]
  expect run(edit items, each(:insert(2, "tea"), :remove(1))) == :out_of_range(1)
  expect items == ["milk"]
}
