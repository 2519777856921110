test "entries are sorted and merged, and empty ones are dropped" {
  bag = Bag.of([
    Entry { item: "b", count: 2 },
    Entry { item: "ab" },
    Entry { item: "c", count: 0 },
    Entry { item: "b", count: 3 },
    Entry { item: "a" },
  ])

  expect bag.entries == [Entry { item: "a" }, Entry { item: "ab" }, Entry { item: "b", count: 5 }]
  expect bag.total == 7
}

test "the total may fill an Int, but not overflow it" {
  most = Entry { item: "a", count: Int.max_value() }
  expect Bag.of([most]).total == Int.max_value()
  expect Bag.of([most, Entry { item: "b" }]) fails CountOverflow {}
}
