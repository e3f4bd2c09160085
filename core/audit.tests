const items: List<Item> = [
  Item { weight: 2, value: 3, rule: :up_to(2) },
  Item { weight: 1, value: 5, rule: :one_of("a") },
  Item { weight: 3, value: 1, rule: :unlimited },
  Item { weight: 1, value: 7, rule: :one_of("a") },
]

test "an allowed selection is added up" {
  expect audit(items, 11, [2, 0, 2, 1], 99)
    == Selection { counts: [2, 0, 2, 1], weight: 11, value: 15, upper_bound: 99 }
}

test "each way of breaking a rule is caught" {
  expect audit(items, 10, [2, 0, 2, 1], 99) is none
  expect audit(items, 10, [3, 0, 0, 0], 99) is none
  expect audit(items, 10, [0, 1, 0, 1], 99) is none
  expect audit(items, 10, [0, 2, 0, 0], 99) is none
  expect audit(items, 10, [0, 0, -1, 0], 99) is none
  expect audit(items, 10, [0, 0, 0], 99) is none
}
