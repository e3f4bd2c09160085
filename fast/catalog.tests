import ../core/problem { Selection }
import ./audit { audit }
import ./intake { catalog_of }

const items: List<Item> = [
  Item { weight: 3, value: 7, rule: :one_of("b") },
  Item { weight: 2, value: 3, rule: :up_to(2) },
  Item { weight: 1, value: 0, rule: :up_to(2) },
  Item { weight: 1, value: 5, rule: :one_of("b") },
  Item { weight: 4, value: 4, rule: :one_of("a") },
]

fn sample() -> Catalog { catalog_of(items, 10) }

test "loose entries come first, and then each group, by name and lightest first" {
  expect sample().entries.map(entry => entry.item) == [1, 4, 3, 0]
  expect sample().groups == [Span { start: 1, end: 2 }, Span { start: 2, end: 4 }]
}

test "an allowed selection is added up, in the items' order" {
  expect audit(sample(), [1, 1, 0, 1], 99)
    == Selection { counts: [1, 1, 0, 0, 1], weight: 9, value: 14, upper_bound: 99 }
}

test "each way of breaking a rule is caught" {
  expect audit(sample(), each([2, 1, 0, 1], [3, 0, 0, 0], [0, 0, 1, 1], [-1, 0, 0, 0]), 99) is none
}
