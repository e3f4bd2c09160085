import ../knapsack
import ../support/things {
  Thing, at_least, between, choose, exactly_one, grouped, items_of, limited, single, unlimited,
}

// The worthless items make the table slow, and the capacity puts it above `largest_table`.
test "where the table is slow and large, an exact answer still has to be as light" {
  things = [single(7500, 80_000), single(6000, 60_000), single(5500, 50_000), single(5000, 50_000)]
    + List.filled(1100, single(0, 0))
  (items, capacity, max_memory) = (items_of(things), 12_000, knapsack.default_max_memory)
  chosen = choose(things, capacity)
  expect chosen.counts == [0, 1, 0, 1] + List.filled(1100, 0)
  expect chosen.weight == 11_000 and chosen.value == 110_000
  expect is_as_plain(:chosen(chosen), items, capacity, 0, max_memory)

  heavier = Selection { ..chosen, counts: [0, 1, 1, 0] + List.filled(1100, 0), weight: 11_500 }
  expect not is_as_plain(:chosen(heavier), items, capacity, 0, max_memory)
}

fn twins_may_take(thing: Thing, counts: [Int]) -> Bool {
  keeps_tie_rules(items_of([thing, single(9, 9), thing]), [counts[0], 1, counts[1]])
}

test "a twin gets more than its minimum only once the earlier one has none left" {
  expect twins_may_take(limited(1, 1, 2), [2, 1]) and not twins_may_take(limited(1, 1, 2), [1, 1])
  expect twins_may_take(between(1, 1, 1, 3), each([2, 1], [3, 2]))
  expect not twins_may_take(between(1, 1, 1, 3), each([2, 2], [1, 3], [2, 0]))
  expect twins_may_take(at_least(1, 1, 2), [9, 2]) and not twins_may_take(at_least(1, 1, 2), [9, 3])
  expect not twins_may_take(each(unlimited(1, 1), grouped(1, 1, "a")), [0, 1])
}

test "a worthless item is only taken as far as it's required" {
  expect twins_may_take(between(1, 0, 1, 3), [1, 1])
    and twins_may_take(exactly_one(1, 0, "a"), [1, 0])
  expect not twins_may_take(between(1, 0, 1, 3), [2, 1])
}
