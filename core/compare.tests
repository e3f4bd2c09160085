import ../knapsack
import ../support/things { choose, items_of, single }

// The worthless items make the table slow, and the capacity puts it above `largest_table`.
test "where the table is slow and large, an exact answer still has to be as light" {
  things = [single(7500, 80_000), single(6000, 60_000), single(5500, 50_000), single(5000, 50_000)]
    + List.filled(1100, single(0, 0))
  (items, capacity, max_memory) = (items_of(things), 12_000, knapsack.default_max_memory)
  chosen = choose(things, capacity)
  expect chosen.counts == [0, 1, 0, 1] + List.filled(1100, 0)
  expect chosen.weight == 11_000 and chosen.value == 110_000
  expect is_as_plain(:chosen(chosen), items, capacity, 0, max_memory)

  heavier = Selection { ..chosen, counts: [0, 1, 1, 0] + List.filled(1100, 0), weight: 11_500 }
  expect not is_as_plain(:chosen(heavier), items, capacity, 0, max_memory)
}
