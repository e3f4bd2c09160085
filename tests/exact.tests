import random
import ../support/things { Thing, choose, grouped, limited, single, unlimited }
import ./model
import ./problems { Capacity, Few }

fn expect_best(things: [Thing], capacity: Int) {
  chosen = choose(things, capacity)
  expect model.is_sound(things, capacity, chosen)
  expect model.totals(things, chosen.counts) == model.best(things, capacity)
  expect chosen.upper_bound == chosen.value
}

test "exact mode matches trying every combination" (drawn: Few, capacity: Capacity) {
  expect_best(problems.things_of(drawn), capacity)
}

test "exact mode matches it on crowded problems too" (seed: u32) {
  var rng = random.new(seed)
  for _ in 0..10 {
    expect_best(problems.crowded(edit rng, 8, 15, 30), rng.below(45))
  }
}

test "the densest item is left out when two others are worth more" {
  chosen = choose([single(10, 60), single(20, 100), single(30, 120)], 50)
  expect chosen.counts == [0, 1, 1] and chosen.weight == 50 and chosen.value == 220
}

test "an item is taken up to its limit, and an unlimited one while there's room" {
  expect choose([limited(3, 10, 7), unlimited(2, 1), limited(1, 99, 0)], 30).counts == [7, 4, 0]
}

test "one item is taken from a group, wherever its members are in the list" {
  things = [grouped(2, 5, "a"), grouped(1, 2, "b"), single(1, 1), grouped(3, 6, "a")]
  expect choose(things, 20).counts == [0, 1, 1, 1]
  expect choose(things, 3).counts == [1, 1, 0, 0]
}

test "a group may be left out" {
  expect choose([grouped(3, 1, "a"), grouped(4, 2, "a"), single(4, 9)], 6).counts == [0, 0, 1]
}

test "a group whose name is empty is still a group" {
  expect choose([grouped(0, 1, ""), single(0, 1), grouped(0, 2, "")], 0).counts == [0, 1, 1]
}

test "a huge limit costs no more than a small one" {
  expect choose([limited(3, 5, Int.max_value()), limited(0, 1, 1 << 60)], 10).counts == [3, 1 << 60]
}

test "an unlimited weightless item is refused, unless it's worthless" {
  expect choose([single(1, 1), unlimited(0, 1)], 5) fails :unbounded(1)
  expect choose([unlimited(0, 0)], 5).counts == [0]
}

test "nothing is taken if there's nothing, or nothing fits" {
  expect choose([], 5).counts.is_empty()
  expect choose([single(6, 1)], 5).counts == [0]
}

test "a weightless item is taken, and a worthless one isn't" {
  expect choose([single(0, 3), single(0, 0), single(1, 0)], each(0, 5)).counts == [1, 0, 0]
}

test "a tie goes to the lighter selection, and then to the earlier of identical items" {
  expect choose([single(5, 9), single(4, 9)], 5).counts == [0, 1]
  expect choose(List.filled(5, single(3, 7)), 8).counts == [1, 1, 0, 0, 0]
}

test "negative numbers are refused" {
  expect choose([], -1) fails :negative_capacity
  expect choose([single(1, 1), single(-1, 1)], 5) fails :negative_weight(1)
  expect choose([single(9, -1)], 5) fails :negative_value(0)
  expect choose([limited(9, 0, -1)], 5) fails :negative_limit(0)
}

test "a total value that overflows is refused" {
  expect choose([single(1, Int.max_value()), single(1, 1)], 2) fails :overflow
  expect choose([unlimited(1, 1 << 62)], 2) fails :overflow
  expect choose(List.filled(9, single(1, 1 << 61)), each(4, 8, 9)) fails :overflow
  expect choose([single(1, Int.max_value() - 1), single(1, 1)], 2).value == Int.max_value()
}

test "a table that's too large is refused, if there's no memory to do without it" {
  unit = 1_000_000_000_000
  things = [single(3 * unit, 4 * unit), single(2 * unit, 2 * unit), single(2 * unit, 2 * unit + 1)]
  expect choose(things, 4 * unit, max_memory: 0) fails :too_much_memory(_)
  expect choose(things, 4 * unit).counts == [0, 1, 1]
}

test "values that overflow together are accepted if they can't be taken together" {
  most = Int.max_value()
  expect choose([single(1, most), single(1, most), unlimited(1, most)], 1).value == most
  expect choose([grouped(1, most, "a"), grouped(2, most - 1, "a")], 9).counts == [1, 0]
}

test "no table is needed when everything fits" {
  things = [
    single(1 << 61, 1 << 60),
    limited(1 << 50, 3, 9),
    grouped(5, 1, "a"),
    grouped(7, 2, "a"),
  ]
  expect choose(things, Int.max_value()).counts == [1, 9, 0, 1]
}

test "huge weights are solved exactly if the values are small" {
  unit = 1_000_000_000_000
  things = [single(3 * unit, 4), single(2 * unit, 2), single(2 * unit, 3)]
  expect choose(things, 4 * unit).counts == [0, 1, 1]
}

test "huge values are solved exactly if the weights are small" {
  unit = 1_000_000_000_000
  things = [single(3, 4 * unit), single(2, 2 * unit), single(2, 2 * unit + 1)]
  expect choose(things, 4).counts == [0, 1, 1]
}
