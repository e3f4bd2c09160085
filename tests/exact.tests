import knapsack
import ./model { Thing }

type Small = Int where 0 <= it <= 12
type Capacity = Int where 0 <= it <= 40
data Drawn { weight: Small, value: Small }
type Few = List<Drawn> where it.size <= 8

fn choose(things: [Thing], capacity: Int) -> knapsack.Selection {
  knapsack.choose(things, capacity, thing => thing.weight, thing => thing.value)
}

fn single(weight: Int, value: Int) -> Thing { Thing { weight, value } }

test "exact mode matches trying every combination" (drawn: Few, capacity: Capacity) {
  things = drawn.map(each_one => single(each_one.weight, each_one.value))
  chosen = choose(things, capacity)
  expect model.is_sound(things, capacity, chosen)
  expect model.totals(things, chosen.counts) == model.best(things, capacity)
}

test "the densest item is left out when two others are worth more" {
  chosen = choose([single(10, 60), single(20, 100), single(30, 120)], 50)
  expect chosen.counts == [0, 1, 1] and chosen.weight == 50 and chosen.value == 220
}

test "nothing is taken if there's nothing, or nothing fits" {
  expect choose([], 5).counts.is_empty()
  expect choose([single(6, 1)], 5).counts == [0]
}

test "a weightless item is taken, and a worthless one isn't" {
  expect choose([single(0, 3), single(0, 0), single(1, 0)], each(0, 5)).counts == [1, 0, 0]
}

test "a tie goes to the lighter selection, and then to the earlier of identical items" {
  expect choose([single(5, 9), single(4, 9)], 5).counts == [0, 1]
  expect choose(List.filled(5, single(3, 7)), 8).counts == [1, 1, 0, 0, 0]
}

test "negative numbers are refused" {
  expect choose([], -1) fails :negative_capacity
  expect choose([single(1, 1), single(-1, 1)], 5) fails :negative_weight(1)
  expect choose([single(9, -1)], 5) fails :negative_value(0)
}

test "a total value that overflows is refused" {
  expect choose([single(1, Int.max_value()), single(1, 1)], 2) fails :overflow
  expect choose([single(1, Int.max_value() - 1), single(1, 1)], 2).value == Int.max_value()
}

test "a table that's too large is refused" {
  unit = 1_000_000_000_000
  things = [single(3 * unit, 4 * unit), single(2 * unit, 2 * unit), single(2 * unit, 2 * unit + 1)]
  expect choose(things, 4 * unit) fails :too_much_memory(_)
}
