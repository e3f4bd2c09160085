import knapsack { Tolerance }
import random
import ../core/compare { table_bytes }
import ../support/things { Thing, choose, grouped, items_of, limited, single, unlimited }
import ./model
import ./problems { Capacity, Few }

const tolerances: List<Tolerance> = [0.0001, 0.01, 0.05, 0.1, 0.25, 0.5, 1]

fn expect_within(things: [Thing], capacity: Int, best: i128, tolerance: Tolerance) {
  chosen = choose(things, capacity, tolerance)
  expect model.is_sound(things, capacity, chosen)
  expect (best - chosen.value) * 1_000_000_000 <= best * tolerance.units
  expect chosen.upper_bound >= best
}

test "the loss is within the tolerance" (drawn: Few, capacity: Capacity, tolerance: Tolerance) {
  things = problems.things_of(drawn)
  expect_within(things, capacity, model.best(things, capacity).value, tolerance)
}

// With numbers this large, only a table of rounded values can fit.
test "it's within the tolerance when weights and values are both huge" (seed: u32) {
  var rng = random.new(seed)
  unit = 1 << 50
  things = problems.crowded(edit rng, 8, 12 * unit, 30 * unit).map(thing => {
    weight = thing.weight + 2 * unit

    // Values that follow the weights closely make the greedy selection a poor one.
    Thing { ..thing, weight, value: if seed % 2 == 0 { thing.value } else { weight + unit } }
  })

  capacity = rng.below(40 * unit)
  best = model.best(things, capacity).value
  for tolerance in tolerances { expect_within(things, capacity, best, tolerance) }
}

test "it's within the tolerance of exact mode, with many items and copies" (seed: u32) {
  var rng = random.new(seed)
  crumbs = problems.crowded(edit rng, 12, 9, 9)
  things = crumbs + problems.crowded(edit rng, 12, 400, 9000)
  capacity = rng.below(500)
  best = choose(things, capacity).value

  // Scaling the weights leaves the answer alone, and rules out a table by weight.
  heavy = things.map(thing => Thing { ..thing, weight: thing.weight << 40 })
  for tolerance in tolerances[1..] { expect_within(heavy, capacity << 40, best, tolerance) }
}

test "a tolerance solves what exact mode has no table for" {
  unit = 1_000_000_000_000
  things = [single(3 * unit, 4 * unit), single(2 * unit, 2 * unit), single(2 * unit, 2 * unit + 1)]
  expect table_bytes(items_of(things), 4 * unit, 0) == 24 * (4 * unit + 1)
  expect_within(things, 4 * unit, 4 * unit + 1, 0.001)
}

test "a tolerance solves what exact mode has no memory for" {
  var rng = random.new(1)
  amounts = List.filled_by(40, _ => rng.between(1 << 40, 1 << 41))
  (things, target) = (amounts.map(amount => single(amount, amount)), amounts[20..].sum())
  expect choose(things, target, max_memory: 1_000_000) fails :too_much_memory(_)
  expect choose(things, target, 0.002, max_memory: 1_000_000).value >= target - target / 500
}

test "billions of copies that are each worth less than the rounding still add up" {
  unit = 1_000_000_000_000
  things = [single(6 * unit, 9 * unit), single(6 * unit, 8 * unit), unlimited(1000, 1000)]
  expect_within(things, 10 * unit, 13 * unit, 0.001)
}

test "room that's left over goes to items that were rounded to nothing" {
  unit = 1_000_000_000_000
  things = [
    single(6 * unit, 9 * unit),
    single(10 * unit, 14 * unit),
    limited(1, 1, 3),
    grouped(2, 1, "a"),
  ]
  expect choose(things, 11 * unit, 0.01).counts == [0, 1, 3, 1]
}

test "the largest numbers don't overflow" {
  most = Int.max_value()
  things = [single(most / 2 + 1, most / 2 + 9), single(most, most - 99)]
  expect_within(things, most, most - 99, each(tolerances))
  expect_within([single(most, most)], most, most, each(tolerances))
}

test "the answer is exact if that's quicker than rounding" {
  things = [grouped(3, 5, ""), unlimited(16, 500_000_000)]
  expect choose(things, 18, 0.000000004, max_memory: 960).upper_bound == 500_000_000
}

test "a subset sum is exact if a bit for each sum is quicker than rounding" {
  var rng = random.new(1)
  amounts = List.filled_by(30, _ => rng.between(10_000, 50_000))
  expect knapsack.subset_sum(amounts, 300_007, n => n).weight == 300_007
  expect knapsack.subset_sum(amounts, 300_007, n => n, tolerance: 0.001).weight == 300_007
}
