// Compares the package with the plain solver, on problems too large to try every combination.
import knapsack { Tolerance }
import random
import ../support/things { Thing, grouped, limited, single }
import ./problems { Capacity, Few, crowded, expect_as_plain }

const tolerances: List<Tolerance> = [0, 0, 0.001, 0.01, 0.03, 0.1, 1]

test "small problems" (drawn: Few, capacity: Capacity, tolerance: Tolerance) {
  expect_as_plain(problems.things_of(drawn), capacity)
  expect_as_plain(problems.things_of(drawn), capacity, tolerance)
}

test "problems that are full of ties, on either axis" (seed: u32) {
  var rng = random.new(seed)
  for tolerance in tolerances {
    things = crowded(edit rng, rng.below(40), rng.between(1, 12), rng.between(1, 12))
    (heavier, dearer) = (rng.between(-1, 9), rng.between(-1, 9))
    shifted = things.map(thing => {
      Thing { ..thing, weight: thing.weight + heavier, value: thing.value + dearer }
    })

    expect_as_plain(shifted, rng.below(150), tolerance)
  }
}

test "the greedy selection, where densities are too close for a float to tell apart" (seed: u32) {
  var rng = random.new(seed)
  things = crowded(edit rng, 60, 1 << 50, 1 << rng.below(36))
    .map(thing => Thing { ..thing, value: 3 * thing.weight + thing.value })
  expect_as_plain(things, rng.below(1 << 55), tolerance: 1)
}

test "the greedy selection, where a boulder leaves room for many pebbles" (seed: u32) {
  var rng = random.new(seed)
  boulders = List.filled(2, single(1000, 1_000_000))
  expect_as_plain(crowded(edit rng, 80, 9, 30) + boulders, rng.between(1000, 1999), tolerance: 1)
}

test "values that follow the weights, and are rounded" (seed: u32) {
  var rng = random.new(seed)
  for tolerance in tolerances[3..6] {
    things = crowded(edit rng, rng.below(16), 12, 1 << rng.between(10, 24)).map(thing => {
      weight = thing.weight + 3
      Thing { ..thing, weight: weight << 30, value: (weight << 20) + thing.value }
    })

    expect_as_plain(things, rng.below(60 << 30), tolerance)
  }
}

test "more moves that lose little than there are marks" (seed: u32) {
  var rng = random.new(seed)
  things = crowded(edit rng, 150, 4, 1).map(thing => {
    Thing { ..thing, weight: 100 * thing.weight, value: 200 * thing.weight + rng.below(2) }
  })

  expect_as_plain(things, rng.between(1000, 1500))
}

test "a tolerance, where either table might be the quicker or the only one that fits" (seed: u32) {
  var rng = random.new(seed)
  for tolerance in tolerances[3..6] {
    things = crowded(edit rng, 5, 20, 900).map(thing => Thing { ..thing, weight: thing.weight + 9 })
    expect_as_plain(things, rng.below(200), tolerance, max_memory: rng.below(9000))
  }
}

test "many copies of items that earn a fee and a rate, where remainders decide" (seed: u32) {
  var rng = random.new(seed)
  scale = 1 << (12 * rng.below(3))
  things = List.filled_by(30, _ => {
    weight = rng.between(5, 30)
    value = scale * (50 + weight * rng.between(9, 11))
    limited(weight, value, rng.between(1, 12))
  })

  expect_as_plain(things, rng.below(1500))
}

test "evenly dense items under every rule, with or without a common factor" (seed: u32) {
  var rng = random.new(seed)
  for tolerance in tolerances[..3] {
    (factor, worth) = (rng.between(1, 3), rng.between(1, 3))
    things = crowded(edit rng, rng.below(20), 1 << rng.between(2, 8), 1).map(thing => {
      Thing { ..thing, weight: factor * (thing.weight + 4), value: worth * (thing.weight + 4) }
    })

    expect_as_plain(things, rng.below(600), tolerance)
  }
}

test "a subset sum whose sums are sparse" (seed: u32) {
  var rng = random.new(seed)
  things = List.filled_by(rng.below(14), _ => {
    weight = rng.between(100, 2000)
    single(weight, weight)
  })

  expect_as_plain(things, rng.below(8000))
}

test "members of a group that rounding makes equal" {
  unit = 1_000_000_000_000
  twins = [grouped(4 * unit, 4 * unit, "a"), grouped(4 * unit, 4 * unit + 1, "a")]
  expect_as_plain(twins + [single(4 * unit, 4 * unit), single(6 * unit, 7 * unit)], 8 * unit, 0.01)
}
