// Draws problems that have requirements, and checks each of the package's promises on them.
import knapsack { Tolerance }
import random
import ../support/things { Thing, choose }
import ./model
import ./problems { Capacity, Few, crowded, expect_as_plain, least_capacity, with_requirements }

const tolerances: List<Tolerance> = [0, 0.001, 0.03, 0.2, 1]

fn expect_as_every_combination(things: [Thing], capacity: Int) {
  best = model.best_if_any(things, capacity) else {
    least = least_capacity(things)
    expect model.best_if_any(things, least) is not none
    expect model.best_if_any(things, least - 1) is none
    for tolerance in tolerances {
      expect choose(things, capacity, tolerance, max_memory: 0) fails :cannot_fit(some(least))
    }

    return
  }

  for tolerance in tolerances {
    chosen = choose(things, capacity, tolerance)
    expect model.is_sound(things, capacity, chosen) and chosen.upper_bound >= best.value
    expect (best.value - chosen.value) * 1_000_000_000 <= best.value * tolerance.units
    expect tolerance > 0 or (chosen.weight == best.weight and chosen.upper_bound == best.value)
    for at, thing in things {
      if thing.value > 0 or thing.rule is :exactly_one_of(_) { continue }
      expect chosen.counts[at] == model.minimum(thing)
    }
  }
}

test "small problems match trying every combination" (drawn: Few, capacity: Capacity, seed: u32) {
  var rng = random.new(seed)
  things = with_requirements(edit rng, problems.things_of(drawn), highest: 2)
  expect_as_every_combination(things, capacity)
}

test "crowded problems match it too, with small numbers or huge ones" (seed: u32) {
  var rng = random.new(seed)
  for unit in [1, 1, 1 << 45] {
    optional = crowded(edit rng, 7, 12 * unit, 30 * unit).map(thing => {
      weight = thing.weight + 3 * unit
      Thing { ..thing, weight, value: [thing.value, weight, weight + unit][seed % 3] }
    })

    things = with_requirements(edit rng, optional, highest: 1)
    expect_as_every_combination(
      things,
      max(least_capacity(things) + rng.between(-2 * unit, 20 * unit), 0),
    )
  }
}

test "24 bytes for each unit of spare room are enough, however much is required" (seed: u32) {
  var rng = random.new(seed)
  for tolerance in tolerances {
    optional = crowded(edit rng, rng.below(20), 1 << rng.between(3, 8), 1 << rng.between(3, 25))
    things = with_requirements(edit rng, optional, highest: 1 << rng.below(30))
    spare_room = rng.below(400)
    (capacity, max_memory) = (least_capacity(things) + spare_room, 24 * (spare_room + 1))
    expect choose(things, capacity, tolerance, max_memory) succeeds
    expect_as_plain(things, capacity, tolerance, max_memory)
    expect_as_plain(things, capacity, tolerance, max_memory >> rng.between(1, 12))
  }
}

test "a subset sum needs only four bits for each unit of spare room" (seed: u32) {
  var rng = random.new(seed)
  for tolerance in tolerances {
    amounts = crowded(edit rng, rng.below(30), 1 << rng.between(5, 12), 1)
      .map(thing => Thing { ..thing, value: thing.weight })
    things = with_requirements(edit rng, amounts, highest: 1000)
    spare_room = rng.below(5000)
    (target, max_memory) = (least_capacity(things) + spare_room, 32 * (spare_room / 64 + 1))
    expect choose(things, target, tolerance, max_memory) succeeds
    expect_as_plain(things, target, tolerance, max_memory)
  }
}
