// Exact mode prefers the earlier of identical items. These don't use the plain solver, since it
// could share a mistake.
import knapsack
import random { Rng }
import ../core/compare { keeps_tie_rules }
import ../support/things { Thing, choose, items_of }
import ./model
import ./problems { Capacity, Few, crowded, least_capacity, with_requirements }

fn expect_tie_rules(things: [Thing], counts: [Int]) {
  expect keeps_tie_rules(items_of(things), counts)
}

// Draws from just a few kinds, so that most items have twins, near and far.
fn repeated(edit rng: Rng, kinds: [Thing], count: Size) -> List<Thing> {
  List.filled_by(count, _ => kinds[rng.below(kinds.size)])
}

test "the earlier twin is preferred in small problems" (drawn: Few, capacity: Capacity) {
  things = problems.things_of(drawn + drawn.reversed() + drawn)
  expect_tie_rules(things, choose(things, capacity).counts)
}

test "the earlier twin is preferred by the greedy selection and the search" (seed: u32) {
  var rng = random.new(seed)
  for _ in 0..10 {
    kinds = crowded(edit rng, rng.between(1, 9), 20, 1 << rng.between(2, 12))
    things = repeated(edit rng, kinds, rng.below(80))
    expect_tie_rules(things, choose(things, rng.below(300)).counts)
  }
}

test "the earlier twin is preferred in a subset sum" (seed: u32) {
  var rng = random.new(seed)
  for _ in 0..10 {
    heaviest = 1 << rng.between(3, 14)
    things = repeated(edit rng, crowded(edit rng, rng.between(1, 9), heaviest, 1), rng.below(40))
      .map(thing => Thing { ..thing, value: thing.weight })
    target = rng.below(8 * heaviest)
    found = knapsack.subset_sum(things, target, thing => thing.weight, thing => thing.rule)
    expect_tie_rules(things, found.counts)
  }
}

// There's just the memory for the table, which is too little for most searches.
test "the earlier twin is preferred when the search leaves it to the table" (seed: u32) {
  var rng = random.new(seed)
  for _ in 0..10 {
    kinds = crowded(edit rng, 6, 9, 3).map(thing => {
      Thing { ..thing, weight: thing.weight + 2, value: 10 * thing.weight + 20 + thing.value }
    })

    (things, capacity) = (repeated(edit rng, kinds, 30), rng.below(60))
    expect_tie_rules(things, choose(things, capacity, max_memory: 24 * (capacity + 1)).counts)
  }
}

test "the earlier twin is preferred when the table doesn't fit" (seed: u32) {
  var rng = random.new(seed)
  unit = 1 << 40
  kinds = crowded(edit rng, rng.between(1, 6), 4 * unit, unit).map(thing => {
    weight = thing.weight + unit
    Thing { ..thing, weight, value: if seed % 2 == 0 { weight } else { weight + thing.value } }
  })

  things = repeated(edit rng, kinds, rng.below(30))
  expect_tie_rules(things, choose(things, rng.below(20 * unit)).counts)
}

test "the earlier twin is preferred for what's required, and for what's beyond it" (seed: u32) {
  var rng = random.new(seed)
  for round in 0..10 {
    var kinds = crowded(edit rng, rng.between(1, 9), 20, 1 << rng.between(2, 12))
    if round % 2 == 0 {
      kinds = kinds.map(thing => Thing { ..thing, value: thing.weight })
    }

    things = repeated(edit rng, with_requirements(edit rng, kinds, highest: 3), rng.below(60))
    expect_tie_rules(things, choose(things, least_capacity(things) + rng.below(200)).counts)
  }
}
