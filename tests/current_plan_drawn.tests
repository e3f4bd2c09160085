// Draws problems and plans, and compares each answer with the model's.
import knapsack { Tolerance }
import random { Rng }
import ../core/compare { outcome_of }
import ../support/things { Thing, choose }
import ./model
import ./problems { Capacity, Few, crowded, least_capacity, with_requirements }

const tolerances: List<Tolerance> = [0, 0.001, 0.03, 0.2, 1]

// This is little enough that some problems are refused for it.
const max_memory = 2000

fn expect_as_model(things: [Thing], capacity: Int, tolerance: Tolerance, plan: [Int]) {
  without = choose(things, capacity, tolerance, max_memory) catch refusal {
    expect outcome_of(() => choose(things, capacity, tolerance, max_memory, plan))
      == :refused(refusal)
    return
  }

  chosen = choose(things, capacity, tolerance, max_memory, plan)
  expect chosen == model.with_plan(things, capacity, tolerance, plan, without)

  // Whichever answer it was, passing it back changes nothing.
  for answer in [without, chosen] {
    expect choose(things, capacity, tolerance, max_memory, answer.counts) == answer
  }
}

// Returns the answer for another capacity, with up to two of its counts off by one.
fn stale_plan(edit rng: Rng, things: [Thing], old_capacity: Int) -> List<Int> {
  var plan = choose(things, old_capacity, 0.1).counts
  for _ in 0..rng.below(3) { plan[rng.below(plan.size)] += rng.between(-1, 1) }
  plan
}

test "every small plan gets the model's answer" (drawn: Few, capacity: Capacity, seed: u32) {
  var rng = random.new(seed)
  things = with_requirements(edit rng, problems.things_of(drawn), highest: 1)
  tolerance = tolerances[rng.below(tolerances.size)]
  for digits in 0..Int(3).pow(things.size) {
    plan = List.filled_by(things.size, at => digits / Int(3).pow(at) % 3)
    expect_as_model(things, capacity, tolerance, plan)
  }
}

test "so does a stale plan, with small numbers or huge ones" (seed: u32) {
  var rng = random.new(seed)
  for tolerance in tolerances {
    unit = 1 << (45 * rng.below(2))
    optional = crowded(edit rng, rng.between(1, 20), 12 * unit, 30 * unit).map(thing => {
      Thing { ..thing, weight: thing.weight + unit, value: thing.value * min(rng.below(5), 1) }
    })

    things = if rng.chance(0.5) { optional } else { with_requirements(edit rng, optional, 2) }
    old_capacity = least_capacity(things) + rng.below(60 * unit)
    plan = stale_plan(edit rng, things, old_capacity)
    expect_as_model(things, old_capacity + rng.between(-2 * unit, 4 * unit), tolerance, plan)
  }
}

test "any counts are safe to pass, with any items" (
  pairs: List<(Thing, Int)>,
  capacity: Int,
  tolerance: Tolerance,
) {
  expect_as_model(pairs.map(pair => pair.0), capacity, tolerance, pairs.map(pair => pair.1))
}
