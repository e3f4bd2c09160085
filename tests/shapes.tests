// Compares the package with the plain solver on each of the classic shapes of problem, with numbers
// of any size and under any mix of rules.
import knapsack { Rule, Tolerance }
import random { Rng }
import ../support/things { Thing }
import ./problems { expect_as_plain, least_capacity, with_requirements }

// How a value follows from a weight.
type Shape = unrelated | equal | with_fee | with_discount | noisy | flattening

type Rules = singles | limits | scattered_groups | runs_of_groups | no_limits

fn any_things(edit rng: Rng, count: Size, weight_bits: Int) -> List<Thing> {
  value_bits = any_bits(edit rng)
  (shape, noise) = (Shape.all[rng.below(Shape.all.size)], 1 << rng.below(value_bits))
  (groups, lightest) = (rng.between(1, count), rng.below(2) * rng.below(1 << weight_bits))
  factor = if rng.chance(0.3) { rng.between(1, 1 << rng.below(weight_bits)) } else { 1 }

  // If this is none, each item draws its own.
  usual_rules = Rules.all.get(rng.below(Rules.all.size + 2))
  List.filled_by(count, at => {
    var weight = rng.between(lightest, 1 << weight_bits)
    if rng.chance(0.97) { weight -= weight % factor }
    scaled = Int((i128(weight) << value_bits) >> weight_bits)
    value = match shape {
      :unrelated => rng.below(1 << value_bits)
      :equal => weight
      :with_fee => scaled + noise
      :with_discount => max(scaled - noise, 0)
      :noisy => scaled + rng.below(noise)
      :flattening => scaled.isqrt() * rng.between(1, 3)
    }

    rule: Rule = match (usual_rules else Rules.all[rng.below(Rules.all.size)]) {
      :singles => :up_to(1)
      :limits => :up_to(rng.below(1 << rng.between(1, 6)))
      :scattered_groups => :one_of("{rng.below(groups)}")
      :runs_of_groups => :one_of("{at * groups / count}")
      :no_limits => :unlimited
    }

    Thing { weight, value, rule }
  })
}

fn any_bits(edit rng: Rng) -> Int {
  rng.between(1, if rng.chance(0.3) { 57 } else { 9 })
}

const tolerances: List<Tolerance> = [0, 0, 0, 0.000000001, 0.003, 0.01, 0.05, 0.2]

test "every shape of problem" (seed: u32) {
  var rng = random.new(seed)
  for tolerance in tolerances {
    (count, weight_bits) = (rng.between(1, 1 << rng.between(1, 5)), any_bits(edit rng))
    things = any_things(edit rng, count, weight_bits)
    expect_as_plain(things, rng.below(count << weight_bits), tolerance, 1 << rng.between(10, 16))
  }
}

test "every shape of problem, with requirements" (seed: u32) {
  var rng = random.new(seed)
  for tolerance in tolerances {
    (count, weight_bits) = (rng.between(1, 1 << rng.between(1, 5)), any_bits(edit rng))
    optional = any_things(edit rng, count, weight_bits)

    // The requirements may start anywhere in the list.
    start = if rng.chance(0.5) { 0 } else { rng.below(count) }
    things = optional[..start] + with_requirements(edit rng, optional[start..], highest: 1)
    capacity = i128(least_capacity(things)) + rng.below(count << weight_bits)
    expect_as_plain(
      things,
      Int.of(capacity) else Int.max_value(),
      tolerance,
      1 << rng.between(10, 16),
    )
  }
}
