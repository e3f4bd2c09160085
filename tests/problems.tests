// Ways to generate problems, and to check them.
import knapsack
import random
import ../core/compare { is_as_plain, outcome_of }
import ../support/things {
  Thing, choose, exactly_one, grouped, items_of, limited, single, unlimited,
}
import ./model

pub fn expect_as_plain(
  things: [Thing],
  capacity: Int,
  tolerance: knapsack.Tolerance = 0,
  max_memory: Size = knapsack.default_max_memory,
) {
  outcome = outcome_of(() => choose(things, capacity, tolerance, max_memory))
  expect is_as_plain(outcome, items_of(things), capacity, tolerance, max_memory)
}

// Each has to get one of its six encodings.
pub fn five_hundred_streams() -> List<Thing> {
  var things = List<Thing>()
  for s in 1..=500 {
    for (rate, quality) in [
      (400, 400),
      (800, 570),
      (1500, 720),
      (3000, 840),
      (5000, 910),
      (8000, 950),
    ] {
      things.push(exactly_one(rate * (60 + 37 * s % 91) / 100, quality * (1 + s * s % 53), "{s}"))
    }
  }

  things
}

// These are small enough that every combination can be tried.
pub type Small = Int where 0 <= it <= 12
pub type Limit = Int where 0 <= it <= 6
pub type Capacity = Int where 0 <= it <= 24
pub type Kind = once | up_to(Limit) | unlimited | red | blue
pub data Drawn { weight: Small, value: Small, kind: Kind }
pub type Few = List<Drawn> where it.size <= 5

pub fn things_of(drawn: [Drawn]) -> List<Thing> {
  drawn.map(Drawn { weight, value, kind } => match kind {
    :once => single(weight, value)
    :up_to(limit) => limited(weight, value, limit)
    // A weightless one would have endless combinations. It has a test of its own.
    :unlimited => unlimited(weight + 1, value)
    :red => grouped(weight, value, "red")
    :blue => grouped(weight, value, "blue")
  })
}

// Generated values lean toward zeros and short lists. These have weights and values that are spread
// evenly from 1, so that many selections compete.
pub fn crowded(edit rng: random.Rng, count: Size, max_weight: Int, max_value: Int) -> List<Thing> {
  List.filled_by(count, _ => {
    rule: knapsack.Rule = match rng.below(10) {
      0 => :unlimited
      1 | 2 => :up_to(rng.below(9))
      3..=5 => :up_to(1)
      else => :one_of("{rng.below(1 + count / 4)}")
    }

    Thing { weight: 1 + rng.below(max_weight), value: 1 + rng.below(max_value), rule }
  })
}

// Gives about half of the items a minimum of up to `highest`, and makes about half of the groups
// required. An item keeps as many copies above its minimum as it had in all.
pub fn with_requirements(edit rng: random.Rng, things: [Thing], highest: Int) -> List<Thing> {
  var is_required = Map<Text, Bool>()
  things.map(thing => {
    least = rng.below(2) * rng.between(0, highest)
    Thing {
      ..thing,
      rule: match thing.rule {
        :up_to(limit) if least > 0 => :between(least, least + limit)
        :unlimited if least > 0 => :at_least(least)
        :one_of(name) if is_required.get_or_insert(name, rng.chance(0.5)) => :exactly_one_of(name)
        else => thing.rule
      },
    }
  })
}

// The weight of the lightest way to meet the requirements.
pub fn least_capacity(things: [Thing]) -> Int {
  var lightest = Map<Text, Int>()
  for thing in things {
    if thing.rule is :exactly_one_of(name) {
      lightest[name] = min(thing.weight, lightest.get(name) else thing.weight)
    }
  }

  lightest.values().sum() + things.sum(thing => model.minimum(thing) * thing.weight)
}
