// The kind of item that the tests and the benchmarks pass to the package, and ways to write them.
import knapsack { Rule, Selection, Tolerance }
import ../core/problem { Item }

// This stands for a caller's own type, so it's kept apart from the solver's Item.
pub data Thing { weight: Int, value: Int, rule: Rule }

pub fn choose(
  things: [Thing],
  capacity: Int,
  tolerance: Tolerance = 0,
  max_memory: Size = knapsack.default_max_memory,
  current_plan: [Int] = [],
) -> Selection {
  knapsack.choose(
    things,
    capacity,
    thing => thing.weight,
    thing => thing.value,
    thing => thing.rule,
    tolerance,
    max_memory,
    current_plan,
  )
}

pub fn items_of(things: [Thing]) -> List<Item> {
  things.map(Thing { weight, value, rule } => Item { weight, value, rule })
}

pub fn single(weight: Int, value: Int) -> Thing { limited(weight, value, 1) }

pub fn limited(weight: Int, value: Int, limit: Int) -> Thing {
  Thing { weight, value, rule: :up_to(limit) }
}

pub fn unlimited(weight: Int, value: Int) -> Thing { Thing { weight, value, rule: :unlimited } }

pub fn at_least(weight: Int, value: Int, least: Int) -> Thing {
  Thing { weight, value, rule: :at_least(least) }
}

pub fn between(weight: Int, value: Int, least: Int, most: Int) -> Thing {
  Thing { weight, value, rule: :between(least, most) }
}

pub fn grouped(weight: Int, value: Int, group: Str) -> Thing {
  Thing { weight, value, rule: :one_of(group) }
}

pub fn exactly_one(weight: Int, value: Int, group: Str) -> Thing {
  Thing { weight, value, rule: :exactly_one_of(group) }
}

// It's worth its weight, as in a subset sum.
pub fn amount(weight: Int, rule: Rule = :up_to(1)) -> Thing {
  Thing { weight, value: weight, rule }
}

// Lists a formula's values for 1 to `count`.
pub fn numbered<T: Owned>(count: Size, formula: fn(Int) -> T) -> List<T> {
  List.filled_by(count, at => formula(at + 1))
}

// Returns a number below `modulus` that jumps about as `i` counts up. It stands in for a random one
// where a problem has a known answer, since anyone can work it out again. 7,919 is just a prime.
pub fn scattered(i: Int, modulus: Int) -> Int { i.pow(3) * 7919 % modulus }
