// Solves a problem with just the `max_memory` that its table needs, so that test/memory.sh can see
// what the call really takes. `memory CASE CAPACITY` prints what it may take, and then how much it
// raised the process's peak. A process has only one peak, so each case needs its own run.
import knapsack { Tolerance }
import random { Rng }
import ../core/compare { table_bytes }
import ../support/things { Thing, amount, items_of }
import ./harness { Problem, full_table, peak_bytes }

type Case =
  | table_by_weight
  | table_by_value
  | rounded_table
  | search
  | search_then_table
  | copies_then_table
  | sum_by_bits
  | sum_by_lists
  | full_table

fn drawn(count: Size, draw: fn(edit Rng, Int) -> Thing) -> List<Thing> {
  var rng = random.new(1)
  List.filled_by(count, at => draw(edit rng, at))
}

// Values that follow the weights are the hardest to search among. A group makes the table use its
// spare row.
fn with_fee(capacity: Int, heavier: Int = 1, dearer: Int = 1) -> List<Thing> {
  drawn(60, (edit rng, at) => {
    weight = rng.between(capacity / 20, capacity / 5)
    value = weight + capacity / 50
    Thing { weight: heavier * weight, value: dearer * value, rule: :one_of("{at / 2}") }
  })
}

// The capacity should be a multiple of 1,000.
fn problem_for(case: Case, capacity: Int) -> Problem {
  // The search leaves a problem with a number this large to the table.
  huge = (1 << 60) / capacity
  match case {
    :table_by_weight => Problem { things: with_fee(capacity, dearer: huge), capacity }
    :table_by_value => Problem {
      things: with_fee(capacity, heavier: huge),
      capacity: capacity * huge,
    }
    :rounded_table => Problem {
      things: with_fee(capacity, huge, huge),
      capacity: capacity * huge,
      tolerance: Tolerance.units(30_000_000_000 / capacity),
    }
    :full_table => full_table(capacity)

    // Nearly every item is as dense as the rest, and no selection fills the capacity.
    :search => Problem {
      things: drawn(300, (edit rng, at) => {
        tens = rng.between(1, capacity / 200)
        Thing { weight: 10 * tens, value: 1000 * tens + tens % 7, rule: :one_of("{at / 2}") }
      }),
      capacity: capacity + 9,
    }

    // Without its limit on memory, the search would take about twice as much as the table.
    :search_then_table => Problem {
      things: drawn(600, (edit rng, at) => {
        pairs = rng.between(capacity / 50, capacity / 10)
        Thing { weight: 2 * pairs, value: 1000 * pairs + at % 2, rule: :up_to(1) }
      }),
      capacity: capacity + 1,
    }

    // No move loses anything, so the search would list a dozen bundles of each item's copies.
    :copies_then_table => Problem {
      things: drawn(1000, (edit rng, at) => {
        pairs = rng.between(1, 4)
        Thing { weight: 2 * pairs, value: if at == 0 { 1 } else { 1000 * pairs }, rule: :unlimited }
      }),
      capacity: capacity + 1,
    }

    // One odd amount hides the common factor of the rest.
    :sum_by_bits => Problem {
      things: drawn(200, (edit rng, at) => {
        amount(if at == 0 { 11 } else { 10 * rng.between(1, capacity / 100) }, :one_of("{at / 2}"))
      }),
      capacity: capacity + 5,
    }

    // The later amounts come to far more than the capacity, and make the same sums in many ways.
    :sum_by_lists => Problem {
      things: drawn(400, (edit rng, at) => {
        weight = if at < 200 { 2 * rng.between(1, 4) } else { 100 * rng.between(1, capacity / 100) }
        amount(if at == 399 { capacity - 1 } else { weight })
      }),
      capacity: capacity + 1,
    }
  }
}

// Most items are as dense as each other, so a search can rule few of their moves out, and the table
// is small beside them. The seed picks their rules and sizes, and whether values are rounded.
pub fn any_problem(seed: Int) -> Problem {
  var rng = random.new(seed)
  is_rounded = seed % 2 == 1
  capacity = if is_rounded { 1 << rng.between(20, 50) } else { 2 * rng.between(100, 500) }
  count = if is_rounded { rng.between(10, 30) } else { rng.between(100, 300) }
  var things = List.filled_by(count, at => {
    weight = 2 * rng.between(1, 4)
    amount(weight, match seed / 2 % 4 {
      0 => :up_to(1)
      1 => :one_of("{at / 3}")
      2 => :up_to(rng.between(1, 40))
      else => :up_to(capacity / weight / if is_rounded { 10 * count } else { 1 })
    })
  })

  // Only one boulder fits, which defeats the greedy selection.
  boulder = Thing { weight: 2 * (capacity / 3), value: capacity, rule: :up_to(1) }
  things.extend([boulder, boulder])
  Problem { things, capacity: capacity + 1, tolerance: if is_rounded { 0.2 } else { 0 } }
}

// The plan is the greedy selection, which is allowed and takes no memory to find.
pub fn with_plan(take problem: Problem) -> Problem {
  problem.current_plan = Problem { ..problem, tolerance: 1 }.solve().counts
  problem
}

fn table_memory(problem: Problem) -> Size {
  bytes = table_bytes(items_of(problem.things), problem.capacity, problem.tolerance)
  Size(bytes else panic("the greedy selection isn't enough for any of the cases"))
}

// Returns the most bytes that the call should have taken.
fn solve_in_table_memory(take problem: Problem) -> Int {
  problem.max_memory = table_memory(problem)
  _ = problem.solve()
  problem.allowed_bytes()
}

// The same with only a part of the table's memory, so the problem may be refused.
pub fn try_in_less_memory(take problem: Problem, divisor: Int) -> Int {
  problem.max_memory = (table_memory(problem) - 1) / divisor
  _ = problem.solve() catch :too_much_memory(_) {}
  problem.allowed_bytes()
}

fn main() -> u8 {
  [name, size] = Env.args() else return usage()
  case = Case.all.first_where(case => name == case.name) else return usage()
  problem = problem_for(case, size.to_int() else return usage())
  before = peak_bytes()
  allowed = solve_in_table_memory(problem)
  Console.print("{allowed} {peak_bytes() - before}")
  0
}

fn usage() -> u8 {
  Log.line("usage: memory CASE CAPACITY")
  2
}
