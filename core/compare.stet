// Says whether the package agrees with the plain solver. Only tests and benchmarks use this.
import ./entries { entries_of }
import ./problem { Item, Refusal, Selection, Tolerance }
import ./required { Problem, Split }
import ./solver as plain

// A test has no time for a larger table than this, in bytes.
const largest_table = 1 << 18

// A table is slow if its bytes times the items come to this.
const slow_table = 1 << 28

pub type Outcome = chosen(Selection) | refused(Refusal)

pub fn outcome_of(solve: fn() -> Selection fails Refusal) -> Outcome {
  chosen = solve() catch refusal { return :refused(refusal) }
  :chosen(chosen)
}

// Where its table is quick, the package has to give the plain solver's very counts, bound or
// refusal, or with a tolerance, the exact answer of an evenly dense problem. Where the table is
// slow or doesn't fit, it may find another selection that's as good, but may not add a refusal.
pub fn is_as_plain(
  outcome: Outcome,
  items: [Item],
  capacity: Int,
  tolerance: Tolerance,
  max_memory: Size,
) -> Bool {
  expected = outcome_of(() => plain.solve(items, capacity, tolerance, max_memory))
  if outcome == expected { return true }
  :chosen(chosen) = outcome else return false

  // That an answer is within its tolerance is proved, so only exact ones are compared.
  match expected {
    :refused(:too_much_memory(_)) =>
      tolerance > 0 or is_exact(chosen, items, exact_in_least_memory(items, capacity))
    :refused(_) => false
    :chosen(by_table) if has_slow_table(items, capacity, tolerance) =>
      tolerance > 0 or is_exact(chosen, items, by_table)
    :chosen(_) => {
      if tolerance == 0 or not is_evenly_dense(items, capacity) { return false }
      exact = exact_in_least_memory(items, capacity)
      is_exact(chosen, items, exact) and (exact is none or exact == chosen)
    }
  }
}

// Whether it meets its bound, breaks ties as it should, and is as valuable and as light as the
// plain solver's exact answer, if there's one to compare with.
fn is_exact(chosen: Selection, items: [Item], by_table: Selection?) -> Bool {
  chosen.value == chosen.upper_bound
    and keeps_tie_rules(items, chosen.counts)
    and (by_table is not some(exact)
      or (chosen.weight, chosen.value) == (exact.weight, exact.value))
}

// Returns none if the table is too large to compare with. tests/no_table.tests checks such answers.
fn exact_in_least_memory(items: [Item], capacity: Int) -> Selection? {
  needed = table_bytes(items, capacity, tolerance: 0) else 0
  if needed > largest_table { return none }
  plain.solve(items, capacity, 0, Size(needed)) catch _ { panic("the table fits") }
}

// Whether nothing is taken beyond its minimum if it's worthless, or while an identical item before
// it has copies left. An exactly-one group may have only worthless items. This reads the rules for
// itself, so that it can't share a mistake with a solver.
pub fn keeps_tie_rules(items: [Item], counts: [Int]) -> Bool {
  var passed_over = Set<Item>()
  for at, item in items {
    minimum = if item.rule is :at_least(least) | :between(least, _) { least } else { 0 }
    is_wasted = item.value == 0 and item.rule is not :exactly_one_of(_)
    if counts[at] != minimum and (is_wasted or passed_over.has(item)) { return false }
    is_used_up = item.rule is :up_to(limit) | :between(_, limit) and counts[at] == limit
    if not is_used_up { passed_over.add(item) }
  }

  true
}

fn is_evenly_dense(items: [Item], capacity: Int) -> Bool {
  split = Split(Problem(items, capacity)) catch _ { return false }
  plain.is_evenly_dense(entries_of(split.extras, split.spare_room) catch _ { return false })
}

fn has_slow_table(items: [Item], capacity: Int, tolerance: Tolerance) -> Bool {
  table_bytes(items, capacity, tolerance) is some(bytes) and bytes * items.size >= slow_table
}

// Returns the size of the plain solver's smaller table, or none if it needs no table. The problem
// can't be one that's refused for anything but memory.
pub fn table_bytes(items: [Item], capacity: Int, tolerance: Tolerance) -> i128? {
  match outcome_of(() => plain.solve(items, capacity, tolerance, max_memory: 0)) {
    :chosen(_) => none
    :refused(:too_much_memory(shortage)) => shortage.needed
    :refused(_) => panic("the problem has no fault, and doesn't overflow")
  }
}
