// Says whether the package agrees with the plain solver. Only tests and tested claims use this.
import ./entries { entries_of }
import ./problem { Item, Refusal, Selection, Shortage, Tolerance }
import ./required { Problem, Split }
import ./solver as plain

// A test has no time for a larger table than this, in bytes.
const largest_table = 1 << 18

// A table is slow if its bytes times the items come to this.
const slow_table = 1 << 28

pub type Outcome = chosen(Selection) | refused(Refusal)

pub fn outcome_of(solve: fn() -> Selection fails Refusal) -> Outcome {
  chosen = solve() catch refusal { return :refused(refusal) }
  :chosen(chosen)
}

// The package has to give the plain solver's very counts, bound or refusal. But in place of a
// refusal for memory, it may give the answer that enough memory would. And with a tolerance, it may
// give the exact answer if the problem is evenly dense or its table is slow or doesn't fit.
pub fn is_as_plain(
  outcome: Outcome,
  items: [Item],
  capacity: Int,
  tolerance: Tolerance,
  max_memory: Size,
) -> Bool {
  expected = outcome_of(() => plain.solve(items, capacity, tolerance, max_memory))
  if outcome == expected { return true }
  if outcome is :refused(_) { return false }
  has_no_table = expected is :refused(:too_much_memory(_))
  if has_no_table and matches_least_table(outcome, items, capacity, tolerance) { return true }

  tolerance > 0
    and is_exact(outcome, items, capacity)
    and (has_no_table
      or is_evenly_dense(items, capacity)
      or has_slow_table(items, capacity, tolerance))
}

// Whether it's the plain solver's answer in the least memory that it accepts. If that's too much to
// compare with, this returns true, and tests/no_table.tests checks such answers.
fn matches_least_table(
  outcome: Outcome,
  items: [Item],
  capacity: Int,
  tolerance: Tolerance,
) -> Bool {
  needed = table_bytes(items, capacity, tolerance)
  needed > largest_table
    or outcome == outcome_of(() => plain.solve(items, capacity, tolerance, Size(needed)))
}

fn is_exact(outcome: Outcome, items: [Item], capacity: Int) -> Bool {
  outcome is :chosen(chosen)
    and chosen.value == chosen.upper_bound
    and matches_least_table(outcome, items, capacity, tolerance: 0)
}

fn is_evenly_dense(items: [Item], capacity: Int) -> Bool {
  split = Split(Problem(items, capacity)) catch _ { return false }
  plain.is_evenly_dense(entries_of(split.extras, split.spare_room) catch _ { return false })
}

fn has_slow_table(items: [Item], capacity: Int, tolerance: Tolerance) -> Bool {
  table_bytes(items, capacity, tolerance) * items.size >= slow_table
}

// Returns 0 for a problem that needs no table.
fn table_bytes(items: [Item], capacity: Int, tolerance: Tolerance) -> i128 {
  outcome = outcome_of(() => plain.solve(items, capacity, tolerance, max_memory: 0))
  if outcome is :refused(:too_much_memory(shortage)) { shortage.needed } else { 0 }
}
