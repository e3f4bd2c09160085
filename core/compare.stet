// Says whether the package agrees with the plain solver. Only tests and tested claims use this.
import ./entries { entries_of }
import ./problem { Item, Refusal, Selection, Shortage, Tolerance }
import ./solver as plain

// A test has no time for a larger table than this, in bytes.
const largest_table = 1 << 18

// A table is slow if its bytes times the items come to this.
const slow_table = 1 << 28

pub type Outcome = chosen(Selection) | refused(Refusal)

pub fn outcome_of(solve: fn() -> Selection fails Refusal) -> Outcome {
  chosen = solve() catch refusal { return :refused(refusal) }
  :chosen(chosen)
}

// The package has to give the plain solver's very counts, bound or refusal. But in place of a
// refusal for memory, it may give the answer that enough memory would. And with a tolerance, it may
// give the exact answer if the problem is evenly dense or its table is slow.
pub fn is_as_plain(
  outcome: Outcome,
  items: [Item],
  capacity: Int,
  tolerance: Tolerance,
  max_memory: Size,
) -> Bool {
  expected = outcome_of(() => plain.solve(items, capacity, tolerance, max_memory))
  if outcome == expected { return true }
  if outcome is :refused(_) { return false }
  if tolerance > 0
      and is_exact(outcome, items, capacity)
      and (is_evenly_dense(items, capacity) or has_slow_table(items, capacity, tolerance)) {
    return true
  }

  :refused(:too_much_memory(Shortage { needed, .. })) = expected else return false

  // tests/no_table.tests checks the answers whose table is too large to compare with.
  needed > largest_table
    or outcome == outcome_of(() => plain.solve(items, capacity, tolerance, Size(needed)))
}

fn is_exact(outcome: Outcome, items: [Item], capacity: Int) -> Bool {
  outcome is :chosen(chosen)
    and chosen.value == chosen.upper_bound
    and is_as_plain(outcome, items, capacity, tolerance: 0, max_memory: 0)
}

fn is_evenly_dense(items: [Item], capacity: Int) -> Bool {
  plain.is_evenly_dense(entries_of(items, capacity) catch _ { return false })
}

fn has_slow_table(items: [Item], capacity: Int, tolerance: Tolerance) -> Bool {
  outcome = outcome_of(() => plain.solve(items, capacity, tolerance, max_memory: 0))
  outcome is :refused(:too_much_memory(shortage)) and shortage.needed * items.size >= slow_table
}
