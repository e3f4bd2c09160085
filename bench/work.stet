// Subset sums whose work test/work.sh counts, at tolerances from tight to loose.
import knapsack { Tolerance }
import random

// Returns the sum that was found. The seed picks the amounts, and whether they're in groups.
pub fn solve_subset_sum(seed: Int, tolerance: Tolerance) -> Int {
  var rng = random.new(seed)
  count = rng.between(40, 80)

  // One odd amount hides the common factor of the rest, and the target can't be met. That's exact
  // mode's hardest case.
  amounts =
    List.filled_by(count, at => (at, if at == 0 { 5001 } else { 10 * rng.between(500, 2000) }))
  knapsack.subset_sum(
    amounts,
    4000 * count + 5,
    ((_, amount)) => amount,
    ((at, _)) => if seed % 2 == 0 { :up_to(1) } else { :one_of("{at / 2}") },
    tolerance,
  ).weight
}
