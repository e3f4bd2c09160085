// Compares the public functions with the plain solver, on generated calls. That defines the ties
// and refusals which proved.stet's promises leave open. Nothing here is proved.
//
// These claims can't go beside those, since a test can only sample their combinations, and stops
// generating calls when it can't find the one that justifies an overflow.
import ./core/compare { Outcome, is_as_plain, outcome_of }
import ./core/problem { Item }
import ./knapsack { Tolerance }

pub fn choose_beside_plain(
  items: [Item],
  capacity: Int,
  tolerance: Tolerance,
  max_memory: Size,
) -> Outcome {
  tested claim is_as_plain(result, items, capacity, tolerance, max_memory)

  outcome_of(
    () => knapsack.choose(
      items,
      capacity,
      item => item.weight,
      item => item.value,
      item => item.rule,
      tolerance,
      max_memory,
    )
  )
}

pub fn subset_sum_beside_plain(
  items: [Item],
  target: Int,
  tolerance: Tolerance,
  max_memory: Size,
) -> Outcome {
  tested claim is_as_plain(result, worth_their_weights(items), target, tolerance, max_memory)

  outcome_of(() => {
    knapsack.subset_sum(
      items,
      target,
      item => item.weight,
      item => item.rule,
      tolerance,
      max_memory,
    )
  })
}

fn worth_their_weights(items: [Item]) -> List<Item> {
  items.map(item => Item { weight: item.weight, value: item.weight, rule: item.rule })
}
