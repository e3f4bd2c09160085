// The package's promises, stated of its public functions. This file is only here for its claims,
// and the package's users can't import it.
import ./core/current { is_good_enough }
import ./core/problem {
  Item, are_faultless, can_fit, is_allowed, is_close, is_fair, is_sound, nothing_beats, total_value,
  total_weight,
}
import ./knapsack { Selection, Tolerance }

pub fn choose(
  items: [Item],
  capacity: Int,
  tolerance: Tolerance,
  max_memory: Size,
  plan: [Int],
) -> Selection {
  // It never overloads the caller, breaks a limit or a group, or misreports its totals.
  claim if succeeds {
    result.weight <= capacity and is_sound(items, capacity, result)
  }

  // Nor does it leave out what was promised, at any tolerance.
  claim if succeeds { meets_requirements(items, result.counts) }

  // In exact mode, no combination is worth more.
  claim if succeeds and tolerance == 0 { nothing_beats(items, capacity, result.value) }

  // No combination is worth more than the tolerance allows for, or than the bound that's reported.
  claim if succeeds {
    every counts: List<Int> {
      if is_allowed(items, capacity, counts) {
        is_close(result.value, total_value(items, counts), tolerance)
      }
    }
  }

  claim if succeeds { nothing_beats(items, capacity, result.upper_bound) }

  // The bound is tight enough to show that, so in exact mode it's the value.
  claim if succeeds { is_close(result.value, result.upper_bound, tolerance) }

  // It only refuses for a fault that the problem really has, and never answers a faulty one.
  claim if fails refusal { is_fair(refusal, items, capacity, max_memory) }
  spec is_sensible = capacity >= 0 and are_faultless(items, items.size)
  claim if succeeds { is_sensible }

  // It says that the requirements can't fit just when they can't, and a capacity that it then gives
  // is the least that holds them.
  claim if is_sensible { (fails :cannot_fit(_)) == not can_fit(items, capacity) }
  claim if fails :cannot_fit(least) {
    every larger: Int {
      can_fit(items, larger) == (least is some(enough) and larger >= enough)
    }
  }

  // So nobody with a sensible problem and the memory for a table of its spare room is turned away.
  spec has_memory = every counts: List<Int> {
    if is_allowed(items, capacity, counts) {
      24 * (capacity - total_weight(items, counts) + 1) <= max_memory
    }
  }

  claim if is_sensible
      and can_fit(items, capacity)
      and nothing_beats(items, capacity, (1 << 62) - 1)
      and has_memory {
    succeeds
  }

  // Nobody has to change a plan that's still allowed, and within the tolerance of the bound.
  claim if succeeds and is_good_enough(plan, items, capacity, tolerance, result.upper_bound) {
    result.counts == plan
  }

  knapsack.choose(
    items,
    capacity,
    item => item.weight,
    item => item.value,
    item => item.rule,
    tolerance,
    max_memory,
    plan,
  )
}

pub fn subset_sum(
  items: [Item],
  target: Int,
  tolerance: Tolerance,
  max_memory: Size,
  plan: [Int],
) -> Selection {
  // It promises the same, of items that are worth their weights.
  spec weighed =
    items.map(item => Item { weight: item.weight, value: item.weight, rule: item.rule })
  claim if succeeds { is_sound(weighed, target, result) }
  claim if succeeds { nothing_beats(weighed, target, result.upper_bound) }
  claim if succeeds { is_close(result.value, result.upper_bound, tolerance) }
  claim if succeeds and tolerance == 0 { nothing_beats(weighed, target, result.value) }
  claim if fails refusal { is_fair(refusal, weighed, target, max_memory) }
  spec is_sensible = target >= 0 and are_faultless(weighed, weighed.size)
  claim if succeeds { is_sensible }
  claim if succeeds { meets_requirements(items, result.counts) }
  claim if is_sensible { (fails :cannot_fit(_)) == not can_fit(weighed, target) }
  claim if succeeds and is_good_enough(plan, weighed, target, tolerance, result.upper_bound) {
    result.counts == plan
  }

  // Nobody is turned away who has four bits for each sum, as the default has for a billion of them.
  claim if target * items.size <= Int.max_value() and 32 * (target / 64 + 1) <= max_memory {
    never fails :too_much_memory(_)
  }

  claim if target <= 1_000_000_000
      and items.size <= 9_000_000_000
      and max_memory == knapsack.default_max_memory {
    never fails :too_much_memory(_)
  }

  knapsack.subset_sum(
    items,
    target,
    item => item.weight,
    item => item.rule,
    tolerance,
    max_memory,
    plan,
  )
}

// This is worded apart from `is_allowed`, so that a slip there can't hide a broken promise.
spec fn meets_requirements(items: [Item], counts: [Int]) -> Bool {
  counts.size == items.size and every at, item in items {
    match item.rule {
      :at_least(least) | :between(least, _) => counts[at] >= least
      :exactly_one_of(_) => any chosen in 0..items.size {
        items[chosen].rule == item.rule and every other, member in items {
          if member.rule == item.rule { counts[other] == Int(other == chosen) }
        }
      }
      else => true
    }
  }
}
