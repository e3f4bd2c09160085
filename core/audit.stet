// Checks the solver's counts against the caller's own items, so that a bug in finding a selection
// can't return one that breaks a rule.

import ./problem { Item, Selection, are_optional, is_sound, obeys, total_value, total_weight }

// Adds up so many of each item. Returns none if that breaks the capacity, a limit or a group.
pub fn audit(items: [Item], capacity: Int, take counts: List<Int>, upper_bound: Int) -> Selection? {
  proved require are_optional(items)
  claim if result is some(chosen) {
    is_sound(items, capacity, chosen) and chosen.upper_bound == upper_bound
  }

  if counts.size != items.size { return none }
  var weight = 0, value = 0, used_groups = Set<Text>()
  for at, item in items {
    invariant weight == total_weight(items[..at], counts)
    invariant value == total_value(items[..at], counts)
    invariant every a in 0..at { obeys(items[a].rule, counts[a]) }
    invariant every a in 0..at {
      if items[a].rule is :one_of(group) and counts[a] != 0 { used_groups.has(group) }
    }

    invariant every b in 0..at {
      every a in 0..b {
        if items[a].rule is :one_of(_) and items[a].rule == items[b].rule {
          counts[a] == 0 or counts[b] == 0
        }
      }
    }

    count = counts[at]
    if count < 0 { return none }
    if item.rule is :up_to(limit) | :between(_, limit) and count > limit { return none }
    if item.rule is :one_of(group) and count > 0 {
      if count > 1 or used_groups.has(group) { return none }
      used_groups.add(group)
    }

    weight += count * item.weight
    value += count * item.value
  }

  if weight > capacity { return none }
  Selection { counts, weight, value, upper_bound }
}
