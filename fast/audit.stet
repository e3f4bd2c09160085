// Checks the counts that were found against the caller's own items, so that a bug in finding a
// selection can't return one that breaks a rule.

import ../core/problem { Selection, is_sound, keeps_rules, total_value, total_weight, totals_with }
import ./catalog { Catalog, group_start, is_listed }
import ./scan { nonzero_positions }

// Adds up so many of each entry. Returns none if that breaks the capacity, a limit or a group.
pub fn audit(catalog: Catalog, held: [Int], upper_bound: Int) -> Selection? {
  proved require catalog.is_faithful()
  claim if result is some(chosen) {
    is_sound(catalog.given, catalog.capacity, chosen) and chosen.upper_bound == upper_bound
  }

  var counts = List.filled(catalog.item_count, 0), weight = 0, value = 0

  // The groups before this one have been used or passed.
  var group: Size = 0
  positions = nonzero_positions(held[..catalog.entries.size])
  for done, at in positions {
    invariant keeps_rules(catalog.given, counts) and group <= catalog.groups.size
    invariant weight == total_weight(catalog.given, counts)
      and value == total_value(catalog.given, counts)
    invariant every item in 0..counts.size { counts[item] == 0 or is_listed(catalog.entries, item) }
    invariant every place, entry in catalog.entries {
      if counts[entry.item] != 0 {
        done > 0
          and place <= positions[done - 1]
          and place < group_start(catalog.loose_count, catalog.groups, group)
      }
    }

    (entry, count) = (catalog.entries[at], held[at])
    if count < 0 or count > entry.limit { return none }
    if at >= catalog.loose_count {
      while group < catalog.groups.size and catalog.groups[group].end <= at { group += 1 }
      if group == catalog.groups.size or at < catalog.groups[group].start { return none }
      group += 1
    }

    proof totals_with(catalog.given, counts, entry.item, count)
    counts[entry.item] = count
    weight += count * entry.weight
    value += count * entry.value
  }

  if weight > catalog.capacity { return none }
  Selection { counts, weight, value, upper_bound }
}
