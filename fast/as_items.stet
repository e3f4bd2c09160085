// Turns a catalog back into items, for the plain solver's table.

import ../core/problem { Item, are_optional, count_at, is_allowed, keeps_rules, obeys, total_value }
import ./catalog { Catalog, Entry, has_numbers_of, totals_by_entry }
import ./rival { Rival, copies_in, fits, value_in }

// Returns items that the plain solver treats just as it would the caller's.
pub fn items_of(catalog: Catalog, rival: Rival) -> List<Item> {
  proved require catalog.has_slots(rival) and fits(catalog, rival)
  claim is_allowed(result, catalog.capacity, rival)
    and total_value(result, rival) == value_in(catalog.entries, rival)
  claim are_optional(result)

  var items = List.filled(catalog.item_count, Item { weight: 0, value: 0, rule: :unlimited })
  for done, Entry { weight, value, limit, item } in catalog.entries {
    invariant has_numbers_of(items, catalog.entries[..done]) and items.size == catalog.item_count
    invariant every at, each in items {
      each.rule is :up_to(_) | :unlimited and obeys(each.rule, rival[at])
    }

    items[item] = Item { weight, value, rule: :up_to(limit) }
  }

  for rank, group in catalog.groups {
    invariant has_numbers_of(items, catalog.entries)
      and keeps_rules(items, rival)
      and are_optional(items)
    invariant every later in rank..catalog.groups.size { not takes_from(items, rival, later) }

    for at in group.start..group.end {
      invariant has_numbers_of(items, catalog.entries)
        and keeps_rules(items, rival)
        and are_optional(items)
      invariant every later in rank + 1..catalog.groups.size { not takes_from(items, rival, later) }
      invariant if takes_from(items, rival, rank) {
        copies_in(catalog.entries[group.start..at], rival) >= 1
      }

      prove copies_in(catalog.entries[group.start..at + 1], rival) <= 1
      items[catalog.entries[at].item].rule = :one_of(rank.sort_key())
    }
  }

  proof totals_by_entry(catalog.entries, items, rival, items.size)
  items
}

// Whether the rival takes from the group that `items_of` names for this rank.
spec fn takes_from(items: [Item], rival: [Int], rank: Int) -> Bool {
  any at, item in items {
    item.rule is :one_of(name) and name.bytes == sort_key_of(rank) and count_at(rival, at) != 0
  }
}
