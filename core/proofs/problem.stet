// Facts about the totals of a selection.
part of problem

pub proof fn nothing_adds_nothing(items: [Item], counts: [Int]) {
  require every at, item in items { count_at(counts, at) == 0 or item == blank_item }
  decreases items.size
  claim total_weight(items, counts) == 0 and total_value(items, counts) == 0

  if items.size > 0 { nothing_adds_nothing(items[..items.size - 1], counts) }
}

// What the totals become when an item that wasn't taken is.
pub proof fn totals_with(items: [Item], counts: [Int], at: Int, count: Int) {
  require 0 <= at < counts.size, counts[at] == 0
  decreases items.size

  spec raised = counts.with_item_at(at, count)
  claim total_weight(items, raised)
    == total_weight(items, counts) + if at < items.size { count * items[at].weight } else { 0 }
  claim total_value(items, raised)
    == total_value(items, counts) + if at < items.size { count * items[at].value } else { 0 }

  if items.size > 0 { totals_with(items[..items.size - 1], counts, at, count) }
}

// No one item weighs more than the whole selection.
pub proof fn total_has_each(items: [Item], rival: [Int]) {
  require every at, item in items { item.weight >= 0 and count_at(rival, at) >= 0 }
  decreases items.size
  claim total_weight(items, rival) >= 0
  claim every at, item in items {
    count_at(rival, at) * item.weight <= total_weight(items, rival)
  }

  if items.size > 0 { total_has_each(items[..items.size - 1], rival) }
}
