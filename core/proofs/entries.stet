// Why turning items into entries loses no selection.
part of entries

// An entry has its item's numbers and group, and allows any count that could be taken of it.
spec fn stands_for(entry: Entry, item: Item, capacity: Int) -> Bool {
  entry.weight == item.weight
    and entry.value == item.value
    and (if entry.group is some(group) { item.rule is :one_of(name) and name == group })
    and every count: Int {
      if obeys(item.rule, count) and count * item.weight <= capacity { count <= entry.limit }
    }
}

spec fn is_useless(item: Item, capacity: Int) -> Bool {
  item.value == 0 or every count: Int {
    if obeys(item.rule, count) and count * item.weight <= capacity { count == 0 }
  }
}

// Whether these are the entries for the items, in the items' order.
spec fn describes(entries: [Entry], items: [Item], capacity: Int) -> Bool {
  item = items.last() else return entries.size == 0
  earlier = items[..items.size - 1]
  if item.weight < 0 { return false }
  if is_useless(item, capacity) and describes(entries, earlier, capacity) { return true }
  entry = entries.last() else return false
  entry.item == earlier.size
    and stands_for(entry, item, capacity)
    and describes(entries[..entries.size - 1], earlier, capacity)
}

// Whether any of the first `end` items in a group is taken.
spec fn uses_group(items: [Item], counts: [Int], end: Int, group: Text) -> Bool {
  any at in 0..min(end, items.size) {
    items[at].rule is :one_of(name) and name == group and count_at(counts, at) > 0
  }
}

// The induction is over the first `end` items.
proof fn keeps_selection(
  entries: [Entry],
  items: [Item],
  capacity: Int,
  counts: List<Int>,
  end: Int,
) {
  require 0 <= end <= items.size, describes(entries, items[..end], capacity)
  require keeps_rules(items, counts), total_weight(items[..end], counts) <= capacity
  decreases end
  claim 0 <= packed_weight(entries, counts) <= total_weight(items[..end], counts)
  claim packed_value(entries, counts) == total_value(items[..end], counts)
  claim every entry in entries { 0 <= taken(entry, counts) <= entry.limit }
  claim every group: Text {
    taken_from(entries, counts, group) <= if uses_group(items, counts, end, group) { 1 } else { 0 }
  }

  if end > 0 {
    item = items[end - 1]
    count = counts[end - 1]
    earlier = items[..end - 1]

    if is_useless(item, capacity) and describes(entries, earlier, capacity) {
      keeps_selection(entries, items, capacity, counts, end - 1)
    } else {
      rest = entries[..entries.size - 1]
      entry = entries[entries.size - 1]
      keeps_selection(rest, items, capacity, counts, end - 1)
      prove taken(entry, counts) == count and count <= entry.limit
    }
  }
}

proof fn order_is_ignored(a: [Entry], b: [Entry], capacity: Int, counts: [Int]) {
  require is_permutation(b, a), fits(a, capacity, counts)
  claim fits(b, capacity, counts) and packed_value(b, counts) == packed_value(a, counts)
}

// What a loop over the entries needs to know of the one at `at`: how it adds to the totals, and
// that if it's taken, nothing else in its stage was.
pub proof fn next_entry(entries: [Entry], counts: [Int], at: Int) {
  require 0 <= at < entries.size, respects(entries, counts)
  claim 0 <= taken(entries[at], counts) <= entries[at].limit
  claim packed_weight(entries[..at + 1], counts)
    == packed_weight(entries[..at], counts) + taken(entries[at], counts) * entries[at].weight
  claim packed_value(entries[..at + 1], counts)
    == packed_value(entries[..at], counts) + taken(entries[at], counts) * entries[at].value
  claim taken(entries[at], counts) == 0
    or is_stage_start(entries, at)
    or is_untouched(entries, counts, at)

  if entries[at].group is some(group) and not is_stage_start(entries, at) {
    touched_is_counted(entries, counts, at, group)
  }
}

proof fn touched_is_counted(entries: [Entry], counts: [Int], end: Int, group: Text) {
  require 0 < end <= entries.size, entries[end - 1].group == some(group)
  require every entry in entries { 0 <= taken(entry, counts) }
  decreases end
  claim is_untouched(entries, counts, end) or taken_from(entries[..end], counts, group) >= 1

  if not is_stage_start(entries, end - 1) { touched_is_counted(entries, counts, end - 1, group) }
}
