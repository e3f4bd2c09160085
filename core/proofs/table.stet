// Why a table misses no selection. Any counts lead to one cell, and that cell's score is at least
// theirs.
part of table

// What `count` copies are worth in whole units, when they're made from the bundles of `left`.
spec fn units_of(count: Int, left: Int, value: Amount, unit: Positive) -> Int {
  decreases left
  claim result >= 0
  claim if count == 0 { result == 0 }

  if left <= 0 { return 0 }
  bundle = left - left / 2
  if count < bundle { return units_of(count, left / 2, value, unit) }
  bundle * value / unit + units_of(count - bundle, left / 2, value, unit)
}

spec fn cost_of(entry: Entry, axis: Axis, count: Int) -> Int {
  match axis {
    :by_weight => count * entry.weight
    :by_value(scale) => units_of(count, entry.limit, entry.value, scale.unit)
  }
}

spec fn gain_of(entry: Entry, axis: Axis, count: Int) -> Int {
  if axis is :by_weight { count * entry.value } else { -(count * entry.weight) }
}

spec fn first_score(axis: Axis) -> Int {
  if axis is :by_value(scale) { scale.capacity } else { 0 }
}

spec fn cell_of(entries: [Entry], axis: Axis, counts: [Int]) -> Int {
  entries.sum(entry => cost_of(entry, axis, taken(entry, counts)))
}

spec fn score_of(entries: [Entry], axis: Axis, counts: [Int]) -> Int {
  match axis {
    :by_weight => packed_value(entries, counts)
    :by_value(scale) => scale.capacity - packed_weight(entries, counts)
  }
}

spec fn covers(row: [Int], entries: [Entry], axis: Axis, counts: [Int]) -> Bool {
  cell = cell_of(entries, axis, counts)
  cell >= 0 and (cell >= row.size or row[cell] >= score_of(entries, axis, counts))
}

// The row covers the counts of the first `end` entries. Within a group, so does the spare row if
// they have taken nothing from it yet.
spec fn both_cover(
  row: [Int],
  spare: [Int],
  entries: [Entry],
  end: Int,
  axis: Axis,
  counts: [Int],
) -> Bool {
  require 0 <= end <= entries.size

  covers(row, entries[..end], axis, counts)
    and if end > 0 and entries[end - 1].group is not none and is_untouched(entries, counts, end) {
      covers(spare, entries[..end], axis, counts)
    }
}

spec fn covers_all(row: [Int], spare: [Int], entries: [Entry], end: Int, axis: Axis) -> Bool {
  require 0 <= end <= entries.size

  every counts: List<Int> {
    if respects(entries, counts) { both_cover(row, spare, entries, end, axis, counts) }
  }
}

proof fn covers_alone(
  row: [Int],
  spare: [Int],
  row_before: [Int],
  spare_before: [Int],
  entries: [Entry],
  at: Int,
  axis: Axis,
) {
  require 0 <= at < entries.size, entries[at].group is none
  require covers_all(row_before, spare_before, entries, at, axis)
  require every count in 0..=entries[at].limit {
    builds_on(row, row_before, cost_of(entries[at], axis, count), gain_of(entries[at], axis, count))
  }

  claim covers_all(row, spare, entries, at + 1, axis)

  prove every counts: List<Int> {
    if respects(entries, counts) { both_cover(row, spare, entries, at + 1, axis, counts) }
  }
}

proof fn covers_in_group(
  row: [Int],
  spare: [Int],
  row_before: [Int],
  spare_before: [Int],
  entries: [Entry],
  at: Int,
  axis: Axis,
) {
  require 0 <= at < entries.size, entries[at].group is not none
  require covers_all(row_before, spare_before, entries, at, axis)
  require spare == if is_stage_start(entries, at) { row_before } else { spare_before }
  require builds_on(row, row_before, 0, 0)
  require builds_on(row, spare, cost_of(entries[at], axis, 1), gain_of(entries[at], axis, 1))
  claim covers_all(row, spare, entries, at + 1, axis)

  prove every counts: List<Int> {
    if respects(entries, counts) { both_cover(row, spare, entries, at + 1, axis, counts) }
  } by {
    next_entry(entries, counts, at)
  }
}

spec fn roundings_before(entries: [Entry], end: Int) -> Int {
  if end <= 0 or end > entries.size { return 0 }
  roundings_before(entries, end - 1)
    + if is_stage_start(entries, end - 1) { entries[end - 1].limit.bit_width() } else { 0 }
}

// Rounding never adds value, and loses less than a unit for each bundle.
proof fn bundles_lose_little(count: Int, left: Amount, value: Amount, unit: Positive) {
  require 0 <= count <= left
  decreases left
  claim 0
    <= count * value - units_of(count, left, value, unit) * unit
    <= (unit - 1) * left.bit_width()

  if left > 0 {
    bundle = left - left / 2
    bundles_lose_little(if count < bundle { count } else { count - bundle }, left / 2, value, unit)
  }
}

// The same for the first `end` entries. A group that's untouched hasn't had its rounding yet.
proof fn counts_lose_little(entries: [Entry], scale: Scale, counts: [Int], end: Int) {
  require 0 <= end <= entries.size, respects(entries, counts)
  decreases end

  spec lost = packed_value(entries[..end], counts)
    - cell_of(entries[..end], :by_value(scale), counts) * scale.unit
  spec is_owed =
    end > 0 and entries[end - 1].group is not none and is_untouched(entries, counts, end)
  claim 0
    <= lost
    <= (scale.unit - 1) * roundings_before(entries, end) - if is_owed { scale.unit - 1 } else { 0 }

  if end > 0 {
    entry = entries[end - 1]
    count = taken(entry, counts)
    counts_lose_little(entries, scale, counts, end - 1)
    next_entry(entries, counts, end - 1)
    bundles_lose_little(count, entry.limit, entry.value, scale.unit)
    prove cell_of(entries[..end], :by_value(scale), counts)
      == cell_of(entries[..end - 1], :by_value(scale), counts)
        + units_of(count, entry.limit, entry.value, scale.unit)
  }
}

proof fn peak_by_value(row: [Int], entries: [Entry], scale: Scale, cell: Int) {
  require every counts: List<Int> {
    if respects(entries, counts) { covers(row, entries, :by_value(scale), counts) }
  }

  require cell >= 0, every at in cell + 1..row.size { row[at] < 0 }

  spec bound = cell * scale.unit + (scale.unit - 1) * roundings_before(entries, entries.size)
  claim every counts: List<Int> {
    if respects(entries, counts) and is_in_table(entries, :by_value(scale), row.size - 1, counts) {
      packed_value(entries, counts) <= bound
    }
  }

  prove every counts: List<Int> {
    if respects(entries, counts) and is_in_table(entries, :by_value(scale), row.size - 1, counts) {
      packed_value(entries, counts) <= bound
    }
  } by {
    counts_lose_little(entries, scale, counts, entries.size)
  }
}
