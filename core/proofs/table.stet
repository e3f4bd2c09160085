// Why a table misses no selection. Any counts lead to one cell, and that cell's score is at least
// theirs.
part of table

// What `count` copies are worth in whole units, when they're made from the bundles of `left`.
spec fn units_of(count: Int, left: Int, value: Amount, unit: Positive) -> Int {
  decreases left
  claim result >= 0
  claim if count == 0 { result == 0 }

  if left <= 0 { return 0 }
  bundle = left - left / 2
  if count < bundle { return units_of(count, left / 2, value, unit) }
  bundle * value / unit + units_of(count - bundle, left / 2, value, unit)
}

spec fn cost_of(entry: Entry, axis: Axis, count: Int) -> Int {
  match axis {
    :by_weight => count * entry.weight
    :by_value(scale) => units_of(count, entry.limit, entry.value, scale.unit)
  }
}

spec fn gain_of(entry: Entry, axis: Axis, count: Int) -> Int {
  if axis is :by_weight { count * entry.value } else { -(count * entry.weight) }
}

spec fn first_score(axis: Axis) -> Int {
  if axis is :by_value(scale) { scale.capacity } else { 0 }
}

spec fn cell_of(entries: [Entry], axis: Axis, counts: [Int]) -> Int {
  entries.sum(entry => cost_of(entry, axis, taken(entry, counts)))
}

spec fn score_of(entries: [Entry], axis: Axis, counts: [Int]) -> Int {
  match axis {
    :by_weight => packed_value(entries, counts)
    :by_value(scale) => scale.capacity - packed_weight(entries, counts)
  }
}

spec fn covers(row: [Int], entries: [Entry], axis: Axis, counts: [Int]) -> Bool {
  cell = cell_of(entries, axis, counts)
  cell >= 0 and (cell >= row.size or row[cell] >= score_of(entries, axis, counts))
}

// The row covers the counts of the first `end` entries. Within a group, so does the spare row if
// they have taken nothing from it yet.
spec fn both_cover(
  row: [Int],
  spare: [Int],
  entries: [Entry],
  end: Int,
  axis: Axis,
  counts: [Int],
) -> Bool {
  require 0 <= end <= entries.size

  covers(row, entries[..end], axis, counts)
    and if end > 0 and entries[end - 1].group is not none and is_untouched(entries, counts, end) {
      covers(spare, entries[..end], axis, counts)
    }
}

spec fn covers_all(row: [Int], spare: [Int], entries: [Entry], end: Int, axis: Axis) -> Bool {
  require 0 <= end <= entries.size

  every counts: List<Int> {
    if respects(entries, counts) { both_cover(row, spare, entries, end, axis, counts) }
  }
}

proof fn builds_twice(
  row: [Int],
  between: [Int],
  before: [Int],
  cost: Int,
  gain: Int,
  more_cost: Int,
  more_gain: Int,
) {
  require builds_on(between, before, cost, gain), builds_on(row, between, more_cost, more_gain)
  claim builds_on(row, before, cost + more_cost, gain + more_gain)

  prove every at in cost + more_cost..row.size {
    row[at] >= before[at - cost - more_cost] + gain + more_gain
  } by {
    prove between[at - more_cost] >= before[at - more_cost - cost] + gain
  }
}

proof fn one_more_copy(row: [Int], between: [Int], before: [Int], done: Int, cost: Int, gain: Int) {
  require done >= 0,
    every count in 0..=done { builds_on(between, before, count * cost, count * gain) }
  require builds_on(row, between, 0, 0), builds_on(row, between, cost, gain)
  claim every count in 0..=done + 1 { builds_on(row, before, count * cost, count * gain) }

  prove every count in 0..=done + 1 { builds_on(row, before, count * cost, count * gain) } by {
    if count <= done {
      builds_twice(row, between, before, count * cost, count * gain, 0, 0)
    } else {
      builds_twice(row, between, before, done * cost, done * gain, cost, gain)
    }
  }
}

proof fn one_more_bundle(
  row: [Int],
  between: [Int],
  before: [Int],
  entry: Entry,
  left: Int,
  unit: Positive,
) {
  spec bundle = left - left / 2
  spec cost = bundle * entry.value / unit
  spec gain = -(bundle * entry.weight)

  require left > 0, builds_on(between, before, 0, 0), builds_on(between, before, cost, gain)
  require every count in 0..=left / 2 {
    builds_on(row, between, units_of(count, left / 2, entry.value, unit), -(count * entry.weight))
  }

  claim every count in 0..=left {
    builds_on(row, before, units_of(count, left, entry.value, unit), -(count * entry.weight))
  }

  prove every count in 0..=left {
    builds_on(row, before, units_of(count, left, entry.value, unit), -(count * entry.weight))
  } by {
    rest = if count < bundle { count } else { count - bundle }
    units = units_of(rest, left / 2, entry.value, unit)
    if count < bundle {
      builds_twice(row, between, before, 0, 0, units, -(rest * entry.weight))
    } else {
      builds_twice(row, between, before, cost, gain, units, -(rest * entry.weight))
    }
  }
}

proof fn one_copy(entry: Entry, axis: Axis) {
  require entry.limit == 1
  claim if axis is :by_value(scale) { cost_of(entry, axis, 1) == entry.value / scale.unit }
}

proof fn nothing_is_covered(row: [Int], spare: [Int], entries: [Entry], axis: Axis) {
  require row.size > 0, row[0] == first_score(axis)
  claim covers_all(row, spare, entries, 0, axis)
}

proof fn covers_next(
  row: [Int],
  before: [Int],
  entries: [Entry],
  at: Int,
  axis: Axis,
  counts: [Int],
) {
  require 0 <= at < entries.size,
    respects(entries, counts),
    covers(before, entries[..at], axis, counts)

  spec count = taken(entries[at], counts)

  require builds_on(
    row,
    before,
    cost_of(entries[at], axis, count),
    gain_of(entries[at], axis, count),
  )

  claim covers(row, entries[..at + 1], axis, counts)

  next_entry(entries, counts, at)
  prove cell_of(entries[..at + 1], axis, counts)
    == cell_of(entries[..at], axis, counts) + cost_of(entries[at], axis, count)
  prove score_of(entries[..at + 1], axis, counts)
    == score_of(entries[..at], axis, counts) + gain_of(entries[at], axis, count)
}

proof fn covers_alone(
  row: [Int],
  spare: [Int],
  row_before: [Int],
  spare_before: [Int],
  entries: [Entry],
  at: Int,
  axis: Axis,
) {
  require 0 <= at < entries.size, entries[at].group is none
  require covers_all(row_before, spare_before, entries, at, axis)
  require every count in 0..=entries[at].limit {
    builds_on(row, row_before, cost_of(entries[at], axis, count), gain_of(entries[at], axis, count))
  }

  claim covers_all(row, spare, entries, at + 1, axis)

  prove every counts: List<Int> {
    if respects(entries, counts) { both_cover(row, spare, entries, at + 1, axis, counts) }
  } by {
    next_entry(entries, counts, at)
    prove both_cover(row_before, spare_before, entries, at, axis, counts)
    covers_next(row, row_before, entries, at, axis, counts)
  }
}

proof fn covers_in_group(
  row: [Int],
  spare: [Int],
  row_before: [Int],
  spare_before: [Int],
  entries: [Entry],
  at: Int,
  axis: Axis,
) {
  require 0 <= at < entries.size, entries[at].group is not none
  require covers_all(row_before, spare_before, entries, at, axis)
  require spare == if is_stage_start(entries, at) { row_before } else { spare_before }
  require builds_on(row, row_before, 0, 0)
  require builds_on(row, spare, cost_of(entries[at], axis, 1), gain_of(entries[at], axis, 1))
  claim covers_all(row, spare, entries, at + 1, axis)

  prove every counts: List<Int> {
    if respects(entries, counts) { both_cover(row, spare, entries, at + 1, axis, counts) }
  } by {
    next_entry(entries, counts, at)
    prove both_cover(row_before, spare_before, entries, at, axis, counts)
    if taken(entries[at], counts) == 0 {
      covers_next(row, row_before, entries, at, axis, counts)
      if is_untouched(entries, counts, at + 1) {
        covers_next(spare, spare, entries, at, axis, counts)
      }
    } else {
      prove taken(entries[at], counts) == 1
      covers_next(row, spare, entries, at, axis, counts)
    }
  }
}

proof fn peak_by_weight(row: [Int], entries: [Entry], most: Int) {
  require every counts: List<Int> {
    if respects(entries, counts) { covers(row, entries, :by_weight, counts) }
  }

  require every value in row { value <= most }
  claim every counts: List<Int> {
    if respects(entries, counts) and packed_weight(entries, counts) < row.size {
      packed_value(entries, counts) <= most
    }
  }

  prove every counts: List<Int> {
    if respects(entries, counts) and packed_weight(entries, counts) < row.size {
      packed_value(entries, counts) <= most
    }
  } by {
    prove cell_of(entries, :by_weight, counts) == packed_weight(entries, counts)
    prove covers(row, entries, :by_weight, counts)
  }
}

spec fn roundings_before(entries: [Entry], end: Int) -> Int {
  if end <= 0 or end > entries.size { return 0 }
  roundings_before(entries, end - 1)
    + if is_stage_start(entries, end - 1) { entries[end - 1].limit.bit_width() } else { 0 }
}

// Rounding never adds value, and loses less than a unit for each bundle.
proof fn bundles_lose_little(count: Int, left: Amount, value: Amount, unit: Positive) {
  require 0 <= count <= left
  decreases left
  claim 0
    <= count * value - units_of(count, left, value, unit) * unit
    <= (unit - 1) * left.bit_width()

  if left > 0 {
    bundle = left - left / 2
    prove left.bit_width() == (left / 2).bit_width() + 1
    bundles_lose_little(if count < bundle { count } else { count - bundle }, left / 2, value, unit)
    prove 0 <= bundle * value - bundle * value / unit * unit <= unit - 1
  }
}

// The same for the first `end` entries. A group that's untouched hasn't had its rounding yet.
proof fn counts_lose_little(entries: [Entry], scale: Scale, counts: [Int], end: Int) {
  require 0 <= end <= entries.size, respects(entries, counts)
  decreases end

  spec lost = packed_value(entries[..end], counts)
    - cell_of(entries[..end], :by_value(scale), counts) * scale.unit
  spec is_owed =
    end > 0 and entries[end - 1].group is not none and is_untouched(entries, counts, end)
  claim 0
    <= lost
    <= (scale.unit - 1) * roundings_before(entries, end) - if is_owed { scale.unit - 1 } else { 0 }

  if end > 0 {
    entry = entries[end - 1]
    count = taken(entry, counts)
    counts_lose_little(entries, scale, counts, end - 1)
    next_entry(entries, counts, end - 1)
    bundles_lose_little(count, entry.limit, entry.value, scale.unit)
    prove cell_of(entries[..end], :by_value(scale), counts)
      == cell_of(entries[..end - 1], :by_value(scale), counts)
        + units_of(count, entry.limit, entry.value, scale.unit)
    prove if entry.group is not none { entry.limit.bit_width() == 1 }
  }
}

proof fn peak_by_value(row: [Int], entries: [Entry], scale: Scale, cell: Int) {
  require every counts: List<Int> {
    if respects(entries, counts) { covers(row, entries, :by_value(scale), counts) }
  }

  require cell >= 0, every at in cell + 1..row.size { row[at] < 0 }

  spec bound = cell * scale.unit + (scale.unit - 1) * roundings_before(entries, entries.size)
  claim every counts: List<Int> {
    if respects(entries, counts) and is_in_table(entries, :by_value(scale), row.size - 1, counts) {
      packed_value(entries, counts) <= bound
    }
  }

  prove entries[..entries.size] == entries
  prove every counts: List<Int> {
    if respects(entries, counts) and is_in_table(entries, :by_value(scale), row.size - 1, counts) {
      packed_value(entries, counts) <= bound
    }
  } by {
    own = cell_of(entries, :by_value(scale), counts)
    counts_lose_little(entries, scale, counts, entries.size)
    prove own * scale.unit < row.size * scale.unit
    prove own < row.size
    prove covers(row, entries, :by_value(scale), counts)
    mul_monotonic(own, cell, scale.unit)
  }
}
