// The dynamic program. It keeps only the table's latest row, so its memory doesn't grow with the
// number of items. What to take is found afterward by halving the problem, as in Hirschberg's
// algorithm, which takes about twice as long as filling the table did.

part proofs/table

import ./entries {
  Amount, Entry, Positive, is_stage_start, is_untouched, next_entry, packed_value, packed_weight,
  respects, starts_stage, taken,
}
import ./rows { builds_on }

// While it halves a problem, `trace_back` holds two rows of Ints and a spare one.
pub const bytes_per_cell = 24

// Up to this limit, offering the copies one at a time is quicker than `rows.offer_many`.
pub const few_copies = 4

// If the entries are all equally dense, as in a subset sum, a table by weight needs only a bit for
// each cell. The fast solver then fills this many cells at once.
pub const bits_per_word = 64

// What a table's cells stand for.
pub type Axis =
  // Cell n has the most value that weighs no more than n.
  | by_weight
  // Cell n has the most capacity that can be left over by a selection that's worth n units, or -1
  // if none fits. Values are rounded down to whole units.
  | by_value(Scale)

pub data Scale { unit: Positive, capacity: Amount }

// Returns the memory for a table from cell 0 to cell `last`. It's one block, used again and again.
// Rows that came and went would each be rounded up to huge pages, and leave holes between them.
pub fn memory_for(last: Amount) -> List<Int> { List.filled(3 * (last + 1), 0) }

// Makes `row` the table's last row.
fn fill(entries: [Entry], axis: Axis, edit row: [Int], edit spare: [Int]) {
  require row.size > 0, spare.size == row.size
  claim every counts: List<Int> {
    if respects(entries, counts) { covers(row, entries, axis, counts) }
  }

  start(axis, edit row)
  for at, entry in entries {
    // Any counts of the entries so far lead to a cell whose score is at least theirs.
    invariant covers_all(row, spare, entries, at, axis)

    spec row_before = row
    spec spare_before = spare
    if entry.group is none {
      match axis {
        :by_weight => offer_by_weight(edit row, edit spare, entry)
        :by_value(scale) => offer_by_value(edit row, entry, entry.limit, scale.unit)
      }

      proof covers_alone(row, spare, row_before, spare_before, entries, at, axis)
    } else {
      if starts_stage(entries, at) { spare.copy_from(row) }
      match axis {
        :by_weight => rows.offer_instead(edit row, spare, entry.weight, entry.value)
        :by_value(scale) =>
          rows.offer_instead(edit row, spare, entry.value / scale.unit, -entry.weight)
      }

      proof covers_in_group(row, spare, row_before, spare_before, entries, at, axis)
    }
  }
}

// Makes `row` the table's first row.
fn start(axis: Axis, edit row: [Int]) {
  require row.size > 0
  claim row[0] == first_score(axis)

  match axis {
    :by_weight => row.fill(0)
    :by_value(scale) => {
      row.fill(-1)
      row[0] = scale.capacity
    }
  }
}

fn offer_by_weight(edit row: [Int], edit spare: [Int], entry: Entry) {
  claim every count in 0..=entry.limit {
    builds_on(row, old row, count * entry.weight, count * entry.value)
  }

  if entry.weight == 0 {
    rows.offer(edit row, 0, entry.limit * entry.value)
  } else if entry.limit <= few_copies {
    for done in 0..entry.limit {
      invariant every count in 0..=done {
        builds_on(row, old row, count * entry.weight, count * entry.value)
      }

      rows.offer(edit row, entry.weight, entry.value)
    }
  } else {
    rows.offer_many(edit row, edit spare, entry.weight, entry.value, entry.limit)
  }
}

// Offers the copies in bundles, each with half of those that are left, from which any count can be
// made. Rounding a bundle's value loses less than rounding that of each copy would.
// allow(deep-input): `left` is halved in each call.
fn offer_by_value(edit row: [Int], entry: Entry, left: Amount, unit: Positive) {
  decreases left
  claim every count in 0..=left {
    builds_on(row, old row, units_of(count, left, entry.value, unit), -(count * entry.weight))
  }

  if left == 0 { return }
  bundle = left - left / 2
  rows.offer(edit row, bundle * entry.value / unit, -(bundle * entry.weight))
  offer_by_value(edit row, entry, left / 2, unit)
}

// About how many times `fill` goes over its row.
pub fn passes(entries: [Entry], axis: Axis) -> Int {
  entries.sum(entry => match axis {
    :by_weight => min(entry.limit, few_copies)
    :by_value(_) => entry.limit.bit_width()
  })
}

// The most values that are rounded in any one selection: one for each bundle, and one for a group.
pub fn roundings(entries: [Entry]) -> Amount {
  claim result == roundings_before(entries, entries.size)

  var count: Amount = 0
  for at, entry in entries {
    if starts_stage(entries, at) { count += entry.limit.bit_width() }
  }

  count
}

// The best cell of a last row, and a value that the row shows no selection can beat.
pub data Peak { cell: Amount, upper_bound: i128 }

// Fills a table, and finds the cell with the most value, and of those the least weight.
pub fn peak(entries: [Entry], axis: Axis, last: Amount, edit memory: [Int]) -> Peak {
  claim every counts: List<Int> {
    if respects(entries, counts) and is_in_table(entries, axis, last, counts) {
      packed_value(entries, counts) <= result.upper_bound
    }
  }

  size = last + 1
  fill(entries, axis, edit memory[..size], edit memory[size..2 * size])
  row = memory[..size]
  prove row.size == last + 1 and every counts: List<Int> {
    if respects(entries, counts) { covers(row, entries, axis, counts) }
  }

  match axis {
    :by_weight => {
      cell = row.find_max_by(value => value) else panic("a row isn't empty")
      Peak { cell, upper_bound: row[cell] }
    }
    :by_value(scale) => {
      cell = row.find_last_where(room => room >= 0) else panic("taking nothing always fits")
      proof peak_by_value(row, entries, scale, cell)
      most_lost = i128(scale.unit - 1) * roundings(entries)
      Peak { cell, upper_bound: i128(cell) * scale.unit + most_lost }
    }
  }
}

// Whether a table that ends at cell `last` is long enough for these counts, and they fit.
pub spec fn is_in_table(entries: [Entry], axis: Axis, last: Int, counts: [Int]) -> Bool {
  match axis {
    :by_weight => packed_weight(entries, counts) <= last
    :by_value(scale) => packed_weight(entries, counts) <= scale.capacity
      and packed_value(entries, counts) < (last + 1) * scale.unit
  }
}

// Sets the entries' counts to a selection that's as good as the last row's at `cell`.
// allow(deep-input): two cuts either halve the entries or leave just one stage.
pub fn trace_back(
  entries: [Entry],
  axis: Axis,
  cell: Amount,
  edit memory: [Int],
  edit counts: [Int],
) {
  decreases entries.size
  claim terminates

  middle = middle_of(entries) else {
    settle_stage(entries, axis, cell, edit counts)
    return
  }

  share = best_share(entries[..middle], entries[middle..], axis, cell, edit memory)
  trace_back(entries[..middle], axis, share, edit memory, edit counts)
  trace_back(entries[middle..], axis, cell - share, edit memory, edit counts)
}

// Returns the most even place to cut that doesn't split a group, or none if there's just one stage.
fn middle_of(entries: [Entry]) -> Size? {
  claim if result is some(middle) { 0 < middle < entries.size }

  var middle: Size? = none
  for at in 1..entries.size {
    is_closer = middle is not some(other) or other + at <= entries.size
    if is_closer and starts_stage(entries, at) { middle = at }
  }

  middle
}

// Takes the best of one stage's choices for `cell`. A tie goes to the earlier entry.
fn settle_stage(stage: [Entry], axis: Axis, cell: Amount, edit counts: [Int]) {
  match axis {
    :by_weight => if stage.max_by(entry => entry.most_within(cell) * entry.value) is some(best) {
      counts[best.item] = best.most_within(cell)
    }
    :by_value(scale) => {
      wanted = cell * scale.unit
      enough = stage.filter(entry => entry.limit * entry.value >= wanted)
      if enough.min_by(entry => entry.weight) is some(best) {
        counts[best.item] = wanted.ceil_div(best.value)
      }
    }
  }
}

// Returns how much of `cell` the earlier entries should get. A tie goes to them.
fn best_share(
  earlier: [Entry],
  later: [Entry],
  axis: Axis,
  cell: Amount,
  edit memory: [Int],
) -> Amount {
  size = cell + 1
  fill(earlier, axis, edit memory[..size], edit memory[size..2 * size])
  fill(later, axis, edit memory[size..2 * size], edit memory[2 * size..3 * size])
  (left, right) = (memory[..size], memory[size..2 * size])
  var best: Amount = 0, best_score = i128.min_value()
  for share in 0..=cell {
    score = i128(left[share]) + right[cell - share]
    if score >= best_score { (best, best_score) = (share, score) }
  }

  best
}
