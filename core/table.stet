// The dynamic program. It keeps only the table's latest row, so its memory doesn't grow with the
// number of items. What to take is found afterward by halving the problem, as in Hirschberg's
// algorithm, which takes about twice as long as filling the table did.

import ./entries { Amount, Entry, starts_stage }
import ./rows

// While it halves a problem, `trace_back` holds two rows of Ints and a spare one.
pub const bytes_per_cell = 24

// Up to this limit, offering the copies one at a time is quicker than `rows.offer_many`.
const few_copies = 4

// Returns the table's last row, which has the best value within each weight up to `last`.
pub fn last_row(entries: [Entry], last: Amount) -> List<Int> {
  var row = List.filled(last + 1, 0), spare = List.filled(last + 1, 0)
  for at, entry in entries {
    if entry.group is none {
      offer_by_weight(edit row, edit spare, entry)
    } else {
      if starts_stage(entries, at) { spare.copy_from(row) }
      rows.offer_instead(edit row, spare, entry.weight, entry.value)
    }
  }

  row
}

fn offer_by_weight(edit row: [Int], edit spare: [Int], entry: Entry) {
  if entry.weight == 0 {
    rows.offer(edit row, 0, entry.limit * entry.value)
  } else if entry.limit <= few_copies {
    for _ in 0..entry.limit { rows.offer(edit row, entry.weight, entry.value) }
  } else {
    rows.offer_many(edit row, edit spare, entry.weight, entry.value, entry.limit)
  }
}

// Sets the entries' counts to a selection that scores what the last row has at `cell`.
pub fn trace_back(entries: [Entry], cell: Amount, edit counts: [Int]) {
  decreases entries.size

  middle = middle_of(entries) else {
    settle_stage(entries, cell, edit counts)
    return
  }

  share = best_share(entries[..middle], entries[middle..], cell)
  trace_back(entries[..middle], share, edit counts)
  trace_back(entries[middle..], cell - share, edit counts)
}

// Returns the most even place to cut that doesn't split a group, or none if there's just one stage.
fn middle_of(entries: [Entry]) -> Size? {
  var middle: Size? = none
  for at in 1..entries.size {
    is_closer = middle is not some(other) or other + at <= entries.size
    if is_closer and starts_stage(entries, at) { middle = at }
  }

  middle
}

// Takes the most valuable of a stage's choices that weigh no more than `room`.
fn settle_stage(stage: [Entry], room: Amount, edit counts: [Int]) {
  if stage.max_by(entry => entry.most_within(room) * entry.value) is some(best) {
    counts[best.item] = best.most_within(room)
  }
}

// Returns how much of `cell` the earlier entries should get. A tie goes to them.
fn best_share(earlier: [Entry], later: [Entry], cell: Amount) -> Amount {
  left = last_row(earlier, cell)
  right = last_row(later, cell)
  var best: Amount = 0, best_score = i128.min_value()
  for share in 0..=cell {
    score = i128(left[share]) + right[cell - share]
    if score >= best_score { (best, best_score) = (share, score) }
  }

  best
}
