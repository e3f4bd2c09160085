// The dynamic program. It keeps only the table's latest row, so its memory doesn't grow with the
// number of items. What to take is found afterward by halving the problem, as in Hirschberg's
// algorithm, which takes at most twice as long as filling the table did.

import ./entries { Amount, Entry }
import ./rows

// While it halves a problem, `trace_back` holds two rows of Ints.
pub const bytes_per_cell = 16

// Returns the table's last row, which has the best value within each weight up to `last`.
pub fn last_row(entries: [Entry], last: Amount) -> List<Int> {
  var row = List.filled(last + 1, 0)
  for entry in entries { rows.offer(edit row, entry.weight, entry.value) }
  row
}

// Sets the entries' counts to a selection that scores what the last row has at `cell`.
pub fn trace_back(entries: [Entry], cell: Amount, edit counts: [Int]) {
  decreases entries.size

  if entries.size < 2 {
    if entries.first() is some(entry) and entry.weight <= cell { counts[entry.item] = 1 }
    return
  }

  middle = entries.size / 2
  share = best_share(entries[..middle], entries[middle..], cell)
  trace_back(entries[..middle], share, edit counts)
  trace_back(entries[middle..], cell - share, edit counts)
}

// Returns how much of `cell` the earlier entries should get. A tie goes to them.
fn best_share(earlier: [Entry], later: [Entry], cell: Amount) -> Amount {
  left = last_row(earlier, cell)
  right = last_row(later, cell)
  var best: Amount = 0, best_score = i128.min_value()
  for share in 0..=cell {
    score = i128(left[share]) + right[cell - share]
    if score >= best_score { (best, best_score) = (share, score) }
  }

  best
}
