// Decides how to solve a problem, or refuses it.

import ./entries { Amount, entries_of }
import ./problem { Item, Refusal, Selection, Shortage, selection_of }
import ./table

pub fn solve(items: [Item], capacity: Int, max_memory: Size) -> Selection fails Refusal {
  room = Amount.of(capacity) else fail :negative_capacity
  entries = entries_of(items, room)
  if entries.sum(entry => i128(entry.value) * entry.limit) > Int.max_value() { fail :overflow }

  needed = (i128(room) + 1) * table.bytes_per_cell
  if needed > max_memory { fail :too_much_memory(Shortage { needed, max_memory }) }

  var counts = List.filled(items.size, 0)
  table.trace_back(entries, lightest_best(table.last_row(entries, room)), edit counts)
  selection_of(items, counts)
}

// Returns the least weight that's enough for the best value.
fn lightest_best(row: [Int]) -> Amount { row.partition_point(value => value < row[row.size - 1]) }
