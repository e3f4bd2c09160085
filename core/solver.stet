// Decides how to solve a problem, or refuses it.

import ./ceiling
import ./entries { Amount, Entry, entries_of }
import ./greedy { Step }
import ./problem { Item, Refusal, Selection, Shortage, selection_of }
import ./table

pub fn solve(items: [Item], capacity: Int, max_memory: Size) -> Selection fails Refusal {
  room = Amount.of(capacity) else fail :negative_capacity
  entries = entries_of(items, room)
  steps = greedy.steps_of(entries)

  // Once this fits in an Int, so does the value of every selection that's tried below.
  bound = bound_within(entries, steps, room)
  quick = filled(items, entries, steps, room, List.filled(items.size, 0))
  if quick.value == bound and is_lightest(quick, entries, steps) { return quick }

  needed = (i128(room) + 1) * table.bytes_per_cell
  if needed > max_memory { fail :too_much_memory(Shortage { needed, max_memory }) }

  var counts = List.filled(items.size, 0)
  table.trace_back(entries, lightest_best(table.last_row(entries, room)), edit counts)
  selection_of(items, counts)
}

// Returns what the entries would be worth if they could be cut, which is at most twice the best.
fn bound_within(entries: [Entry], steps: [Step], capacity: Amount) -> Amount fails Refusal {
  price = greedy.marginal_price(entries, steps, capacity)
  ceiling.at_price(entries, capacity, price) else fail :overflow
}

fn filled(
  items: [Item],
  entries: [Entry],
  steps: [Step],
  capacity: Amount,
  take counts: List<Int>,
) -> Selection {
  greedy.fill(entries, steps, capacity, edit counts)
  selection_of(items, counts)
}

// Returns true only if every lighter selection is worth less.
fn is_lightest(chosen: Selection, entries: [Entry], steps: [Step]) -> Bool fails Refusal {
  chosen.weight == 0 or bound_within(entries, steps, chosen.weight - 1) < chosen.value
}

// Returns the least weight that's enough for the best value.
fn lightest_best(row: [Int]) -> Amount { row.partition_point(value => value < row[row.size - 1]) }
