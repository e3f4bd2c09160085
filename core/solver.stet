// Decides how to solve a problem, or refuses it.

import ./ceiling
import ./entries { Amount, Entry, entries_of }
import ./greedy { Step }
import ./problem { Item, Refusal, Selection, Shortage, selection_of }
import ./table { Axis, Scale }

// A table that would solve the problem, with cells from 0 to `last`.
data Plan { axis: Axis, last: Amount }

pub fn solve(items: [Item], capacity: Int, max_memory: Size) -> Selection fails Refusal {
  room = Amount.of(capacity) else fail :negative_capacity
  entries = entries_of(items, room)
  steps = greedy.steps_of(entries)

  // Once this fits in an Int, so does the value of every selection that's tried below.
  bound = bound_within(entries, steps, room)
  quick = filled(items, entries, steps, room, List.filled(items.size, 0))
  if quick.value == bound and is_lightest(quick, entries, steps) { return quick }

  by_weight = Plan { axis: :by_weight, last: room }
  by_value = Plan { axis: :by_value(Scale { unit: 1, capacity: room }), last: bound }
  Plan { axis, last } = quickest(entries, by_weight, by_value, max_memory)
  cell = table.best_cell(table.last_row(entries, axis, last), axis)
  var counts = List.filled(items.size, 0)
  table.trace_back(entries, axis, cell, edit counts)
  selection_of(items, counts)
}

// Returns the quicker plan, unless only the other fits in memory.
fn quickest(entries: [Entry], a: Plan, b: Plan, max_memory: Size) -> Plan fails Refusal {
  (smaller, larger) = if a.last <= b.last { (a, b) } else { (b, a) }
  needed = smaller.bytes()
  if needed > max_memory { fail :too_much_memory(Shortage { needed, max_memory }) }
  if larger.bytes() <= max_memory and larger.work(entries) < smaller.work(entries) { return larger }

  smaller
}

fn Plan.bytes(self) -> i128 { (i128(@last) + 1) * table.bytes_per_cell }
fn Plan.work(self, entries: [Entry]) -> i128 { (i128(@last) + 1) * table.passes(entries, @axis) }

// Returns what the entries would be worth if they could be cut, which is at most twice the best.
fn bound_within(entries: [Entry], steps: [Step], capacity: Amount) -> Amount fails Refusal {
  price = greedy.marginal_price(entries, steps, capacity)
  ceiling.at_price(entries, capacity, price) else fail :overflow
}

fn filled(
  items: [Item],
  entries: [Entry],
  steps: [Step],
  capacity: Amount,
  take counts: List<Int>,
) -> Selection {
  greedy.fill(entries, steps, capacity, edit counts)
  selection_of(items, counts)
}

// Returns true only if every lighter selection is worth less.
fn is_lightest(chosen: Selection, entries: [Entry], steps: [Step]) -> Bool fails Refusal {
  chosen.weight == 0 or bound_within(entries, steps, chosen.weight - 1) < chosen.value
}
