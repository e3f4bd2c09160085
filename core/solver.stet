// The plain solver, which every answer is compared with. It decides how to solve a problem, or
// refuses it.

import ./audit { audit }
import ./ceiling
import ./entries { Amount, Entry, Positive, entries_of, is_upper_bound }
import ./greedy { Step }
import ./problem {
  Item, Refusal, Selection, Shortage, Tolerance, allowed_loss, are_optional, is_close,
  is_requirement, is_sound, nothing_beats,
}
import ./required { Problem, Split, extras_are_plain }
import ./table { Axis, Scale }

// A table that would solve the problem, with cells from 0 to `last`.
data TableSize { axis: Axis, last: Amount }

pub fn solve(items: [Item], capacity: Int, tolerance: Tolerance, max_memory: Size) -> Selection
    fails Refusal {
  claim if succeeds { is_sound(items, capacity, result) }
  claim if succeeds { nothing_beats(items, capacity, result.upper_bound) }
  claim if succeeds { is_close(result.value, result.upper_bound, tolerance) }

  room = Amount.of(capacity) else fail :negative_capacity
  if not items.any(item => is_requirement(item.rule)) {
    return solve_optional(items, room, 0, tolerance, max_memory)
  }

  split = Split(Problem(items, room))
  split.joined(solve_optional(split.extras, split.spare_room, split.value, tolerance, max_memory))
}

// Solves a problem that has no requirements. Any that were split off are worth `required_value`,
// which counts toward the tolerance and overflow, but isn't in the result.
pub fn solve_optional(
  items: [Item],
  room: Amount,
  required_value: Amount,
  tolerance: Tolerance,
  max_memory: Size,
) -> Selection fails Refusal {
  proved require are_optional(items)
  claim if succeeds { is_sound(items, room, result) }
  claim if succeeds { nothing_beats(items, room, result.upper_bound) }
  claim if succeeds {
    is_close(result.value + required_value, result.upper_bound + required_value, tolerance)
  }

  entries = entries_of(items, room)
  steps = greedy.steps_of(entries)

  // Once this fits in an Int, so does the value of every selection that's tried below.
  bound = bound_within(entries, steps, room)
  if bound.checked_add(required_value) is none { fail :overflow }
  var greedy_counts = List.filled(items.size, 0)
  greedy.fill(entries, steps, room, edit greedy_counts)
  quick = audit(items, room, greedy_counts, bound) else panic("the greedy selection is allowed")
  if quick.is_within(tolerance, required_value)
      and (tolerance > 0 or is_lightest(quick, entries, steps)) {
    return quick
  }

  unit = value_unit(entries, quick.value, required_value, tolerance)
  by_weight = TableSize { axis: :by_weight, last: room }
  by_value = TableSize { axis: :by_value(Scale { unit, capacity: room }), last: bound / unit }
  TableSize { axis, last } = quickest(entries, by_weight, by_value, max_memory)
  var memory = table.memory_for(last)
  peak = table.peak(entries, axis, last, edit memory)
  prove bound < (bound / unit + 1) * unit
  prove is_upper_bound(entries, room, peak.upper_bound)
  var counts = List.filled(items.size, 0)
  table.trace_back(entries, axis, peak.cell, edit memory, edit counts)

  // The table ignores what's worth less than a unit, though there may be room for it.
  greedy.fill(entries, steps, room, edit counts)
  upper_bound = Int(min(peak.upper_bound, i128(bound)))
  traced = audit(items, room, counts, upper_bound) else panic("the table's selection is allowed")
  chosen = if quick.value > traced.value { Selection { ..quick, upper_bound } } else { traced }
  if not chosen.is_within(tolerance, required_value) {
    panic("the table's selection is as good as its peak")
  }

  chosen
}

// Returns the coarsest unit that values can be rounded down to within the tolerance. Each rounding
// loses less than a unit. The greedy selection or the dearest item is worth at least half of the
// bound, so a table needs at most `2 * roundings / tolerance` cells.
fn value_unit(
  entries: [Entry],
  greedy_value: Int,
  required_value: Amount,
  tolerance: Tolerance,
) -> Positive {
  dearest = entries.max_by(entry => entry.value) else panic("only entries need a table")
  loss = allowed_loss(max(greedy_value, dearest.value) + required_value, tolerance)
  loss / table.roundings(entries) + 1
}

// Returns the quicker table, unless only the other fits in memory.
fn quickest(entries: [Entry], a: TableSize, b: TableSize, max_memory: Size) -> TableSize
    fails Refusal {
  claim if succeeds { result == a or result == b }
  claim if succeeds { (result.last + 1) * table.bytes_per_cell <= max_memory }

  (smaller, larger) = if a.last <= b.last { (a, b) } else { (b, a) }
  needed = smaller.bytes()
  if needed > max_memory { fail :too_much_memory(Shortage { needed, max_memory }) }
  if larger.bytes() <= max_memory and larger.work(entries) < smaller.work(entries) { return larger }

  smaller
}

fn TableSize.bytes(self) -> i128 { (i128(@last) + 1) * table.bytes_per_cell }

fn TableSize.work(self, entries: [Entry]) -> i128 {
  work = (i128(@last) + 1) * table.passes(entries, @axis)
  if @axis is :by_weight and is_evenly_dense(entries) { work / table.bits_per_word } else { work }
}

pub fn is_evenly_dense(entries: [Entry]) -> Bool {
  first = entries[0]
  entries.all(entry => i128(entry.value) * first.weight == i128(first.value) * entry.weight)
}

// Returns what the entries would be worth if they could be cut, which is at most twice the best.
fn bound_within(entries: [Entry], steps: [Step], capacity: Amount) -> Amount fails Refusal {
  claim if succeeds { is_upper_bound(entries, capacity, result) }

  price = greedy.marginal_price(entries, steps, capacity)
  ceiling.at_price(entries, capacity, price) else fail :overflow
}

// Returns true only if every lighter selection is worth less.
fn is_lightest(chosen: Selection, entries: [Entry], steps: [Step]) -> Bool fails Refusal {
  chosen.weight == 0 or bound_within(entries, steps, chosen.weight - 1) < chosen.value
}
