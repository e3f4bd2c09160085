// Gives the same answers as the plain solver in core/, but usually without filling its table.

import ../core/entries { Amount }
import ../core/problem { Refusal, Selection, Tolerance, allowed_loss }
import ../core/solver as plain
import ./catalog { Catalog }
import ./steps { Packing, Steps }

pub fn solve(catalog: Catalog, tolerance: Tolerance, max_memory: Size) -> Selection fails Refusal {
  chosen = without_table(catalog, tolerance)
    else return plain.solve(catalog.items(), catalog.capacity, tolerance, max_memory)
  if not chosen.is_within(tolerance) { panic("the selection is as good as its bound says") }
  chosen
}

// Returns none if the problem needs the table after all.
fn without_table(catalog: Catalog, tolerance: Tolerance) -> Selection? fails Refusal {
  steps = Steps(catalog)
  prefix = steps.prefix_within(catalog.capacity)

  // Once this fits in an Int, so does the value of every allowed selection.
  bound: Amount = Int.of(prefix.bound()) else fail :overflow
  var greedy = take prefix.packing
  steps.fill(edit greedy)
  if bound - greedy.value <= allowed_loss(bound, tolerance)
      and (tolerance > 0 or is_lightest(greedy, steps, catalog.capacity)) {
    return catalog.audit(greedy.counts, bound) else panic("the greedy selection is allowed")
  }

  none
}

// Returns true only if every lighter selection is worth less.
fn is_lightest(packing: Packing, steps: Steps, capacity: Amount) -> Bool {
  weight = capacity - packing.room
  weight == 0 or steps.prefix_within(weight - 1).bound() < packing.value
}
