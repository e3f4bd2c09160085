// The ways to solve a catalog. Each returns none if it doesn't suit the problem, or runs out of its
// budget. strategy.stet decides which are tried, and when.

import ../core/ceiling as plain_ceiling { Price }
import ../core/entries { Amount, Positive }
import ../core/problem { Tolerance, allowed_loss }
import ../core/solver as plain
import ./as_items { items_of }
import ./budget { Budget, GaveUp }
import ./catalog { Catalog }
import ./ceiling
import ./filler
import ./forecast { Forecast }
import ./found { Found, Ties, bounds }
import ./moves { Base, max_amount, roundings_in, workable }
import ./rival { Rival, fits, value_in }
import ./search
import ./steps { Packing, Steps }
import ./sums

// A catalog, with its greedy selection. `price` is the marginal one, and gave `bound`. A search
// finds the same value at any price, and uses `search_price`.
pub data Solver {
  catalog: read Catalog,
  steps: Steps,
  greedy: Packing,
  price: Price,
  bound: Amount,
  search_price: Price,
  tolerance: Tolerance,
  max_memory: Size,
  is_merged: Bool = false,
}

// Returns none if the bound, with what's required, doesn't fit in an Int. Once it does, so does the
// value of every allowed selection.
pub fn Solver.of(catalog: read Catalog, tolerance: Tolerance, max_memory: Size) -> Solver? {
  claim if result is some(solver) {
    solver.catalog == catalog and solver.max_memory == max_memory
  }

  steps = Steps(catalog)
  prefix = steps.prefix_within(catalog.capacity)
  whole_bound = try Int.of(prefix.bound() + catalog.required_value)
  (price, bound) = (prefix.price, whole_bound - catalog.required_value)

  // In exact mode, the greedy selection is of no use unless it meets the bound.
  greedy = if tolerance == 0 { steps.hasty(prefix) } else { steps.greedy(prefix) }
  Solver { catalog, steps, greedy, price, bound, search_price: price, tolerance, max_memory }
}

// Returns a solver for the catalog that merging made of this one's.
pub fn Solver.for_merged(self, merged: read Catalog) -> Solver {
  claim result.catalog == merged

  solver = Solver.of(merged, @tolerance, @max_memory) else panic("merging doesn't raise the bound")

  // The marginal step may now be a bundle of groups, which would have far more residues.
  Solver { ..solver, search_price: @search_price, is_merged: true }
}

pub fn Solver.forecast(self, tolerance: Tolerance) -> Forecast {
  claim result.is_for(@catalog, @max_memory)

  forecast = Forecast(@catalog, Int(@greedy.value), @bound, tolerance, @max_memory)
  if @is_merged { forecast.after_merging(@catalog) } else { forecast }
}

pub fn Solver.greedily(self, rival: Rival) -> Found? {
  proved require fits(@catalog, rival)
  claim if result is some(found) { bounds(found, @catalog, rival) }

  @accepted(@greedy, rival)
}

pub fn Solver.by_filling(self, budget: Budget, rival: Rival) -> Found? {
  proved require fits(@catalog, rival)
  claim if result is some(found) { bounds(found, @catalog, rival) }

  @accepted(@fullest(budget), rival)
}

// Returns the greedy selection with its choices at the margin changed to fill the capacity.
pub fn Solver.fullest(self, budget: Budget) -> Packing {
  slack = min(i128(@allowed_loss()) * @price.per_weight / @price.value, i128(@catalog.capacity))
  var packing = @steps.packing_of(filler.fullest(@catalog, @price, Int(slack), budget))
  @steps.fill(edit packing)
  packing
}

// Returns a packing's counts, if the bound shows that it's good enough.
fn Solver.accepted(self, packing: Packing, rival: Rival) -> Found? {
  proved require fits(@catalog, rival)
  claim if result is some(found) { bounds(found, @catalog, rival) }

  is_enough = @bound - packing.value <= @allowed_loss()
    and (@tolerance > 0 or is_lightest(packing, @steps, @catalog.capacity))
  if not is_enough { return none }
  Found { counts: packing.counts, upper_bound: ceiling.at_price(@catalog, @price, rival) }
}

fn Solver.allowed_loss(self) -> Int { allowed_loss(@bound + @catalog.required_value, @tolerance) }

// Returns true only if every lighter selection is worth less.
fn is_lightest(packing: Packing, steps: Steps, capacity: Amount) -> Bool {
  weight = capacity - packing.room
  weight == 0 or steps.prefix_within(weight - 1).bound() < packing.value
}

// This is exact, and only suits evenly dense entries.
pub fn Solver.by_sums(self, bytes: Size, work: i128, rival: Rival) -> Found? {
  proved require fits(@catalog, rival)
  claim if result is some(found) { bounds(found, @catalog, rival) }

  if not sums.is_evenly_dense(@catalog.entries) { return none }
  sums.heaviest(@catalog, bytes, work, rival) catch GaveUp(_) { return none }
}

// Tries sums, and then a search of the values as they are. Each gets the whole budget.
pub fn Solver.exactly(self, budget: Budget, ties: Ties, rival: Rival) -> Found? {
  proved require fits(@catalog, rival)
  claim if result is some(found) { bounds(found, @catalog, rival) }

  @by_sums(budget.bytes, budget.work, rival) else @search(1, @greedy.value, budget, ties, rival)
}

// Searches the values as the forecast rounds them.
pub fn Solver.rounded(
  self,
  forecast: Forecast,
  budget: Budget,
  ties: Ties,
  rival: Rival,
) -> Found? {
  proved require fits(@catalog, rival) and forecast.is_for(@catalog, @max_memory)
  claim if result is some(found) { bounds(found, @catalog, rival) }

  found = try @search(forecast.unit, @greedy.value - forecast.most_lost, budget, ties, rival)

  // Rounding ignores what's worth less than a unit, though there may be room for it.
  var filled = @steps.packing_of(found.counts)
  @steps.fill(edit filled)
  better = if @greedy.value > filled.value { @greedy } else { filled }
  unrounded = found.upper_bound + forecast.most_lost
  upper_bound = if unrounded <= @bound {
    unrounded
  } else {
    ceiling.at_price(@catalog, @price, rival)
  }

  Found { counts: better.counts, upper_bound }
}

fn Solver.search(
  self,
  unit: Positive,
  known_value: i128,
  budget: Budget,
  ties: Ties,
  rival: Rival,
) -> Found? {
  proved require fits(@catalog, rival)
  claim if result is some(found) {
    value_in(@catalog.entries, rival) <= found.upper_bound + (unit - 1) * roundings_in(@catalog)
  }

  if max(@catalog.capacity, @bound) >= max_amount { return none }
  base = Base(@catalog, workable(@search_price, @bound), unit, rival)
  search.best(@catalog, base, Int(known_value), ties, budget, rival) catch GaveUp(_) { return none }
}

// Hands the problem to the plain solver. The forecast has to say that its table fits.
pub fn Solver.by_table(self, rival: Rival) -> Found {
  proved require fits(@catalog, rival) and @catalog.has_slots(rival)
  claim bounds(result, @catalog, rival)

  Catalog { entries, capacity, required_value, .. } = @catalog
  items = items_of(@catalog, rival)
  chosen = plain.solve_optional(items, capacity, required_value, @tolerance, @max_memory) catch _ {
    panic("the forecast has ruled out every refusal")
  }

  counts = entries.map(entry => chosen.counts[entry.item])
  Found { counts, upper_bound: chosen.upper_bound }
}
