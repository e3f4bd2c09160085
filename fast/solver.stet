// Gives answers as good as the plain solver's in core/, but usually without filling its table. So
// it can also answer many problems whose table doesn't fit in memory.

import ../core/ceiling as plain_ceiling { Price }
import ../core/entries { Amount, Positive }
import ../core/problem {
  Refusal, Selection, Tolerance, allowed_loss, are_faultless, half_range, is_short, is_allowed,
  is_close, is_fair, is_sound, nothing_beats,
}
import ../core/required { Split, extras_are_plain, value_carries_over }
import ../core/solver as plain
import ./budget { Budget, GaveUp, most_offers_per_work, most_sums_per_work }
import ./catalog { Catalog, Intake, best_fits, intake_of, nothing_is_allowed }
import ./ceiling
import ./filler
import ./forecast { Forecast, any_work, brief_budget, short_budget }
import ./found { Found, bounds }
import ./merged { Merged }
import ./moves { Base, max_amount, roundings_in, workable }
import ./overflow
import ./rival { Rival, best_counts, fits, value_in }
import ./search
import ./steps { Packing, Steps }
import ./sums

// With a tolerance, the work of each way's turns, before it gets its whole budget.
const shortest_turn = i128(1) << 20
const longest_turn = i128(1) << 24

// A catalog that's `distinct` is as it was given, but is known to have no identical stages.
type Form = as_given | distinct | merged

// A catalog, with its greedy selection. `price` is the marginal one, and gave `bound`. A search
// finds the same value at any price, and uses `search_price`.
data Solver {
  catalog: read Catalog,
  steps: Steps,
  greedy: Packing,
  price: Price,
  bound: Amount,
  search_price: Price,
  tolerance: Tolerance,
  max_memory: Size,
  form: Form = :as_given,
}

pub fn solve(take intake: Intake, tolerance: Tolerance, max_memory: Size) -> Selection
    fails Refusal {
  proved require intake.is_faithful()

  spec items = (old intake).given()
  spec capacity = (old intake).capacity()
  claim if succeeds {
    is_sound(items, capacity, result) and are_faultless(items, items.size)
  }

  claim if succeeds { nothing_beats(items, capacity, result.upper_bound) }
  claim if succeeds { is_close(result.value, result.upper_bound, tolerance) }
  claim if fails refusal { is_fair(refusal, items, capacity, max_memory) }
  claim if fails :too_much_memory(_) { not sums.bit_sets_suffice(items, capacity, max_memory) }

  match take intake {
    :optional(catalog) => {
      proof nothing_is_allowed(catalog)
      solve_optional(catalog, tolerance, max_memory)
    }
    :required(problem) => solve_split(Split(problem), tolerance, max_memory)
  }
}

fn solve_split(split: Split, tolerance: Tolerance, max_memory: Size) -> Selection fails Refusal {
  proved require split.is_faithful()

  spec items = split.given
  spec capacity = split.capacity()
  claim if succeeds {
    is_sound(items, capacity, result) and are_faultless(items, items.size)
  }

  claim if succeeds { nothing_beats(items, capacity, result.upper_bound) }
  claim if succeeds { is_close(result.value, result.upper_bound, tolerance) }
  claim if fails refusal { is_fair(refusal, items, capacity, max_memory) }
  claim if fails :too_much_memory(_) { not sums.bit_sets_suffice(items, capacity, max_memory) }

  proof extras_are_plain(split)
  proof value_carries_over(split, half_range - 1 - split.value)
  prove split.extras.map(item => item) == split.extras
  :optional(extras) =
    intake_of(split.extras, split.spare_room, [], item => item).0 else panic("no extra is required")
  catalog = Catalog { ..extras, required_value: split.value }
  split.joined(solve_optional(catalog, tolerance, max_memory))
}

fn solve_optional(catalog: Catalog, tolerance: Tolerance, max_memory: Size) -> Selection
    fails Refusal {
  proved require catalog.is_faithful()
  claim if succeeds { is_sound(catalog.given, catalog.capacity, result) }
  claim if succeeds {
    nothing_beats(catalog.given, catalog.capacity, result.upper_bound)
  }

  spec required = catalog.required_value
  claim if succeeds {
    is_close(result.value + required, result.upper_bound + required, tolerance)
  }

  claim if fails refusal { is_too_large(refusal, catalog, max_memory) }

  proof best_fits(catalog)
  rival: Rival = proof_only(best_counts(catalog.given, catalog.capacity))
  solver = Solver.of(catalog, tolerance, max_memory) else {
    if not overflow.finds_half_range(catalog) { panic("a bound is less than twice the best value") }
    fail :overflow
  }

  found = solver.solve(rival)
  chosen = catalog.audit(found.counts, found.upper_bound) else panic("the selection is allowed")
  if not chosen.is_within(tolerance, catalog.required_value) {
    panic("the selection is as good as its bound says")
  }

  chosen
}

// Returns none if the bound, with what's required, doesn't fit in an Int. Once it does, so does the
// value of every allowed selection.
fn Solver.of(catalog: read Catalog, tolerance: Tolerance, max_memory: Size) -> Solver? {
  claim if result is some(solver) {
    solver.catalog == catalog and solver.max_memory == max_memory
  }

  steps = Steps(catalog)
  prefix = steps.prefix_within(catalog.capacity)
  whole_bound = try Int.of(prefix.bound() + catalog.required_value)
  (price, bound) = (prefix.price, whole_bound - catalog.required_value)

  // In exact mode, the greedy selection is of no use unless it meets the bound.
  greedy = if tolerance == 0 { steps.hasty(prefix) } else { steps.greedy(prefix) }
  Solver { catalog, steps, greedy, price, bound, search_price: price, tolerance, max_memory }
}

// Everyday jobs end with a brief try at the catalog as it is. Any other is simplified first.
fn Solver.solve(take self, rival: Rival) -> Found fails Refusal {
  proved require fits(@catalog, rival) and @catalog.has_slots(rival) and @catalog.is_faithful()
  claim if succeeds { bounds(result, old @catalog, rival) }
  claim if fails refusal { is_too_large(refusal, old @catalog, old @max_memory) }

  if @accepted(@greedy, rival) is some(found) { return found }
  forecast = @forecast(@tolerance)
  if forecast.is_quick() { return @by_forecast(forecast, rival) }
  if @briefly(forecast, rival) is some(found) { return found }
  merged = Merged(@catalog, rival)
  if @simplified(merged) is some(found) { return found }
  if not merged.has_repeats { @form = :distinct }
  @by_forecast(forecast, rival)
}

// Returns a packing's counts, if the bound shows that it's good enough.
fn Solver.accepted(self, packing: Packing, rival: Rival) -> Found? {
  proved require fits(@catalog, rival)
  claim if result is some(found) { bounds(found, @catalog, rival) }

  is_enough = @bound - packing.value <= @allowed_loss()
    and (@tolerance > 0 or is_lightest(packing, @steps, @catalog.capacity))
  if not is_enough { return none }
  Found { counts: packing.counts, upper_bound: ceiling.at_price(@catalog, @price, rival) }
}

fn Solver.allowed_loss(self) -> Int { allowed_loss(@bound + @catalog.required_value, @tolerance) }

// Returns the greedy selection with its choices at the margin changed to fill the capacity.
fn Solver.fullest(self, budget: Budget) -> Packing {
  slack = min(i128(@allowed_loss()) * @price.per_weight / @price.value, i128(@catalog.capacity))
  var packing = @steps.packing_of(filler.fullest(@catalog, @price, Int(slack), budget))
  @steps.fill(edit packing)
  packing
}

fn Solver.forecast(self, tolerance: Tolerance) -> Forecast {
  claim result.is_for(@catalog, @max_memory)

  forecast = Forecast(@catalog, Int(@greedy.value), @bound, tolerance, @max_memory)
  if @form is :merged { forecast.after_merging(@catalog) } else { forecast }
}

fn Solver.briefly(self, forecast: Forecast, rival: Rival) -> Found? {
  proved require fits(@catalog, rival) and forecast.is_for(@catalog, @max_memory)
  claim if result is some(found) { bounds(found, @catalog, rival) }

  budget = brief_budget(@catalog, @max_memory)
  if forecast.unit > 1 and @rounded(forecast, budget, rival) is some(found) { return found }
  @exactly(budget, rival)
}

// Solves the merged catalog instead. Returns none if the filler doesn't settle it, and either
// nothing was merged or it would be refused.
fn Solver.simplified(self, merged: Merged) -> Found? {
  proved require fits(merged.catalog, merged.rival) and merged.catalog.has_slots(merged.rival)
  claim if result is some(found) { bounds(found, merged.catalog, merged.rival) }

  var solver =
    Solver.of(merged.catalog, @tolerance, @max_memory) else panic("merging doesn't raise the bound")

  // The marginal step may now be a bundle of groups, which would have far more residues.
  solver.search_price = @search_price
  solver.form = :merged
  found = try solver.solve_merged(merged.has_repeats, merged.rival)
  Found { counts: merged.shared_out(found.counts), upper_bound: found.upper_bound }
}

fn Solver.solve_merged(self, has_repeats: Bool, rival: Rival) -> Found? {
  proved require fits(@catalog, rival) and @catalog.has_slots(rival)
  claim if result is some(found) { bounds(found, @catalog, rival) }

  if @accepted(@greedy, rival) is some(found) { return found }
  forecast = @forecast(@tolerance)
  if @accepted(@fullest(forecast.fill_budget(@catalog)), rival) is some(found) { return found }
  if not has_repeats { return none }
  @by_forecast(forecast, rival) catch _ { return none }
}

fn Solver.by_forecast(self, forecast: Forecast, rival: Rival) -> Found fails Refusal {
  proved require fits(@catalog, rival) and @catalog.has_slots(rival)
  proved require forecast.is_for(@catalog, @max_memory)
  claim if succeeds { bounds(result, @catalog, rival) }
  claim if fails refusal and @catalog.is_faithful() { is_too_large(refusal, @catalog, @max_memory) }

  tried = if forecast.unit == 1 {
    @before_table(forecast, any_work, rival)
  } else {
    @by_turns(forecast, rival)
  }

  if take tried is some(found) { return found }
  match forecast.fallback {
    :table => @by_table(rival)
    :bit_sets => by_sums(@catalog, @max_memory, any_work, rival) else panic("the bit sets fit")
    :refusal(shortage) => fail :too_much_memory(shortage)
  }
}

// Does all that exact mode does short of filling a table, but gives up on any step that would take
// longer than `limit` work.
fn Solver.before_table(self, forecast: Forecast, limit: i128, rival: Rival) -> Found? {
  proved require fits(@catalog, rival)
  claim if result is some(found) { bounds(found, @catalog, rival) }

  // Sums never take longer than an exact table, so they needn't keep to its budget.
  sum_work = limit * most_sums_per_work
  if forecast.fallback is :table
      and by_sums(@catalog, @max_memory, sum_work, rival) is some(found) {
    return found
  }

  budget = Budget {
    ..forecast.budget,
    work: min(forecast.budget.work, limit),
    residue_offers: limit * most_offers_per_work,
  }

  if @exactly(budget, rival) is some(found) { return found }
  if forecast.fallback is :bit_sets {
    by_sums(@catalog, @max_memory, sum_work, rival)
  } else {
    none
  }
}

fn Solver.by_table(self, rival: Rival) -> Found {
  proved require fits(@catalog, rival) and @catalog.has_slots(rival)
  claim bounds(result, @catalog, rival)

  Catalog { entries, capacity, required_value, .. } = @catalog
  items = @catalog.items(rival)
  chosen = plain.solve_optional(items, capacity, required_value, @tolerance, @max_memory) catch _ {
    panic("the forecast has ruled out every refusal")
  }

  counts = entries.map(entry => chosen.counts[entry.item])
  Found { counts, upper_bound: chosen.upper_bound }
}

// Rounding can make an easy problem hard, as well as a hard one easy, and only trying tells which.
// So the two ways take turns, which get longer.
fn Solver.by_turns(self, forecast: Forecast, rival: Rival) -> Found? {
  proved require fits(@catalog, rival) and forecast.is_for(@catalog, @max_memory)
  claim if result is some(found) { bounds(found, @catalog, rival) }

  if forecast.is_quick() and forecast.fallback is :table {
    return @rounded(forecast, forecast.budget, rival)
  }

  last = min(forecast.budget.work, longest_turn)
  var work = shortest_turn
  loop {
    budget = short_budget(@catalog, min(work, last), @max_memory)
    if @rounded(forecast, budget, rival) is some(found) { return found }
    if work >= last { break }
    if @exactly(budget, rival) is some(found) { return found }
    work *= 4
  }

  @as_if_exact(forecast, rival) else @rounded(forecast, forecast.budget, rival)
}

// Takes exact mode's very steps, so that a tolerance can't be slow where those are quick.
fn Solver.as_if_exact(self, forecast: Forecast, rival: Rival) -> Found? {
  proved require fits(@catalog, rival)
  claim if result is some(found) { bounds(found, @catalog, rival) }

  @before_table(@forecast(0), forecast.patience, rival)
}

fn Solver.exactly(self, budget: Budget, rival: Rival) -> Found? {
  proved require fits(@catalog, rival)
  claim if result is some(found) { bounds(found, @catalog, rival) }

  by_sums(@catalog, budget.bytes, budget.work, rival) else @search(1, @greedy.value, budget, rival)
}

fn Solver.rounded(self, forecast: Forecast, budget: Budget, rival: Rival) -> Found? {
  proved require fits(@catalog, rival) and forecast.is_for(@catalog, @max_memory)
  claim if result is some(found) { bounds(found, @catalog, rival) }

  found = try @search(forecast.unit, @greedy.value - forecast.most_lost, budget, rival)

  // Rounding ignores what's worth less than a unit, though there may be room for it.
  var filled = @steps.packing_of(found.counts)
  @steps.fill(edit filled)
  better = if @greedy.value > filled.value { @greedy } else { filled }
  unrounded = found.upper_bound + forecast.most_lost
  upper_bound = if unrounded <= @bound {
    unrounded
  } else {
    ceiling.at_price(@catalog, @price, rival)
  }

  Found { counts: better.counts, upper_bound }
}

fn Solver.search(self, unit: Positive, known_value: i128, budget: Budget, rival: Rival) -> Found? {
  proved require fits(@catalog, rival)
  claim if result is some(found) {
    value_in(@catalog.entries, rival) <= found.upper_bound + (unit - 1) * roundings_in(@catalog)
  }

  if max(@catalog.capacity, @bound) >= max_amount { return none }

  // Only the table's way of breaking ties prefers the earlier of identical entries.
  any_will_do = @form is not :as_given
  base = Base(@catalog, workable(@search_price, @bound), unit, rival)
  search.best(@catalog, base, Int(known_value), any_will_do, budget, rival) catch GaveUp(_) {
    return none
  }
}

fn by_sums(catalog: Catalog, bytes: Size, work: i128, rival: Rival) -> Found? {
  proved require fits(catalog, rival)
  claim if result is some(found) { bounds(found, catalog, rival) }

  if not sums.is_evenly_dense(catalog.entries) { return none }
  sums.heaviest(catalog, bytes, work, rival) catch GaveUp(_) { return none }
}

// Returns true only if every lighter selection is worth less.
fn is_lightest(packing: Packing, steps: Steps, capacity: Amount) -> Bool {
  weight = capacity - packing.room
  weight == 0 or steps.prefix_within(weight - 1).bound() < packing.value
}

// Whether a catalog, which has no faults, really is as large as a refusal says.
spec fn is_too_large(refusal: Refusal, catalog: Catalog, max_memory: Int) -> Bool {
  Catalog { given, capacity, required_value, .. } = catalog
  match refusal {
    :overflow => not nothing_beats(given, capacity, half_range - 1 - required_value)
    :too_much_memory(shortage) => is_short(shortage, capacity, max_memory)
      and not sums.bit_sets_suffice(given, capacity, max_memory)
    else => false
  }
}
