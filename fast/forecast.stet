// Sizes the table that the plain solver would fill. That decides how values are rounded, how long
// it's worth trying to do without the table, and what happens if that fails.

import ../core/entries { Amount, Positive }
import ../core/problem { Shortage, Tolerance, allowed_loss, is_short }
import ../core/table
import ./budget { Budget, cells_per_work, offers_per_work, words_per_work, work_per_merge }
import ./catalog { Catalog, bundle_count }
import ./menu { bytes_per_bundle }
import ./moves { roundings_in }
import ./residues { bytes_per_residue }
import ./search { few_residues }
import ./sums { bit_set_words, bit_sets_suffice, is_evenly_dense }

// A search may do a unit of work for this many of the cells that it would save, so that one which
// gives up has added little to the table's time.
const cells_to_save = 64

// A search may always do this much, and take this much if `max_memory` allows.
const min_work = 1000
const min_bytes = 1 << 27

// This much work takes a few milliseconds, and is enough for everyday jobs.
const brief_work = 1 << 18

// If the table doesn't fit, a search may do this much, which takes a second or two.
const max_work = 1 << 27

// A limit that's never reached, though it can be multiplied.
pub const any_work = i128(1) << 100

// What's left if the budget runs out. Bit sets are exact, and only suit evenly dense entries.
pub type Fallback = table | bit_sets | refusal(Shortage)

// Values are rounded down to a multiple of `unit`, which costs no selection more than `most_lost`.
// `patience` is the work that takes about half as long as the fallback, up to `max_work`. Before a
// refusal, only the budget is a limit.
pub data Forecast {
  unit: Positive,
  most_lost: Amount,
  budget: Budget,
  fallback: Fallback,
  patience: i128,
}

pub fn Forecast.new(
  catalog: Catalog,
  greedy_value: Int,
  bound: Amount,
  tolerance: Tolerance,
  max_memory: Size,
) -> Forecast {
  require catalog.entries.size > 0
  claim result.is_for(catalog, max_memory)

  (unit, most_lost) = rounding(catalog, greedy_value, tolerance)
  cells = i128(min(catalog.capacity, bound / unit)) + 1
  needed = cells * table.bytes_per_cell
  budget = budget_before_table(catalog, cells, max_memory)
  patience = min(cells * bundle_count(catalog.entries) / cells_per_work / 2, max_work)
  var forecast = Forecast { unit, most_lost, budget, fallback: :table, patience }

  // Without rounding, the two axes give the same answer.
  if unit > 1 and is_by_weight(catalog, bound / unit, max_memory) {
    (forecast.unit, forecast.most_lost) = (1, 0)
    if not forecast.is_quick() {
      forecast.budget = budget_before_table(catalog, i128(catalog.capacity) + 1, max_memory)
    }
  }

  has_table = needed <= max_memory
  if has_table and not forecast.is_rounded() { return forecast }
  if bit_set_words(catalog, max_memory) is some(words)
      and (not has_table or work_before(words) < budget.work) {
    forecast.budget = short_budget(catalog, work_before(words), max_memory)
    forecast.fallback = :bit_sets
    forecast.patience = min(words / words_per_work / 2, max_work)
  } else if not has_table {
    forecast.budget = short_budget(catalog, max_work, max_memory)
    forecast.fallback = :refusal(Shortage { needed, max_memory })
    forecast.patience = any_work
  }

  forecast
}

pub fn Forecast.is_rounded(self) -> Bool { @unit > 1 }

// Whether even the fallback takes so little time that there's no point in simplifying the problem.
pub fn Forecast.is_quick(self) -> Bool { @budget.work < brief_work }

// Adapts a merged catalog's forecast.
pub fn Forecast.after_merging(take self, catalog: Catalog) -> Forecast {
  claim result == Forecast { ..old self, budget: result.budget }

  match @fallback {
    // A search that would have finished with the copies listed one by one shouldn't give up.
    :table => @budget.work *= passes(catalog).ceil_div(catalog.entries.size)
    :bit_sets => {}
    // The original catalog is tried next, and the two mustn't keep a refusal waiting.
    :refusal(_) => @budget = short_budget(catalog, max_work / 4, @budget.bytes)
  }

  self
}

// Returns the filler's budget, which adds little to the time of what would come next, and a few
// tenths of a second at most.
pub fn Forecast.fill_budget(self, catalog: Catalog) -> Budget {
  var work = min(@patience, max_work) / 4
  if bit_set_words(catalog, @budget.bytes) is some(words) { work = min(work, work_before(words)) }
  Budget { ..@budget, work }
}

// How many times a table by weight goes over its row. One by value does once for each bundle.
fn passes(catalog: Catalog) -> Int {
  catalog.entries.sum(entry => min(entry.limit, table.few_copies))
}

// Returns the budget of a first try, which takes no longer than simplifying the problem would.
pub fn brief_budget(catalog: Catalog, bytes: Size) -> Budget {
  short_budget(catalog, brief_work + work_per_merge * catalog.entries.size, bytes)
}

fn budget_before_table(catalog: Catalog, cells: i128, max_memory: Size) -> Budget {
  bytes = Int(min(max(cells * table.bytes_per_cell, min_bytes), i128(max_memory)))

  // More residues than the table has cells could take longer than the table.
  budget_of(catalog, work_before(cells * catalog.entries.size), bytes, max_residues: cells)
}

// How much work it's worth doing to avoid writing so many cells.
fn work_before(cells: i128) -> i128 { cells / cells_to_save + min_work }

// Returns a budget that takes about as long as `wanted` work, up to `max_work`. A search goes over
// its residues for each bundle without counting that as work, so they're limited too.
pub fn short_budget(catalog: Catalog, wanted: i128, bytes: Size) -> Budget {
  work = min(wanted, max_work)
  max_residues = few_residues + work * offers_per_work / bundle_count(catalog.entries)
  budget_of(catalog, work, bytes, max_residues)
}

// The fronts get half of the bytes, the residues a third and the bundles a sixth.
fn budget_of(catalog: Catalog, work: i128, bytes: Size, max_residues: i128) -> Budget {
  Budget {
    work,
    bytes,
    residues: Int(min(max_residues, i128(bytes / 3 / bytes_per_residue))),
    // One bundle for each entry counts among the lists of the items.
    bundles: catalog.entries.size + bytes / 6 / bytes_per_bundle,
  }
}

// Whether the exact table by weight is quicker than the rounded one, or is the only one that fits.
// A tie goes to the smaller.
fn is_by_weight(catalog: Catalog, last_value: Amount, max_memory: Size) -> Bool {
  (by_weight, by_value) = (i128(catalog.capacity) + 1, i128(last_value) + 1)
  if max(by_weight, by_value) * table.bytes_per_cell > max_memory { return by_weight <= by_value }
  var weight_work = by_weight * passes(catalog)
  if is_evenly_dense(catalog.entries) { weight_work /= table.bits_per_word }
  value_work = by_value * bundle_count(catalog.entries)
  (weight_work, by_weight) <= (value_work, by_value)
}

// Returns the coarsest unit that's within the tolerance, and the most that it loses. A selection
// has a rounding for each bundle of copies, and one for each group.
fn rounding(catalog: Catalog, greedy_value: Int, tolerance: Tolerance) -> (Positive, Amount) {
  claim result.1 == (result.0 - 1) * roundings_in(catalog)

  if tolerance == 0 { return (1, 0) }
  var known_value = greedy_value
  for entry in catalog.entries { known_value = max(known_value, entry.value) }
  roundings = bundle_count(catalog.entries[..catalog.loose_count]) + catalog.groups.size
  slack = allowed_loss(known_value + catalog.required_value, tolerance) / roundings
  (slack + 1, slack * roundings)
}

// Whether a forecast allows for all of its roundings, and would only refuse the caller's items if
// they really are short of memory.
pub spec fn Forecast.is_for(self, catalog: Catalog, max_memory: Int) -> Bool {
  @most_lost == (@unit - 1) * roundings_in(catalog)
    and if @fallback is :refusal(shortage) and catalog.is_faithful() {
      is_short(shortage, catalog.capacity, max_memory)
        and not bit_sets_suffice(catalog.given, catalog.capacity, max_memory)
    }
}
