// Decides what's tried, in what order, and with which budget. The first attempt that finds an
// answer ends it.
//
// 1. The greedy selection. If that isn't enough but the table is quick, go straight to step 4.
// 2. A brief try, rounded and then exact, which ends the everyday jobs.
// 3. With identical stages merged: the greedy selection, the filler, and, if there were any
//    repeats, all of step 4 short of a refusal.
// 4. A thorough try.
//    a. If values are rounded, short rounded and exact tries take turns.
//    b. Exact mode's steps: sums, the search and bit sets.
//    c. If values are rounded, the whole rounded search.
//    d. The table, bit sets with no limit on their work, or a refusal.
//
// The attempts themselves are in attempts.stet, and forecast.stet works out the budgets.

import ../core/problem { Refusal, half_range, is_short, nothing_beats }
import ./attempts { Solver }
import ./budget { Budget, most_offers_per_work, most_sums_per_work }
import ./catalog { Catalog }
import ./forecast { Forecast, any_work, brief_budget, short_budget }
import ./found { Found, Ties, bounds }
import ./merged { Merged }
import ./rival { Rival, fits }
import ./sums { bit_sets_suffice }

// The work of the first turn in step 4a, and the most of any.
const shortest_turn = i128(1) << 20
const longest_turn = i128(1) << 24

pub fn solve(solver: Solver, rival: Rival) -> Found fails Refusal {
  proved require fits(solver.catalog, rival) and solver.catalog.has_slots(rival)
  proved require solver.catalog.is_faithful()
  claim if succeeds { bounds(result, solver.catalog, rival) }
  claim if fails refusal { is_too_large(refusal, solver.catalog, solver.max_memory) }

  if solver.greedily(rival) is some(found) { return found }
  forecast = solver.forecast(solver.tolerance)
  if forecast.is_quick() { return thoroughly(solver, forecast, :as_table, rival) }

  brief = brief_budget(solver.catalog, solver.max_memory)
  if forecast.is_rounded() and solver.rounded(forecast, brief, :as_table, rival) is some(found) {
    return found
  }

  if solver.exactly(brief, :as_table, rival) is some(found) { return found }

  merged = Merged(solver.catalog, rival)
  if by_merging(solver, merged) is some(found) { return merged.shared_out(found) }

  // Only the table's way of breaking ties prefers the earlier of identical stages. This is the
  // last use of `merged`, so that it's freed before the thorough try.
  ties: Ties = if merged.has_repeats { :as_table } else { :any }
  thoroughly(solver, forecast, ties, rival)
}

// Step 3. Any tie will do, since sharing the counts out is what prefers the earlier stages.
fn by_merging(original: Solver, merged: Merged) -> Found? {
  proved require fits(merged.catalog, merged.rival) and merged.catalog.has_slots(merged.rival)
  claim if result is some(found) { bounds(found, merged.catalog, merged.rival) }

  (solver, rival) = (original.for_merged(merged.catalog), merged.rival)
  if solver.greedily(rival) is some(found) { return found }
  forecast = solver.forecast(solver.tolerance)
  if solver.by_filling(forecast.fill_budget(solver.catalog), rival) is some(found) { return found }
  if not merged.has_repeats { return none }
  thoroughly(solver, forecast, :any, rival) catch _ { return none }
}

// Step 4.
fn thoroughly(solver: Solver, forecast: Forecast, ties: Ties, rival: Rival) -> Found fails Refusal {
  proved require fits(solver.catalog, rival) and solver.catalog.has_slots(rival)
  proved require forecast.is_for(solver.catalog, solver.max_memory)
  claim if succeeds { bounds(result, solver.catalog, rival) }
  claim if fails refusal and solver.catalog.is_faithful() {
    is_too_large(refusal, solver.catalog, solver.max_memory)
  }

  if not forecast.is_rounded() {
    if exact_steps(solver, forecast, any_work, ties, rival) is some(found) { return found }
  } else {
    // Rounding can make an easy problem hard, as well as a hard one easy, and only trying tells
    // which. But a quick table has to give its own answer, and not the exact one.
    if not (forecast.is_quick() and forecast.fallback is :table) {
      last = min(forecast.budget.work, longest_turn)
      var work = shortest_turn
      loop {
        turn = short_budget(solver.catalog, min(work, last), solver.max_memory)
        if solver.rounded(forecast, turn, ties, rival) is some(found) { return found }
        if work >= last { break }
        if solver.exactly(turn, ties, rival) is some(found) { return found }
        work *= 4
      }

      exact = solver.forecast(tolerance: 0)
      if exact_steps(solver, exact, forecast.patience, ties, rival) is some(found) { return found }
    }

    if solver.rounded(forecast, forecast.budget, ties, rival) is some(found) { return found }
  }

  match forecast.fallback {
    :table => solver.by_table(rival)
    :bit_sets => solver.by_sums(solver.max_memory, any_work, rival) else panic("the bit sets fit")
    :refusal(shortage) => fail :too_much_memory(shortage)
  }
}

// Step 4b. It gives up on any attempt that would take longer than `limit` work. A call with a
// tolerance takes these very steps, so that it can't be slow where they're quick.
fn exact_steps(solver: Solver, exact: Forecast, limit: i128, ties: Ties, rival: Rival) -> Found? {
  proved require fits(solver.catalog, rival)
  claim if result is some(found) { bounds(found, solver.catalog, rival) }

  // Sums never take longer than an exact table, so they needn't keep to its budget.
  sum_work = limit * most_sums_per_work
  if exact.fallback is :table
      and solver.by_sums(solver.max_memory, sum_work, rival) is some(found) {
    return found
  }

  budget = Budget {
    ..exact.budget,
    work: min(exact.budget.work, limit),
    residue_offers: limit * most_offers_per_work,
  }

  if solver.exactly(budget, ties, rival) is some(found) { return found }
  if exact.fallback is :bit_sets {
    solver.by_sums(solver.max_memory, sum_work, rival)
  } else {
    none
  }
}

// Whether a catalog, which has no faults, really is as large as a refusal says.
pub spec fn is_too_large(refusal: Refusal, catalog: Catalog, max_memory: Int) -> Bool {
  Catalog { given, capacity, required_value, .. } = catalog
  match refusal {
    :overflow => not nothing_beats(given, capacity, half_range - 1 - required_value)
    :too_much_memory(shortage) =>
      is_short(shortage, capacity, max_memory) and not bit_sets_suffice(given, capacity, max_memory)
    else => false
  }
}
