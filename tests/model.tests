// The spec's rules, written as plainly as possible. Nothing here calls the solver's code.
import knapsack
import ../support/things { Thing }

pub data Totals { weight: i128, value: i128 }

pub fn totals(things: [Thing], counts: [Int]) -> Totals {
  var sum = Totals { weight: 0, value: 0 }
  for at, thing in things {
    sum.weight += i128(counts[at]) * thing.weight
    sum.value += i128(counts[at]) * thing.value
  }

  sum
}

pub fn is_allowed(things: [Thing], capacity: Int, counts: [Int]) -> Bool {
  keeps_limits(things, capacity, counts) and meets_requirements(things, counts)
}

fn keeps_limits(things: [Thing], capacity: Int, counts: [Int]) -> Bool {
  if counts.size != things.size or counts.any(count => count < 0) { return false }
  var room = i128(capacity)
  for at, thing in things {
    if thing.rule is :up_to(limit) and counts[at] > limit { return false }
    if thing.rule is :between(_, most) and counts[at] > most { return false }
    if is_grouped(thing) and taken_under(thing.rule, things, counts) > 1 { return false }

    // Stopping here keeps a plan's huge counts from overflowing even an i128.
    room -= i128(counts[at]) * thing.weight
    if room < 0 { return false }
  }

  room >= 0
}

fn meets_requirements(things: [Thing], counts: [Int]) -> Bool {
  for at, thing in things {
    if counts[at] < minimum(thing) { return false }
    if thing.rule is :exactly_one_of(_) and taken_under(thing.rule, things, counts) != 1 {
      return false
    }
  }

  true
}

pub fn is_grouped(thing: Thing) -> Bool { thing.rule is :one_of(_) | :exactly_one_of(_) }

pub fn minimum(thing: Thing) -> Int {
  if thing.rule is :at_least(least) | :between(least, _) { least } else { 0 }
}

fn taken_under(rule: knapsack.Rule, things: [Thing], counts: [Int]) -> i128 {
  var taken = i128(0)
  for at, thing in things {
    if thing.rule == rule { taken += counts[at] }
  }

  taken
}

pub fn best(things: [Thing], capacity: Int) -> Totals {
  best_if_any(things, capacity) else panic("the requirements fit")
}

// Tries every combination, and returns the totals of the lightest of the most valuable.
pub fn best_if_any(things: [Thing], capacity: Int) -> Totals? {
  var counts = List.filled(things.size, 0), found: Totals? = none
  loop {
    sum = totals(things, counts)
    is_better = found is not some(other) or (sum.value, -sum.weight) > (other.value, -other.weight)
    if is_better and is_allowed(things, capacity, counts) { found = sum }
    if not advance(things, capacity, edit counts) { return found }
  }
}

// Moves to the next combination within the limits, as an odometer does. Returns false after the
// last.
fn advance(things: [Thing], capacity: Int, edit counts: [Int]) -> Bool {
  for at in 0..counts.size {
    counts[at] += 1
    if keeps_limits(things, capacity, counts) { return true }
    counts[at] = 0
  }

  false
}

// Whether a selection keeps the rules, and reports its real totals.
pub fn is_sound(things: [Thing], capacity: Int, chosen: knapsack.Selection) -> Bool {
  is_allowed(things, capacity, chosen.counts)
    and totals(things, chosen.counts) == Totals { weight: chosen.weight, value: chosen.value }
}

// The answer to a call with a plan, given the answer without one.
pub fn with_plan(
  things: [Thing],
  capacity: Int,
  tolerance: knapsack.Tolerance,
  plan: [Int],
  without: knapsack.Selection,
) -> knapsack.Selection {
  if not is_allowed(things, capacity, plan) { return without }
  Totals { weight, value } = totals(things, plan)
  if value * 1_000_000_000 < i128(without.upper_bound) * (1_000_000_000 - tolerance.units) {
    return without
  }

  knapsack.Selection { ..without, counts: plan, weight: Int(weight), value: Int(value) }
}
