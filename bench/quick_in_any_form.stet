// Draws problems that should be quick in any form: sorted or not, with a line for each copy, or
// with a tolerance. `quick_in_any_form KIND COUNT` checks so many of a kind, and prints each that's
// answered wrongly or slowly. test/quick_in_any_form.sh runs it.
import knapsack { Selection, Tolerance }
import random { Rng }
import ../core/compare { keeps_tie_rules }
import ../support/things { Thing, items_of }
import ./harness { Order, Problem, in_order }

type Kind = repeated_items | repeated_groups | full_loads | met_sums | with_fees | tolerances

// These take well under a second, so this leaves room for a slow or busy machine.
const time_limit = 5s

data Fault { what: Text }

fn solve_in_time(problem: Problem) -> Selection {
  start = Clock.monotonic()
  chosen = problem.solve() catch refusal { fail Fault { what: "{refusal}" } }
  took = Clock.monotonic() - start
  if took > time_limit { fail Fault { what: "a call took {took}" } }
  chosen
}

// Returns the weight and the value that every order gives.
fn in_every_order(problem: Problem) -> (Int, Int) {
  totals = Order.all.map(order => {
    ordered = in_order(copy problem, order)
    chosen = solve_in_time(ordered)
    if not keeps_tie_rules(items_of(ordered.things), chosen.counts) {
      fail Fault { what: "{order}, the rules for ties are broken" }
    }

    (chosen.weight, chosen.value)
  })

  if totals.any(other => other != totals[0]) { fail Fault { what: "the orders give {totals}" } }
  totals[0]
}

// A line for each box has to be as good as a limit for each kind.
fn check_repeated_items(edit rng: Rng) {
  (heaviest, fee) = (1 << rng.between(6, 14), rng.below(3))
  kinds = List.filled_by(rng.between(1, 12), _ => {
    weight = rng.between(heaviest / 4, heaviest)
    value = weight + fee * rng.below(heaviest)
    Thing { weight, value, rule: :up_to(rng.between(1000, 20_000)) }
  })

  var lines = List<Thing>()
  for kind in kinds {
    if kind.rule is :up_to(copies) { lines.grow_by(copies, Thing { ..kind, rule: :up_to(1) }) }
  }

  rng.shuffle(edit lines)
  capacity = rng.below(lines.sum(thing => thing.weight))
  merged = solve_in_time(Problem { things: kinds, capacity })
  if in_every_order(Problem { things: lines, capacity }) != (merged.weight, merged.value) {
    fail Fault { what: "the lines and the kinds have different answers" }
  }
}

// Each stream has one of a few ladders of encodings.
fn check_repeated_groups(edit rng: Rng) {
  ladders = List.filled_by(rng.between(1, 4), _ => {
    List.filled_by(rng.between(1, 6), _ => {
      rate = 50 * rng.between(4, 160)
      (rate, (rate * rng.between(90, 110)).isqrt())
    })
  })

  is_required = rng.chance(0.5)
  var things = List<Thing>(), least = 0, most = 0
  for stream in 0..rng.between(20_000, 50_000) {
    ladder = ladders[rng.below(ladders.size)]
    rates = ladder.map(encoding => encoding.0).sorted()
    (least, most) = (least + rates[0] * Int(is_required), most + rates[rates.size - 1])
    for (weight, value) in ladder {
      things.push(Thing {
        weight,
        value,
        rule: if is_required { :exactly_one_of("{stream}") } else { :one_of("{stream}") },
      })
    }
  }

  _ = in_every_order(Problem { things, capacity: rng.between(least, most) })
}

// How a list's weights are spread out.
type Spread = from_one | narrow | very_narrow | few_prices | every_size

fn draw_weights(edit rng: Rng) -> List<Int> {
  (spread, top) = (Spread.all[rng.below(Spread.all.size)], 1 << rng.between(12, 26))
  prices = List.filled_by(rng.between(5, 30), _ => rng.between(1000, 60_000))
  factor = if rng.chance(0.3) { 10 } else { 1 }
  List.filled_by(
    rng.between(2000, 30_000),
    _ => factor * match spread {
      :from_one => rng.between(1, top)
      :narrow => rng.between(top / 5, top)
      :very_narrow => rng.between(top - top / 10, top)
      :few_prices => prices[rng.below(prices.size)]
      :every_size => rng.between(1, top >> rng.below(12))
    },
  )
}

// Items are paid at one of a few rates. The capacity is what's filled by all those above some rate
// and by some of those at it, so that's the best load.
fn check_full_load(edit rng: Rng, rates: Int) {
  (last_rate, share) = (rng.between(1, rates), 0.02 + 0.96 * rng.float())
  highest_limit = if rng.chance(0.3) { 20 } else { 1 }
  var things = List<Thing>(), capacity = 0, best = 0
  for weight in draw_weights(edit rng) {
    (rate, limit) = (rng.between(1, rates), rng.between(1, highest_limit))
    things.push(Thing { weight, value: rate * weight, rule: :up_to(limit) })
    if rate > last_rate or (rate == last_rate and rng.chance(share)) {
      (capacity, best) = (capacity + limit * weight, best + limit * rate * weight)
    }
  }

  totals = in_every_order(Problem { things, capacity })
  if totals != (capacity, best) { fail Fault { what: "{totals} isn't {(capacity, best)}" } }
}

// Each item earns a fee and a rate, so hundreds that weigh about the same are close to the margin.
// A sorted list has them side by side. There's no memory for a table, so a problem that's hard in
// every order is soon refused.
fn check_with_fees(edit rng: Rng) {
  top = rng.between(100_000, 2_000_000)
  things = List.filled_by(rng.between(300, 1000), _ => {
    weight = rng.between(1, top >> rng.below(12))
    Thing { weight, value: weight + top / 10, rule: :up_to(1) }
  })

  capacity = rng.between(1_000_000, things.sum(thing => thing.weight) / 2)
  problem = Problem { things, capacity, max_memory: 20_000_000 }
  if Order.all.any(order => is_answered(in_order(copy problem, order))) {
    _ = in_every_order(problem)
  }
}

const tolerances: List<Tolerance> = [0.000001, 0.00001, 0.0001, 0.001]

// Weights are in thousands, but for one, and values follow them. So the exact search has few sums
// to tell apart, and rounding gives each of them many values. No exact table fits.
fn check_tolerances(edit rng: Rng) {
  (top, count) = (rng.between(2000, 100_000), rng.between(30, 200))
  (is_grouped, cost) = (rng.chance(0.5), rng.between(100, 200) * top)
  things = List.filled_by(count, at => {
    weight = 1000 * rng.between(top - top / 20, top) + Int(at == 0)
    Thing {
      weight,
      value: weight - cost,
      rule: if is_grouped { :one_of("{at / 3}") } else { :unlimited },
    }
  })

  problem = Problem { things, capacity: 100_000_000 + rng.below(200 * top * count) }
  start = Clock.monotonic()
  if not is_answered(problem) or Clock.monotonic() - start > 1s { return }
  for tolerance in tolerances { _ = solve_in_time(Problem { ..copy problem, tolerance }) }
}

fn is_answered(problem: Problem) -> Bool {
  _ = problem.solve() catch _ { return false }
  true
}

fn main() -> u8 {
  [name, count] = Env.args() else return usage()
  kind = Kind.all.first_where(kind => name == kind.name) else return usage()
  var status: u8 = 0
  for seed in 0..(count.to_int() else return usage()) {
    var rng = random.new(seed)
    {
      match kind {
        :repeated_items => check_repeated_items(edit rng)
        :repeated_groups => check_repeated_groups(edit rng)
        :full_loads => check_full_load(edit rng, rates: rng.between(2, 4))
        :met_sums => check_full_load(edit rng, rates: 1)
        :with_fees => check_with_fees(edit rng)
        :tolerances => check_tolerances(edit rng)
      }
    } catch Fault { what } {
      Log.line("{kind} {seed}: {what}")
      status = 1
    }
  }

  status
}

fn usage() -> u8 {
  Log.line("usage: quick_in_any_form KIND COUNT")
  2
}
