// Problems whose answers are known, and should come at once in any order and at any tolerance.
// test/quick_known_answers.sh has the answers. `quick_known_answers CASE ORDER MILLIONTHS` prints
// the one within that tolerance, and exits with 1 if an exact one breaks the rules for ties.
import knapsack { Rule, Tolerance }
import ../core/compare { keeps_tie_rules }
import ../support/things { Thing, amount, items_of, numbered, scattered, single }
import ./harness { Order, Problem, full_table, in_order }

type Case =
  | parcels
  | fewer_parcels
  | sales
  | disc
  | larger_disc
  | boxes
  | streams
  | stocked_amounts
  | close_amounts
  | spread_amounts
  | unlimited_amounts
  | discounts
  | bulk_discounts
  | full_table

fn parcel(i: Int) -> Thing {
  weight = 1 + scattered(i, 9999)
  single(weight, weight * [2, 3, 5][i % 3])
}

fn sale(i: Int) -> Thing { amount([4999, 12_900, 19_999, 34_950, 59_900][i % 5]) }

fn file(i: Int) -> Thing { amount(1_000_000 + scattered(i, 4_000_001)) }

fn amounts(count: Size, least: Int, spread: Int, rule: Rule) -> List<Thing> {
  numbered(count, i => amount(least + scattered(i, spread), rule))
}

fn discounted(i: Int) -> Thing {
  weight = 100 * (499 + scattered(i, 499))
  Thing { weight, value: weight - 10_000, rule: :up_to(5) }
}

fn bulk_discounted(i: Int) -> Thing {
  weight = 1000 * (86_000 + scattered(i, 4499))
  Thing { weight, value: weight - 17_264_600, rule: :unlimited }
}

const encodings = [(400, 400), (800, 570), (1500, 720), (3000, 840), (5000, 910), (8000, 950)]

fn problem_for(case: Case) -> Problem {
  match case {
    :parcels => Problem { things: numbered(20_000, parcel), capacity: 10_000_000 }
    :fewer_parcels => Problem { things: numbered(10_000, parcel), capacity: 5_000_000 }
    :sales => Problem { things: numbered(30_000, sale), capacity: 500_000_000 }
    :disc => Problem { things: numbered(10_000, file), capacity: 4_700_000_000 }
    :larger_disc => Problem { things: numbered(10_000, file), capacity: 8_500_000_000 }
    :full_table => Problem { ..full_table(2_900_000), max_memory: 69_600_048 }
    :boxes => Problem {
      things: numbered(100_000, i => if i % 2 == 1 { single(700, 900) } else { single(450, 500) }),
      capacity: 20_000_005,
    }
    :streams => Problem {
      things: List.filled_by(600_000, at => {
        (weight, value) = encodings[at % 6]
        Thing { weight, value, rule: :exactly_one_of("{at / 6}") }
      }),
      capacity: 200_000_050,
    }
    :stocked_amounts => Problem {
      things: amounts(2000, 2_000_000, 999_999, :up_to(40)),
      capacity: 800_000_001,
    }
    :close_amounts => Problem {
      things: amounts(100, 500_000, 50_000, :up_to(1000)),
      capacity: 300_000_001,
    }
    :spread_amounts => Problem {
      things: amounts(100, 500_000, 500_000, :up_to(40)),
      capacity: 500_012_345,
    }
    :unlimited_amounts => Problem {
      things: amounts(500, 1_000_000, 100_000, :unlimited),
      capacity: 100_000_000,
    }
    :discounts => Problem { things: numbered(1000, discounted), capacity: 10_012_345 }
    :bulk_discounts => Problem { things: numbered(40, bulk_discounted), capacity: 885_943_500 }
  }
}

// Says how many are taken of each weight.
fn tally(things: [Thing], counts: [Int]) -> Text {
  var taken = Map<Int, Int>()
  for at, thing in things {
    if counts[at] > 0 { taken.get_or_insert(thing.weight, 0) += counts[at] }
  }

  taken.keys().sorted().map(weight => ", {taken[weight]} x {weight}").join("")
}

fn main() -> u8 {
  [case_name, order_name, millionths] = Env.args() else return usage()
  case = Case.all.first_where(case => case_name == case.name) else return usage()
  order = Order.all.first_where(order => order_name == order.name) else return usage()
  tolerance = Tolerance.units(1000 * (millionths.to_int() else return usage()))
  problem = Problem { ..in_order(problem_for(case), order), tolerance }
  start = Clock.monotonic()
  chosen = problem.solve()
  Log.line("{case}, {order}: {(Clock.monotonic() - start).ms()} ms")
  detail: Text = if case is :boxes | :streams { tally(problem.things, chosen.counts) } else { "" }
  Console.print("weight {chosen.weight}, value {chosen.value}{detail}")
  if tolerance > 0 or keeps_tie_rules(items_of(problem.things), chosen.counts) { 0 } else { 1 }
}

fn usage() -> u8 {
  Log.line("usage: quick_known_answers CASE ORDER MILLIONTHS")
  2
}
