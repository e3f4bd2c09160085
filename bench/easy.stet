// Long lists that should be answered at once, for test/easy.sh. `easy CASE ORDER` prints the
// answer, and exits with 1 if it passes over the earlier of two identical items.
import ./memory { Problem, Thing }

type Case = boxes | streams

pub type Order = as_listed | lightest_first | heaviest_first

pub fn in_order(take problem: Problem, order: Order) -> Problem {
  match order {
    :as_listed => {}
    :lightest_first => problem.things.sort_by(thing => thing.weight)
    :heaviest_first => problem.things.sort_by(thing => -thing.weight)
  }

  problem
}

// Lists a formula's items for 1 to `count`.
fn numbered(count: Size, formula: fn(Int) -> Thing) -> List<Thing> {
  List.filled_by(count, at => formula(at + 1))
}

fn single(weight: Int, value: Int) -> Thing { Thing { weight, value, rule: :up_to(1) } }

const encodings = [(400, 400), (800, 570), (1500, 720), (3000, 840), (5000, 910), (8000, 950)]

fn problem_for(case: Case) -> Problem {
  match case {
    :boxes => Problem {
      things: numbered(100_000, i => if i % 2 == 1 { single(700, 900) } else { single(450, 500) }),
      capacity: 20_000_005,
    }
    :streams => Problem {
      things: List.filled_by(600_000, at => {
        (weight, value) = encodings[at % 6]
        Thing { weight, value, rule: :exactly_one_of("{at / 6}") }
      }),
      capacity: 200_000_050,
    }
  }
}

// Whether no item is taken while an identical one before it has copies left.
pub fn prefers_earlier(things: [Thing], counts: [Int]) -> Bool {
  var passed_over = Set<Thing>()
  for at, thing in things {
    if counts[at] > 0 and passed_over.has(thing) { return false }
    if thing.rule != :up_to(counts[at]) { passed_over.add(thing) }
  }

  true
}

// Says how many are taken of each weight, if there are only two.
fn few_weights(things: [Thing], counts: [Int]) -> Text {
  var taken = Map<Int, Int>()
  for at, thing in things {
    if counts[at] > 0 { taken.get_or_insert(thing.weight, 0) += counts[at] }
  }

  if taken.size > 2 { return "" }
  taken.keys().sorted().map(weight => ", {taken[weight]} x {weight}").join("")
}

fn main() -> u8 {
  [case_name, order_name] = Env.args() else return usage()
  case = Case.all.first_where(case => case_name == case.name) else return usage()
  order = Order.all.first_where(order => order_name == order.name) else return usage()
  problem = in_order(problem_for(case), order)
  start = Clock.monotonic()
  chosen = problem.solve()
  Log.line("{case}, {order}: {(Clock.monotonic() - start).ms()} ms")
  Console.print(
    "weight {chosen.weight}, value {chosen.value}{few_weights(problem.things, chosen.counts)}"
  )

  if prefers_earlier(problem.things, chosen.counts) { 0 } else { 1 }
}

fn usage() -> u8 {
  Log.line("usage: easy CASE ORDER")
  2
}
