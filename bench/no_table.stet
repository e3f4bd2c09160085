// Large problems whose exact table doesn't fit, for test/no_table.sh. `no_table CASE` prints the
// answer or the refusal, and exits with 1 if the call took more memory than it may.
import knapsack { Rule }
import random
import ../support/things { Thing, amount, numbered, scattered }
import ./harness { Problem, peak_bytes }

type Case =
  | close_payment
  | close_billion
  | unmet_payment
  | grouped_billion
  | full_bit_sets
  | huge_amounts
  | many_amounts
  | many_huge_amounts
  | many_items
  | many_items_rounded
  | required_payment
  | many_required

const quadrillion = 1_000_000_000_000_000

// An amount of 1 hides the common factor of the rest, so only bit sets show that a target is unmet.
fn hundreds(count: Size, spread: Int, rule: fn(Int) -> Rule) -> List<Thing> {
  numbered(count, i => amount(100 * (1000 + scattered(i, spread)), rule(i - 1))) + [amount(1)]
}

fn in_pairs(at: Int) -> Rule { :one_of("{at / 2}") }

// Values follow weights so closely that a search runs out of work before it runs out of memory.
fn many_things(noise: Int, heaviest: Int = 1 << 39) -> List<Thing> {
  var rng = random.new(1)
  List.filled_by(10_000, _ => {
    weight = rng.between(1, heaviest)
    Thing { weight, value: weight + rng.between(0, noise), rule: :up_to(1) }
  })
}

fn unmet_payment() -> Problem {
  Problem { things: hundreds(200, 100_000, _ => :up_to(1)), capacity: 500_000_050 }
}

fn many_items() -> Problem { Problem { things: many_things(1 << 20), capacity: 1 << 48 } }

fn problem_for(case: Case) -> Problem {
  match case {
    :close_payment => Problem {
      things: numbered(200, i => amount(1000 + scattered(i, 1_500_000))),
      capacity: 50_000_001,
      tolerance: 0.00002,
    }

    // Here the rounded table is quicker than bit sets, but neither is needed.
    :close_billion => Problem {
      things: numbered(400, i => amount(5_000_000 + scattered(i, 1_500_000))),
      capacity: 1_000_000_000,
      tolerance: 0.00005,
    }
    :unmet_payment => unmet_payment()
    :grouped_billion => Problem { things: hundreds(100, 500_009, in_pairs), capacity: 999_999_950 }
    :full_bit_sets => Problem {
      things: hundreds(400, 50_021, in_pairs),
      capacity: 100_000_050,
      max_memory: 50_000_032,
    }
    :huge_amounts => Problem {
      things: numbered(60, i => {
        var power = 1
        for _ in 0..40 + i { power = 3 * power % quadrillion }
        amount(quadrillion + power)
      }),
      capacity: 45 * quadrillion,
      max_memory: 1_000_000,
    }
    :many_amounts => Problem { things: many_things(0), capacity: 1 << 48 }
    :many_huge_amounts => Problem { things: many_things(0, 1 << 50), capacity: 1 << 58 }
    :many_items => many_items()
    :many_items_rounded => Problem { ..many_items(), tolerance: 0.000000001 }
    :required_payment => unmet_payment().requiring_one_of_each()
    :many_required => many_items().requiring_one_of_each()
  }
}

fn main() -> u8 {
  args = Env.args()
  case = Case.all.first_where(case => args is [name] and name == case.name) else {
    Log.line("usage: no_table CASE")
    return 2
  }

  problem = problem_for(case)
  (before, start) = (peak_bytes(), Clock.monotonic())
  outcome = {
    chosen = problem.solve()
    "{chosen.value} of at most {chosen.upper_bound}"
  } catch :too_much_memory(_) {
    Text("too much memory")
  }

  taken = peak_bytes() - before
  Log.line("{case}: {(Clock.monotonic() - start).ms()} ms, {taken} bytes")
  Console.print(outcome)

  // The system's count is only good to about a megabyte.
  if taken <= problem.allowed_bytes() + 1_000_000 { 0 } else { 1 }
}
