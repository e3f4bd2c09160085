// The solver panics if its own checks fail, so these look for any input that isn't either answered
// or refused for a true reason.
import knapsack { Rule, Tolerance }
import random
import ./model { Thing }
import ./problems { expect_as_plain }

fn choose_in_little_memory(
  things: [Thing],
  capacity: Int,
  tolerance: Tolerance,
) -> knapsack.Selection {
  knapsack.choose(
    things,
    capacity,
    thing => thing.weight,
    thing => thing.value,
    thing => thing.rule,
    tolerance,
    max_memory: 20_000,
  )
}

fn expect_answer_or_reason(things: [Thing], capacity: Int, tolerance: Tolerance) {
  expect_as_plain(things, capacity, tolerance, max_memory: 20_000)
  chosen = choose_in_little_memory(things, capacity, tolerance) catch refusal {
    expect match refusal {
      :negative_capacity => capacity < 0
      :negative_weight(at) => things[at].weight < 0
      :negative_value(at) => things[at].value < 0
      :negative_limit(at) => things[at].rule is :up_to(limit) and limit < 0
      :unbounded(at) => things[at].weight == 0 and things[at].rule is :unlimited
      :overflow => overflows_apart(things, capacity)
      :too_much_memory(shortage) => shortage.needed > 20_000 and capacity > 800
    }

    return
  }

  expect model.is_sound(things, capacity, chosen)
}

// Whether the value overflows if each item has the whole capacity to itself.
fn overflows_apart(things: [Thing], capacity: Int) -> Bool {
  var total = i128(0)
  for thing in things {
    if thing.weight < 0 or thing.value < 0 { continue }
    allowed = match thing.rule {
      :up_to(limit) => max(limit, 0)
      :unlimited => Int.max_value()
      :one_of(_) => 1
    }

    copies = if thing.weight == 0 { allowed } else { min(allowed, capacity / thing.weight) }
    total += i128(copies) * thing.value
    if total > Int.max_value() { return true }
  }

  false
}

test "any input is answered or refused" (things: List<Thing>, capacity: Int, tolerance: Tolerance) {
  expect_answer_or_reason(things, capacity, tolerance)
}

// Returns a number of any length in bits, and often one of the largest of its length.
fn any_size(edit rng: random.Rng) -> Int {
  top = Int.max_value() >> if rng.below(3) == 0 { rng.below(3) } else { rng.below(64) }
  if top == 0 or rng.below(3) == 0 { top } else { top - rng.below(top) }
}

test "numbers of every size are answered or refused" (seed: u32) {
  var rng = random.new(seed)
  tolerances: List<Tolerance> = [0, 0.000000001, 0.02, 0.1, 0.3]
  for round in 0..100 {
    things = List.filled_by(rng.below(6), _ => {
      rule: Rule = match rng.below(5) {
        0 => :unlimited
        1 => :up_to(any_size(edit rng))
        2 => :up_to(1)
        else => :one_of("{rng.below(2)}")
      }

      Thing { weight: any_size(edit rng), value: any_size(edit rng), rule }
    })

    expect_answer_or_reason(things, any_size(edit rng), tolerances[round % tolerances.size])
  }
}
