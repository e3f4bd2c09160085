// Draws a problem that needs all of its memory, for test/resident.sh. `resident SEED` prints what
// the call may take, and then how much it raised the process's peak.
import knapsack { Rule }
import random { Rng }
import ../support/things { Thing, amount }
import ./harness { Problem, peak_bytes }

// Values follow weights, and one odd weight hides the common factor of the rest. So the search
// usually gives up, and leaves what it has freed to a table that only just fits.
fn with_table(edit rng: Rng) -> Problem {
  (capacity, kind) = (rng.between(500_000, 5_000_000), rng.below(3))
  things = List.filled_by(rng.between(80, 110), at => {
    weight = 2 * rng.between(capacity / 200, capacity / 50) + Int(at == 0)
    rules: [Rule; 3] = [:up_to(1), :up_to(5), :one_of("{at / 2}")]
    Thing { weight, value: weight + capacity / 220, rule: rules[kind] }
  })

  Problem { things, capacity, max_memory: 24 * (capacity + 1) }
}

// The target can't be met, and the bit sets only just fit.
fn with_bit_sets(edit rng: Rng) -> Problem {
  (target, group_size) = (10 * rng.between(1_000_000, 20_000_000) + 5, rng.between(1, 2))
  things = List.filled_by(60, at => {
    weight = 10 * rng.between(target / 1000, target / 100) + Int(at == 0)
    amount(weight, :one_of("{at / group_size}"))
  })

  Problem { things, capacity: target, max_memory: 32 * (target / 64 + 1) }
}

// Once a program has freed a large list, the allocator keeps more of what's freed. This one's zeros
// are never written, so it doesn't raise the peak.
fn free_a_large_list(edit rng: Rng) {
  zeros = List.filled(rng.between(1, 4_000_000), 0)
  _ = rng.below(zeros[rng.below(zeros.size)] + 2)
}

fn main() -> u8 {
  seed = Env.args().first()?.to_int() else {
    Log.line("usage: resident SEED")
    return 2
  }

  var rng = random.new(seed)
  problem = if seed % 4 == 0 { with_bit_sets(edit rng) } else { with_table(edit rng) }
  if rng.chance(0.5) { free_a_large_list(edit rng) }
  before = peak_bytes()
  _ = problem.solve()
  Console.print("{problem.allowed_bytes()} {peak_bytes() - before}")
  0
}
