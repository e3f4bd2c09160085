// What the programs that time or measure one call have in common.
import knapsack { Selection, Tolerance }
import unix { Process }
import ../support/things { Thing, choose, numbered, scattered, single }

// The lists of the items are on top of `max_memory`.
const bytes_per_item = 512

pub data Problem {
  things: List<Thing>,
  capacity: Int,
  tolerance: Tolerance = 0,
  max_memory: Size = knapsack.default_max_memory,
  current_plan: List<Int> = [],
}

pub fn Problem.solve(self) -> Selection {
  choose(@things, @capacity, @tolerance, @max_memory, @current_plan)
}

pub fn Problem.allowed_bytes(self) -> Int { @max_memory + bytes_per_item * @things.size }

pub fn peak_bytes() -> Int {
  :ok(_, _, peak) = Process.resource_usage() else panic("a process can read its own usage")
  peak
}

// Requires every group, and one more copy of each light item. The old capacity is the spare room.
pub fn Problem.requiring_one_of_each(take self) -> Problem {
  for edit thing in @things {
    thing.rule = match thing.rule {
      :one_of(name) => :exactly_one_of(name)
      :up_to(limit) if thing.weight < @capacity / 2 => :between(1, limit + 1)
      :unlimited => :at_least(1)
      else => continue
    }
  }

  _ = Problem { ..self, capacity: 0 }.solve() catch :cannot_fit(some(least)) {
    return Problem { ..self, capacity: @capacity + least }
  }

  panic("something that has a weight is required")
}

pub type Order = as_listed | lightest_first | heaviest_first

pub fn in_order(take problem: Problem, order: Order) -> Problem {
  match order {
    :as_listed => {}
    :lightest_first => problem.things.sort_by(thing => thing.weight)
    :heaviest_first => problem.things.sort_by(thing => -thing.weight)
  }

  problem
}

// The search gives up on this, and then the best selection is in the table's last cell but one.
pub fn full_table(capacity: Int) -> Problem {
  things = numbered(100, i => {
    weight = 2 * (15_000 + scattered(i, 40_000))
    single(weight, weight + 13_500)
  })

  Problem { things, capacity: capacity + 1 }
}
