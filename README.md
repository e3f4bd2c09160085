# knapsack

A Stet package that chooses the most valuable items that fit a capacity, with quantity limits and pick-one groups, either exactly or within a fraction of the best value.

Add it with `stet add PATH_TO_THIS_FOLDER local/knapsack`, and then:

```stet
import local/knapsack

data Cargo { name: Text, kilograms: Int, profit: Int, in_stock: Int }

fn main() {
  cargo = [
    Cargo { name: "generator", kilograms: 1900, profit: 1150, in_stock: 2 },
    Cargo { name: "pallet of tiles", kilograms: 1100, profit: 640, in_stock: 6 },
  ]

  load = knapsack.choose(
    cargo,
    capacity: 7500,
    weight: item => item.kilograms,
    value: item => item.profit,
    rule: item => :up_to(item.in_stock),
  )

  // This prints "1 x generator" and "5 x pallet of tiles".
  for at, item in cargo { Console.print("{load.counts[at]} x {item.name}") }

  // This prints [0, 1, 1].
  Console.print("{knapsack.subset_sum([60, 50, 45], 100, n => n).counts}")
}
```

demo/main.stet also chooses video encodings to fit a bandwidth, with groups and a tolerance.

## The calls
`choose(items, capacity, weight, value)` takes items of any type, and functions that give each one's weight and value as whole numbers from 0. `subset_sum(items, target, weight)` is the same with each item worth its weight. Both have these options:

| Option | Default | Meaning |
|-|-|-|
| `rule` | one of each | A function that gives an item's rule: `:up_to(n)`, `:unlimited`, or `:one_of("name")` for a group from which at most one item is taken. A group may get nothing. |
| `tolerance` | 0, which is exact | The share of the best value that may be given up, as a decimal from 0 to 1 with up to nine places. 0.01 keeps at least 99%. Above 0, an exact subset sum may be missed. |
| `max_memory` | 1 GiB | The most bytes that the solver's table may take. Its lists of the items are on top of that. |

The `Selection` has `counts`, which says how many to take of each item, their total `weight` and `value`, and an `upper_bound` that no allowed selection is worth more than.

**Ties.** Exact mode returns a lightest of the most valuable selections, and prefers the earlier of identical items. An item that's worth nothing is never taken. The same input always gets the same answer.

**Refusals.** A call fails with a `Refusal` before it builds any table. `at` is the item's position.

| Case | When |
|-|-|
| `:negative_capacity`, `:negative_weight(at)`, `:negative_value(at)`, `:negative_limit(at)` | That number is below 0. |
| `:unbounded(at)` | An unlimited item has a value and no weight. |
| `:overflow` | The best value might not fit in an Int. That never happens while it's under 2^62, or in a subset sum. |
| `:too_much_memory(shortage)` | The table would take `shortage.needed` bytes. Raise `max_memory` or the tolerance, or use coarser units. |

## What it costs
A greedy selection is tried first, and returned if a bound shows that it's good enough. Otherwise the solver fills a table, which takes 24 bytes a cell however many items there are.
- **Exact mode** has a cell for each unit of capacity, so its time grows with the items times the capacity, however high their limits are. It uses a cell for each unit of value instead if that's quicker, or if only that fits.
- **Approximate mode** rounds values down, and has at most 2n / tolerance cells, so its time grows with n² / tolerance. Here a group counts as one item for the cells, and an item with k copies as about log₂ k. If an exact table is quicker, it uses that.

There's no limit on time. These hard cases are from bench/main.stet, on one core:

| Problem | Time |
|-|-|
| 1,000 items, capacity 1,000,000, exact | 1.2 s, or 2.3 s in groups, or 8 s with high limits |
| 100 items, capacity 44,000,000, exact, which is at the default memory limit | 22 s |
| 1,000 items with weights up to 10^12, within 0.1% | 2 s |
| 10,000 small items and two huge ones that defeat the greedy selection, within 1% | 14 s |
| 1,000,000 items within 0.1%, where the greedy selection is enough | 0.4 s |

## What's proved
These hold of every selection that's returned. proved.stet states them, for items that hold their own weights, values and rules.
- No allowed combination is worth more than `upper_bound`. This is proved of the algorithm itself.
- The selection keeps to the capacity, the limits and the groups, and its weight and value are its real totals. This is checked on every call, and the check is proved.
- Its value is within the tolerance of `upper_bound`, and so in exact mode it's the best. This too is checked on every call, by a proved check.

A selection that failed a check would be a bug, and the call would panic. That no call panics is only tested, by comparing with trying every combination, and on numbers of every size. Tie-breaking and refusals are only tested too. Time and memory were measured by hand.
