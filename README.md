# knapsack

This Stet package chooses the most valuable items that fit a capacity, such as the cargo for a truck or the video encodings for a bandwidth. Items can have minimum and maximum quantities, or belong to groups from which just one is taken. You can ask for the very best selection, or save time by accepting one within a fraction of the best value.

## Loading a truck
Add the package to your project with `stet add PATH_TO_THIS_FOLDER local/knapsack`. Then put this in src/main.stet, and run it with `stet run src/main.stet`:

```stet
import local/knapsack

data Cargo { name: Text, kilograms: Int, profit: Int, in_stock: Int }

fn main() {
  cargo = [
    Cargo { name: "generator", kilograms: 1900, profit: 1150, in_stock: 2 },
    Cargo { name: "pallet of tiles", kilograms: 1100, profit: 640, in_stock: 6 },
  ]

  load = knapsack.choose(
    cargo,
    capacity: 7500,
    weight: item => item.kilograms,
    value: item => item.profit,
    rule: item => :up_to(item.in_stock),
  )

  for at, item in cargo { Console.print("{load.counts[at]} x {item.name}") }
}
```

It prints:

```
1 x generator
5 x pallet of tiles
```

demo/main.stet also shares out a bandwidth, and matches a payment to invoices.

## The calls
`choose(items, capacity, weight, value)` takes items of any type, and functions that give each one's weight and value as whole numbers from 0. `subset_sum(items, target, weight)` is the same with each item worth its weight, so `subset_sum([60, 50, 45], 100, n => n)` takes the 50 and the 45.

Both return a `Selection`. Its `counts` say how many to take of each item, and it has their total `weight` and `value`, and an `upper_bound` that no allowed selection is worth more than. Both calls have these options:

| Option | Default | Meaning |
|-|-|-|
| `rule` | At most one of each | This function gives an item's one rule, from the next table. |
| `tolerance` | 0, which is *exact mode* | This share of the best value may be given up, so 0.01 keeps at least 99%. It's a decimal from 0 to 1 with up to nine places. Above 0, an exact subset sum may be missed. |
| `max_memory` | 1 GiB | A call may take this many bytes, as "Memory and refusals" explains. |
| `current_plan` | None | These are the counts that you're taking now, which are kept if they're still good enough. |

| Rule | How many are taken |
|-|-|
| `:up_to(n)` | From 0 to n are taken. |
| `:unlimited` | Any number are taken. |
| `:at_least(n)` | At least n are taken. |
| `:between(least, most)` | From `least` to `most` are taken, including both. |
| `:one_of("name")` | At most one of the items with that name is taken, once. |
| `:exactly_one_of("name")` | Exactly one of the items with that name is taken, once. |

Rules can be mixed freely, and a group's items may be anywhere in the list. A minimum above 0 and an exactly-one group are *requirements*, and every answer meets them, at any tolerance. What's required counts toward the answer, and toward the best value that the tolerance is a share of. The *spare room* is the capacity less the lightest way to meet the requirements.

**Ties.** Exact mode returns a lightest of the most valuable selections, and prefers the earlier of identical items. With a tolerance, neither is promised. A worthless item is only taken as far as a rule requires. The same input always gets the same answer. With the items in another order or another `max_memory`, an exact answer has the same value and weight, but its counts may differ.

**Keeping your plan.** If you plan again and again, pass your last counts as `current_plan`, so that you aren't told to change them for a tiny gain. With `tolerance: 0.05, current_plan: [1, 5]`, the truck above keeps its load at a capacity of 7,600, and changes it at 8,200. A plan is kept if both of these hold in the new call:
- It has one count for each item, fits the capacity, and keeps every rule.
- It's worth at least 1 − `tolerance` times the `upper_bound` that you'd be told without it.

The answer then has the plan's counts, weight and value, and that same bound, whatever the rules for ties would prefer. Any other plan is ignored, and you get just the answer that you'd get without one. So passing an answer's counts back, with all else the same, gets that answer again. A plan saves no work, and never causes or prevents a refusal.

## How it works, and how long it takes
What's required is set aside first, in a time that doesn't depend on how large the minimums are, so the capacity in this section is the spare room. The solver then tries these in turn:

1. It takes the items with the most value for their weight. This *greedy selection* is the answer if a bound shows that it's good enough.
2. It *searches* among the few choices that the bound can't rule out, or for a subset sum, among the sums that can be made. That usually takes about as long as reading the items, such as 35 µs for 2,000 kinds of cargo.
3. If the search takes more than a few milliseconds, it *merges* identical items and identical groups. It also sorts and shuffles the items that are just as dense as the last that fits, to see if some of them fill the capacity.
4. It goes on searching, and gives up once that has added about a tenth to the time of the next step.
5. It fills a *table* of the best value for each weight, which takes 24 bytes a cell however many items there are. A subset sum only needs a bit for each sum, so it uses *bit sets* in place of an exact table. Those are about 64 times as quick, and need half a byte for each unit of the target.

There's no limit on an answer's time, and the table sets the worst case:
- In exact mode, its time grows with the items times the capacity, however high their limits are. It has a cell for each unit of value instead if that's quicker, or if only that fits. Exact mode never falls back on an approximate answer.
- With a tolerance, values are rounded down, so it has at most 2n / tolerance cells, and its time grows with n² / tolerance. For the cells, a group counts as one item, and an item with k copies as about log₂ k. An exact table is used if it's quicker and fits. Exact mode's own steps come before anything slow, so where the exact answer takes under a second, any tolerance takes under five.

If neither a table nor bit sets fit in `max_memory`, the search gets a fixed amount of work, and the problem is refused if it gives up. The search rules out less as the capacity or the best value nears 2^59, and from there up it can't be used.

Some problems are slower than you might expect:
- **Order can still decide the time, or a refusal.** A subset sum that only a few selections meet, or a load like it, is quick if one of those is nearly a run from the start of your list. That can matter with weights above about 10^11, or if many copies are needed of the one amount that isn't round. Put that amount first, and then what you expect to be taken. A search that only just finishes may also give up in another order, so try shuffling. A tolerance or coarser units help with both.
- **Merging can slow a subset sum of many identical groups.** One of 5,000 groups of two kinds went from 13 ms to 6 s.
- **If no table fits, merged items get a quarter of the usual work,** so merging them yourself may avoid a refusal.
- **A plan costs a hash lookup for each group.** It usually adds less time than reading the items, but with groups of only one or two it can add a few times as much.

bench/README.md has measured times.

## Memory and refusals
As the system counts it, a call grows your process by no more than `max_memory`, plus 512 bytes an item for its lists, plus a fixed margin of 16 MB, whether it answers or refuses. The margin is for code, whole pages and what the allocator keeps, and the most of it that's been measured is 0.4 MB. If `max_memory` is more than the machine has, a call may run out of memory instead of being refused.

A call that can't be answered fails with a `Refusal` before it builds any table. `at` is an item's position.

| Case | When |
|-|-|
| `:negative_capacity`, `:negative_weight(at)`, `:negative_value(at)`, `:negative_limit(at)` | That number is below 0. A limit is a minimum or a maximum. |
| `:empty_range(at)` | A minimum is above its maximum. |
| `:unbounded(at)` | An unlimited or at-least item has a value and no weight. |
| `:mixed_group(at)` | An earlier item uses this one's name for the other kind of group. |
| `:cannot_fit(least)` | No item is at fault, but the requirements are too heavy. `least` is the least capacity that would hold them, or none if that's above the largest Int. This comes ahead of the next two. |
| `:overflow` | The best value, with what's required, might not fit in an Int. That never happens while it's under 2^62, or in a subset sum. |
| `:too_much_memory(shortage)` | The table doesn't fit, and trying without it ran out of memory or work. `shortage.needed` bytes are enough, though less may do. Raise `max_memory` or the tolerance, or use coarser units. |

Even a few items may be refused for memory if their numbers are huge. But no problem is if it's allowed 24 bytes for each unit of spare room from 0 up. Nor are these, with the default `max_memory` and any tolerance:
- Up to 20 items, of which one each may be taken or has to be, with weights and values up to 10^15.
- A subset sum with a target up to 1,000,000,000, under any rules.

A refusal comes within about ten seconds, for up to 10,000 items and the default `max_memory`. Work is counted and not timed, so every machine refuses the same problems.

## What's proved
proved.stet states these of `choose` and `subset_sum`, however a problem is solved, and with any plan or none. They hold of every call that ends without a panic. The claims use one type of item, and your own goes through the same code.
- No allowed selection is worth more than `upper_bound`. This is proved of the greedy bound, the search, the subset sum, the table and merging themselves.
- The answer keeps to the capacity and every rule, and its weight and value are its real totals. Setting aside what's required, and adding it back, are proved. What fills the spare room is checked on every call, by a proved check.
- The answer's value is within the tolerance of `upper_bound`, and so in exact mode it's the best. This too is checked on every call, by a proved check.
- A plan is kept when, and only when, it's allowed and within the tolerance of the answer's `upper_bound`.
- Faulty input is never answered. A refusal for a fault is true, and names the first faulty item. If nothing is required, the items before a faulty one may be refused for overflow instead.
- Faultless input gets `:cannot_fit` when, and only when, no selection meets the requirements within the capacity, and its `least` is right.
- `:too_much_memory` only happens if `max_memory` is under 24 bytes for each unit of spare room from 0 up. Its `needed` is never more than that, and is always more than `max_memory`.
- A subset sum is never refused for memory if `max_memory` has 32 bytes for each 64 sums from 0 to the target, and the target times the number of items fits in an Int. By default, that covers any target up to 1,000,000,000, with up to nine billion items.
- `:overflow` only happens if some allowed selection is worth 2^62 or more. Where it takes more than one item to overflow, this is checked on every refusal, by a proved check.

Finding a selection isn't proved. One that failed a check would be a bug, and the call would panic. So would the table or the bit sets, if they refused a problem that they were expected to solve.

## What's only tested
- Every call ends, and none panics. The tests compare with trying every combination, and use numbers of every size.
- The rules for ties hold unless a plan is kept, and an exact answer has the same weight in every order.
- A plan never changes the bound or a refusal, and changes nothing if it isn't kept. Passing an answer back gets it again.
- Where the table is quick, the counts, bound and refusal are the very ones of a plain solver in core/, which only knows the greedy selection and the table. With a tolerance, equally dense items may get their exact answer instead. Where the table is slow, an exact answer has the plain solver's weight and value. Where it doesn't fit, the same goes if it's under 256 KiB, and huge problems are compared with trying every combination.
- Twenty items with numbers up to 10^15 are never refused, and a subset sum never overflows.
- The memory that a refusal asks for is enough, and a tolerance needs no more cells than is said above.
- A call stays within `max_memory`. The scripts in test/ measure each way of solving, and allow only 1 MB of the margin.
- On the problems in those scripts, long lists are answered in seconds whether they're sorted or not, and a tolerance takes seconds at most where the exact answer is quick. A refusal comes soon too, though they allow it 30 s in case the machine is slow.
- A refusal has the right words, and reports the right fault if one item has several.
- Each of your functions is called once for each item, and the default rule is at most one of each.
