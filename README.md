# knapsack

A Stet package that chooses the most valuable items that fit a capacity, with minimum and maximum quantities and pick-one groups, either exactly or within a fraction of the best value.

Add it with `stet add PATH_TO_THIS_FOLDER local/knapsack`, and then:

```stet
import local/knapsack

data Cargo { name: Text, kilograms: Int, profit: Int, in_stock: Int }

fn main() {
  cargo = [
    Cargo { name: "generator", kilograms: 1900, profit: 1150, in_stock: 2 },
    Cargo { name: "pallet of tiles", kilograms: 1100, profit: 640, in_stock: 6 },
  ]

  load = knapsack.choose(
    cargo,
    capacity: 7500,
    weight: item => item.kilograms,
    value: item => item.profit,
    rule: item => :up_to(item.in_stock),
  )

  // This prints "1 x generator" and "5 x pallet of tiles".
  for at, item in cargo { Console.print("{load.counts[at]} x {item.name}") }

  // This prints [0, 1, 1].
  Console.print("{knapsack.subset_sum([60, 50, 45], 100, n => n).counts}")
}
```

demo/main.stet also gives every video stream an encoding within a bandwidth, with groups and a tolerance.

## The calls
`choose(items, capacity, weight, value)` takes items of any type, and functions that give each one's weight and value as whole numbers from 0. `subset_sum(items, target, weight)` is the same with each item worth its weight. Both have these options:

| Option | Default | Meaning |
|-|-|-|
| `rule` | one of each | A function that gives an item's one rule, from the next table. |
| `tolerance` | 0, which is exact | The share of the best value that may be given up, as a decimal from 0 to 1 with up to nine places. 0.01 keeps at least 99%. Above 0, an exact subset sum may be missed. |
| `max_memory` | 1 GiB | The most bytes that a call may take, whether it answers or refuses. Its lists of the items and a margin of 16 MB are on top of that, as Memory explains below. If it's more than the machine has, a call may run out of memory instead of being refused. |
| `current_plan` | none | How many of each item you're taking now, like an answer's `counts`. It's the answer if it's still good enough, as the next section explains. |

| Rule | How many are taken |
|-|-|
| `:up_to(n)` | From 0 to n. |
| `:unlimited` | Any number. |
| `:at_least(n)` | n or more. |
| `:between(least, most)` | From `least` to `most`, including both. Equal ends fix the quantity. |
| `:one_of("name")` | At most one of the items with that name, once. The group may get nothing. |
| `:exactly_one_of("name")` | Exactly one of the items with that name, once. |

Rules can be mixed freely, and a group's items may be anywhere in the list. A minimum above 0 and an exactly-one group are *requirements*. Only a selection that meets them all is allowed, at any tolerance, so the best value is the best of those. The *spare room* is the capacity less the lightest way to meet them.

The `Selection` has `counts`, which says how many to take of each item, their total `weight` and `value`, and an `upper_bound` that no allowed selection is worth more than. All of these include what was required.

**Ties.** Exact mode returns a lightest of the most valuable selections, and prefers the earlier of identical items. An item that's worth nothing is only taken as far as a rule requires: its minimum, or as its group's one item. A current plan that's kept comes ahead of all this. The same input always gets the same answer. With the items in another order or another `max_memory`, an exact answer has the same value and weight, but may be another such selection.

**Memory.** As the system counts it, a call grows your process by no more than `max_memory`, plus its lists of the items, plus a fixed margin of 16 MB, however large the call is. Allow 512 bytes an item for the lists. There has to be a margin because a table may take the whole of `max_memory`, and the system also counts the code that runs, whole pages, and what the allocator keeps after it's freed. The most that's been measured is 0.4 MB.

**Refusals.** A call fails with a `Refusal` before it builds any table. `at` is the item's position.

| Case | When |
|-|-|
| `:negative_capacity`, `:negative_weight(at)`, `:negative_value(at)`, `:negative_limit(at)` | That number is below 0. A limit is a minimum or a maximum. |
| `:empty_range(at)` | A minimum is above its maximum. |
| `:unbounded(at)` | An unlimited or at-least item has a value and no weight. |
| `:mixed_group(at)` | An earlier item uses this one's name for the other kind of group. |
| `:cannot_fit(least)` | No item is at fault, but the requirements are too heavy. `least` is the least capacity that would hold them, or none if that's above the largest Int. This comes ahead of the next two. |
| `:overflow` | The best value, with what's required, might not fit in an Int. That never happens while it's under 2^62, or in a subset sum. |
| `:too_much_memory(shortage)` | The table doesn't fit, and trying without it ran out of memory or work. The table takes `shortage.needed` bytes, so that's enough, though less may do. Raise `max_memory` or the tolerance, or use coarser units. |

No problem is refused for memory if it's allowed 24 bytes for each unit of spare room from 0 up. Nor are these, with the default `max_memory` and any tolerance:
- Up to 20 items, of which one each may be taken or has to be, with weights and values up to 10^15.
- A subset sum with a target up to 1,000,000,000, under any rules.

A refusal comes within about ten seconds, for up to 10,000 items and the default `max_memory`. Work is counted and not timed, so every machine refuses the same problems. Exact mode never falls back on an approximate answer.

## Keeping your current plan
If you plan again and again, pass what you're taking now, so that you aren't told to change it for a tiny gain:

```stet
next = knapsack.choose(
  cargo,
  capacity: 7600,
  weight: item => item.kilograms,
  value: item => item.profit,
  rule: item => :up_to(item.in_stock),
  tolerance: 0.05,
  current_plan: load.counts,
)

if next.counts != load.counts { Console.print("Restack the truck.") }
```

The plan is kept if both of these hold, going by the weights, values and rules in this call:
- **It's still allowed.** It has one count for each item, fits the capacity, and keeps every item's rule.
- **It's good enough.** It's worth at least 1 − `tolerance` times the `upper_bound` that you'd be told without it. In exact mode, that's as much as the best.

The answer then has the plan's counts, its own weight and value, and that same `upper_bound`, even if another selection is lighter or the plan holds a worthless item. Any other plan is ignored, and you get just the answer that you'd get without one. So if you pass an answer's counts back with all else the same, you get that answer again.

A plan saves no work, since the problem is still solved to find the bound, and it never causes or prevents a refusal.

## What it costs
What's required is set aside first, in a time that doesn't depend on how large the minimums are. The rest of the work is to fill the spare room, so below, that's the capacity that counts.

A greedy selection is tried first, and returned if a bound shows that it's good enough. Otherwise the solver searches among the few choices that the bound can't rule out, or for a subset sum, among the sums that can be made. Usually that takes about as long as reading the items. These everyday jobs are from bench/mix.stet, on one core, and 5,000 of each peak at 4.4 MB for the whole program:

| Job | Mean time |
|-|-|
| 2,000 kinds of cargo with up to 40 of each, exact | 35 µs for 24,000 kg, or 60 µs for 1,000,000 kg |
| The same with about 50 kinds promised | 90 µs for 70,000 kg, or 120 µs for 1,000,000 kg |
| 500 video streams with six encodings each | 120 µs exactly or within 0.001%, or 95 µs within 0.1% |
| The same where every stream has to get one | 290 µs exactly, or 270 µs within 0.1% |
| A subset sum of 200 invoices, to about 17,000,000 | 40 µs, or 30 µs if they're even and the payment is odd |
| 100 to 300 projects that cost up to 100,000,000, within 0.01% | 22 µs |

A current plan is checked as the items are read, and on these jobs adds less than the reading takes: about 5 µs for the freight, and 20 to 35 µs for the video (bench/current_plan.stet). Most of that is one hash lookup for each group, so with groups of only one or two items it can take a few times as long as the reading.

If that takes more than a few milliseconds, identical items and identical groups are merged. Then the items that are just as dense as the last that fits are sorted and shuffled, to see if some of them fill the capacity. These long lists are from bench/quick_known_answers.stet, and take about as long sorted either way or not at all:

| List | Time |
|-|-|
| 20,000 parcels at three rates, or a subset sum of 30,000 sales or 10,000 files | 20 ms at most |
| 100,000 boxes of two kinds, with a line for each | 50 ms |
| 100,000 identical streams of six encodings | 0.3 s |

Otherwise the search goes on. If it takes too long, it gives up, having added about a tenth to the time. The solver then fills a table, which takes 24 bytes a cell however many items there are. So the table sets the worst case:
- **Exact mode** has a cell for each unit of capacity, so its time grows with the items times the capacity, however high their limits are. It uses a cell for each unit of value instead if that's quicker, or if only that fits.
- **Approximate mode** rounds values down, and has at most 2n / tolerance cells, so its time grows with n² / tolerance. Here a group counts as one item for the cells, and an item with k copies as about log₂ k. If an exact table is quicker and fits in `max_memory`, it uses that. Before a long search or a slow table, it takes exact mode's own steps, for a few seconds at most. So where the exact answer takes under a second, any tolerance takes under five.
- **A subset sum** has bit sets in place of an exact table. They're about 64 times as quick, and need half a byte for each unit of the target.

If none of those fits, the search gets a fixed amount of work, and the problem is refused if it gives up. The search rules out less as the capacity or the best value nears 2^59, and from there up it can't be used.

**Where order can still matter.** The items are also tried in the order that you gave, and a lucky order can still decide the time, or a refusal:
- A subset sum that only a few selections meet, or a load like it, is quick if one of those is nearly a run from the start of your list. That can happen with weights above about 10^11, or if many copies are needed of the one amount that isn't round. Put what you expect to be taken first, and that amount at the very start.
- A search that only just finishes within its work or memory may give up in another order. Try shuffling the items.

A tolerance or coarser units help with both. If no table fits, merged items get a quarter of the usual work, so merging them yourself may avoid a refusal.

There's no limit on an answer's time. These hard cases are from bench/main.stet and bench/no_table.stet, on one core:

| Problem | Time |
|-|-|
| 1,000 items whose values follow their weights, capacity 1,000,000, exact | 0.1 s, or a few milliseconds with high limits or in groups |
| 100 items, capacity 44,000,000, exact, which is at the default memory limit | 0.02 s |
| 200 items whose values follow their weights, capacity 17,000,000, exact, which needs the table | 11 s |
| 1,000 items with weights up to 10^12, within 0.1% | 2 ms |
| 10,000 small items and two huge ones that defeat the greedy selection, within 1%, which needs the table | 25 s |
| 1,000,000 items within 0.1%, where the greedy selection is enough | 0.03 s |
| A subset sum of 201 amounts with no common factor, to 16,000,050, which can't be met | 0.06 s |
| The same with larger amounts, to 500,000,050 | 2 s, or a minute for 1,001 amounts to 999,999,950 |
| A subset sum of 200 invoices to 50,000,001, within 0.002% | 5 ms |
| Refusing 10,000 items whose values follow their weights, which are up to 2^39 | 2 s, or 6 s with a tolerance |
| Three items, or eight | 0.6 µs, or 3 to 4 µs |

## What's proved
proved.stet states these of `choose` and `subset_sum` themselves, whichever way a problem is solved, and with any current plan or none. They hold of every call that ends without a panic. The claims use one type of item, whose weight, value and rule are its fields, and your own type goes through the same code.
- **The bound.** No allowed combination is worth more than `upper_bound`. This is proved of the algorithms themselves: the greedy bound, the search, the subset sum, the table, and merging identical items and groups.
- **The selection** keeps to the capacity, the limits and the groups, meets every minimum, and takes one item from every exactly-one group. Its weight and value are its real totals. What fills the spare room is checked on every call, by a proved check. Setting aside what's required, and adding it back, are proved against the caller's own items.
- **The value** is within the tolerance of `upper_bound`, and so in exact mode it's the best. This too is checked on every call, by a proved check.
- **A current plan** is kept when, and only when, it's allowed and within the tolerance of the answer's `upper_bound`. That this is the bound you'd be told without a plan is only tested.
- **Faulty input** is never answered. A refusal for a negative number, an empty range, an unbounded item or a mixed group is true, and names the first faulty item.
- **`:cannot_fit`** happens to faultless input when, and only when, no selection meets the requirements within the capacity. The capacity that it gives is the least that holds them, and it gives none only if no Int does.
- **`:too_much_memory`** only happens if `max_memory` is under 24 bytes for each unit of spare room from 0 up. Its `needed` is never more than that, and is always more than `max_memory`.
- **A subset sum** is never refused for memory if `max_memory` has 32 bytes for each 64 sums from 0 to the target, and the target times the number of items fits in an Int. By default, that covers any target up to 1,000,000,000, with up to nine billion items.
- **`:overflow`** only happens if some allowed selection is worth 2^62 or more. Where it takes more than one item to overflow, this is checked on every refusal, by a proved check. If nothing is required, the items before a faulty one may be refused for overflow before its fault is reported.

The proofs stop at finding a selection. One that failed a check would be a bug, and the call would panic. So would the table or the bit sets, if they refused a problem that they were expected to solve.

These are only tested:
- That every call ends and none panics. The tests compare with trying every combination, and use numbers of every size.
- Ties, unless a plan is kept: that exact mode returns a lightest selection and prefers the earlier of identical items, and that a worthless item is only taken as far as it's required.
- That a plan changes nothing else. You get the same bound or refusal as without it, and the same answer if it isn't kept.
- That passing an answer's counts back as your plan gets that answer again.
- Which fault is reported if one item has several, and the words of a refusal.
- That the counts, bound and refusals are the very ones of the plain solver in core/, without a plan, on the benchmark's jobs and on generated problems of many shapes whose table is quick. With a tolerance, equally dense items may get their exact answer instead. Where the table is slow or doesn't fit, an exact answer only has to have the plain solver's weight and value and keep the rules for ties, and huge problems are compared with trying every combination.
- That an exact answer has the same weight in every order, and that long lists are answered in seconds, sorted either way or not at all. test/quick_known_answers.sh and test/quick_in_any_form.sh try lists with repeats, with a few rates and with fees, and subset sums.
- That 20 items with numbers up to 10^15 are never refused.
- That a subset sum never overflows, that the memory a refusal asks for is enough, and that a tolerance needs no more cells than is said above.
- That a call stays within `max_memory`. test/memory.sh measures each kind of table, a search, a search that gives up, subset sums, and drawn problems under each kind of rule, with or without requirements or a plan, with the table's memory and with less. test/no_table.sh measures large answers and refusals, and test/resident.sh asks the system about tables and bit sets that only just fit. They allow 512 bytes an item for the lists, and only 1 MB of the margin.
- That a tolerance takes seconds at most where the exact answer is quick, on the problems in test/quick_known_answers.sh, test/quick_in_any_form.sh, test/work.sh and test/no_table.sh.
- That a refusal comes soon. test/no_table.sh allows 30 s, in case the machine is slow.
- That each function is called once for each item, and that the default rule is one of each.

Times were measured by hand.
