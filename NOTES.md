# Notes

## Open questions about the spec
None.

## Rules that must always hold
1. What I'm told to take never weighs more than my capacity.
2. I'm never told to take more of an item than its limit, or two items from one group.
3. In exact mode, no other allowed selection is worth more, however little memory I allowed.
4. In approximate mode, I never lose more than the fraction that I chose.
5. The weight and value that I'm told are the real totals of what was chosen.
6. A problem that would overflow, or that isn't solved within `max_memory`, is refused with a reason. It never gets a wrong answer or a crash. It's up to me not to allow more memory than the machine has.
7. A call stays within the `max_memory` that I gave, as the system counts it, whether it answers or refuses. Its lists of the items and the one fixed margin in README.md are on top of that.
8. An answer meets every minimum, and takes one item from every exactly-one group, at any tolerance. Rules 3 and 4 compare it with the selections that do too.
9. With faultless input, I'm told that the requirements can't fit when, and only when, no selection meets them within my capacity. The capacity that I'm then told is the least that holds them.
10. If I pass my current plan, the answer is either that plan, unchanged, or just what I'd have got without one, and a refusal is the same. The rules above hold either way.
11. If I pass an answer's counts back as my plan, with all else the same, I get that answer again.
12. However I order my items, an exact answer has the same value and weight, and prefers the earlier of identical items.
13. Where the exact answer comes at once, a tolerance costs me a few seconds at most: under five, if it takes under one.

## Other rules
- Without a rule, at most one of an item is taken.
- An item has a range of quantities or a group, and not both, so a group never gives two of the same item.
- The tolerance is the share of the best value that may be lost, counting what's required: 0.01 asks for at least 99%.
- A worst case of n² / tolerance is acceptable, so long as README.md gives it.
- If a problem has several faults, a negative capacity is reported first, and then the first faulty item. An item is checked even if it's too heavy to take, or worth nothing. If nothing is required, an item whose copies overflow by themselves counts as faulty.
- Something is required if any item, even a faulty one, has a minimum above 0 or is in an exactly-one group. Every fault of an item then comes ahead of overflow.
- Of one item's faults, a negative weight is reported first, then a negative value, and then what's wrong with its rule.
- An answer that's found without the memory for a table keeps every promise that others do.
- A long list that's easy in one order should take seconds at most, and not be refused, whether it's sorted either way or not at all. README.md has to say where order can still matter.
- Identical items or groups that are listed one by one should take seconds at most, if they'd be quick as one item with a limit.
- A few items with huge numbers may be refused for memory.
- Approximate mode promises nothing about ties.
- A plan that doesn't fit, or breaks a rule, is ignored whatever it's worth.
- A plan may add more time than reading the items, so long as it grows only in step with them.
- A plan with a negative count, or with totals that don't fit in an Int, is ignored like any other that isn't allowed. A plan never causes a refusal.
