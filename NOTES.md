# Notes

## Open questions about the spec
None.

## Rules that must always hold
These hold however little memory I allowed, and whether or not I passed a plan.

1. What I'm told to take never weighs more than my capacity.
2. At any tolerance, I'm told to take no more of an item than its limit and no fewer than its minimum. I'm never told to take two items from one group, and always one from an exactly-one group.
3. In exact mode, no other selection that keeps rules 1 and 2 is worth more. In approximate mode, I never lose more than the fraction that I chose.
4. The weight and value that I'm told are the real totals of what was chosen.
5. A problem that would overflow, or that isn't solved within `max_memory`, is refused with a reason. It never gets a wrong answer or a crash. It's up to me not to allow more memory than the machine has.
6. A call stays within the `max_memory` that I gave, as the system counts it, whether it answers or refuses. Its lists of the items and the one fixed margin in README.md are on top of that.
7. With faultless input, I'm told that the requirements can't fit when, and only when, no selection meets them within my capacity. The capacity that I'm then told is the least that holds them.
8. If I pass my current plan, the answer is either that plan, unchanged, or just what I'd have got without one, and a refusal is the same. If the plan is an answer's counts, and all else is the same, I get that answer again.
9. However I order my items, an exact answer has the same value and weight, and prefers the earlier of identical items.
10. Where the exact answer comes at once, a tolerance costs me a few seconds at most: under five, if it takes under one.

## Other rules
- If a problem has several faults, a negative capacity is reported first, and then the first faulty item, even if that's too heavy to take or worth nothing. Of one item's faults, a negative weight is reported first, then a negative value, and then what's wrong with its rule.
- If nothing is required, an item whose copies overflow by themselves counts as faulty. But if any item, even a faulty one, has a minimum above 0 or is in an exactly-one group, every fault of an item comes ahead of overflow.
- A plan that isn't allowed is ignored whatever it's worth. That includes one with a negative count, or with totals that don't fit in an Int.
- The time that a plan adds grows only in step with the number of items.
- A long list should take seconds at most, and not be refused, if it's easy in another order. It should also take seconds at most if it would be quick with its identical items or groups as one item with a limit. README.md has to say where order can still matter.
