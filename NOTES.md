# Notes

## Open questions about the spec
None.

## Rules that must always hold
1. What I'm told to take never weighs more than my capacity.
2. I'm never told to take more of an item than its limit, or two items from one group.
3. In exact mode, no other allowed selection is worth more, however little memory I allowed.
4. In approximate mode, I never lose more than the fraction that I chose.
5. The weight and value that I'm told are the real totals of what was chosen.
6. A problem that would overflow, or that isn't solved within `max_memory`, is refused with a reason. It never gets a wrong answer or a crash. It's up to me not to allow more memory than the machine has.
7. A call stays within the `max_memory` that I gave, apart from its lists of the items, whether it answers or refuses.

## Other rules
- Without a rule, at most one of an item is taken.
- An item has a limit or a group, and not both, so a group never gives two of the same item.
- The tolerance is the share of the best value that may be lost: 0.01 asks for at least 99%.
- A worst case of n² / tolerance is acceptable, so long as README.md gives it.
- If a problem has several faults, a negative capacity is reported first, and then the first faulty item. An item is checked even if it's too heavy to take, and one whose copies overflow by themselves counts as faulty.
- A problem whose table doesn't fit is tried without one, and is only refused if that fails. Such an answer keeps every promise that others do. Exact mode never falls back on an approximate answer.
- With the default `max_memory`, these are never refused for memory: up to 20 items, one of each, with weights and values up to 10^15, and a subset sum with a target up to 1,000,000,000.
- A refusal comes within about ten seconds, for up to 10,000 items and the default `max_memory`. The same input gets the same answer or refusal on any machine.
- A refusal's `needed` is the size of the smaller table. It's above `max_memory` and is enough, though less may do.
- A tolerance shouldn't cost seconds where the exact answer comes at once.
- Approximate mode promises nothing about ties.
