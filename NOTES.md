# Notes

## Open questions about the spec
- The spec doesn't say how many may be taken of an item that has no quantity limit. Here that's one, as in the usual knapsack problem, and a caller who wants any number says `:unlimited`.
- "A quantity limit or belong to a group" is read as one or the other, so a group never gives two of the same item.
- "Within a chosen fraction of the best" is read as the share that may be lost: 0.01 asks for at least 99% of the best value.
- Should a problem be refused for a table that it may not need? Here it is, so that a refusal comes at once and says how much is enough. So by default most subset sums to over 44.7 million are refused, though their bit sets would fit. The alternative is to try first, and refuse only if that fails.
- Is n² / tolerance an acceptable worst case for approximate mode? 10,000 small items beside two huge ones take 20 s within 1%, and twice as many take four times as long. The alternative is to keep small items out of the table and add them greedily, which needs a new proof of the bound.

## Rules that must always hold
1. What I'm told to take never weighs more than my capacity.
2. I'm never told to take more of an item than its limit, or two items from one group.
3. In exact mode, no other allowed selection is worth more.
4. In approximate mode, I never lose more than the fraction that I chose.
5. The weight and value that I'm told are the real totals of what was chosen.
6. A problem that would overflow or need more than `max_memory` is refused with a reason. It never gets a wrong answer or a crash. It's up to me not to allow more memory than the machine has.

## Other rules
- If a problem has several faults, a negative capacity is reported first, and then the first faulty item. An item is checked even if it's too heavy to take, and one whose copies overflow by themselves counts as faulty.
- Exact mode may refuse even a few items for memory, if their weights and values are both huge. It never falls back on an approximate answer.
- Approximate mode promises nothing about ties.
