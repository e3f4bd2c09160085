# Reviews

## 2027-01-07, of a155124
I found one bug, which is in the time taken. I saw no wrong answer and no panic.

### Bug: a tolerance can take minutes where the exact answer takes under a second
NOTES.md says "A tolerance shouldn't cost seconds where the exact answer comes at once", and README.md says that a tolerance doesn't make a hard subset sum much slower than its exact answer. So each call with a tolerance below should take about as long as the exact one. Its answer is within the tolerance, but it takes 40 to 450 times as long.

All have the default `max_memory` and no plan, and i counts from 1. The times are from `stet build`.

| Input | Exact | With a tolerance |
|-|-|-|
| `subset_sum` of 2,000 amounts, up to 40 of each, to 800,000,001. Amount i is 2,000,000 + (i³ × 7,919 mod 999,999). | Meets the target in 0.7 s. | 0.001 gives 799,999,966 after **296 s**. 0.002 was stopped after 130 s. |
| `subset_sum` of 100 amounts, up to 1,000 of each, to 300,000,001. Amount i is 500,000 + (i³ × 7,919 mod 50,000). | Meets the target in 0.1 s. | 0.0001 gives 300,000,000 after **20 s**. |
| `subset_sum` of 100 amounts, up to 40 of each, to 500,012,345. Amount i is 500,000 + (i³ × 7,919 mod 500,000). | Meets the target in 0.05 s. | 0.00005 gives 500,012,326 after **13 s**. |
| `subset_sum` of 500 unlimited amounts, to 100,000,000. Amount i is 1,000,000 + (i³ × 7,919 mod 100,000). | Meets the target in 0.1 s. | 0.001 gives 99,999,975 after **16 s**, though the tighter 0.0005 takes 0.4 s. |
| `choose` of 1,000 items, up to 5 of each, with capacity 10,012,345. Item i weighs w = 100 × (499 + (i³ × 7,919 mod 499)), and is worth w − 10,000. | Gives the value 8,992,300 in 0.45 s. | 0.001 gives the same value after **17 s**. |

Of about 13,000 drawn problems whose exact answer took under 0.4 s, 24 took over 2 s at some tolerance from 0.000001 to 0.01. Most of those had items with several copies.

### For the owner to decide
README.md allows or admits these, so I don't count them as bugs.
- **A plan can add more time than reading the items,** which its ticket rules out. The 500 streams take 22 µs to read. A plan adds 24 µs if they're listed stream by stream, and 40 µs if they're listed encoding by encoding, which README.md doesn't mention. With 3,000 groups of one, it adds 80 µs.
- **Listing identical items one by one is slow in exact mode.** 50,000 of (700, 900) and 50,000 of (450, 500), alternating, with capacity 20,000,005, take 35 s. As two items with limits, they take under 1 ms. 100,000 identical streams of six encodings were stopped after 25 s, where 20,000 take 1.7 s.
- **Two or three items can be refused for memory if their numbers are large.** Examples are a subset sum of unlimited 6, 10 and 15 to 10^12 + 1, and unlimited (7, 10) and (5, 7) with capacity 10^15 + 3. The advice to raise `max_memory` is of no use there, since they ask for 24 TB and more.
- **The system may count up to about 4 MB more than `max_memory`,** when a table only just fits. One call that was allowed 59.2 MB grew by 62.4 MB, or by 59.5 MB with huge pages turned off. That could matter under a hard limit, such as a container's.

### What I tried
- 845,000 drawn problems of up to 100 items, with every kind of rule, numbers up to the largest Int, tolerances from 0 to 1 and memory from 0 up. Where they were small enough, I compared them with a model written apart from this project, and with the plain solver. I checked ties, refusals, and that the memory a refusal asks for is enough.
- Plans on those problems: an answer passed back, an answer with a count or two changed, negative and huge counts, and a plan for a refused problem. One that isn't allowed is always ignored, as the open question in NOTES.md says.
- 90,000 problems full of ties, with up to 1,000 items and odd group names, against the plain solver.
- 350,000 problems of 20 items with numbers up to 10^15. None was refused for memory.
- About 1,100 refusals of up to 10,000 items. The slowest took 10.7 s on a busy machine.
- The peak memory of 4,300 calls, and the times of 2,500 large problems at five tolerances.

I didn't try a `max_memory` above what the machine has, which the owner has left to the caller.

## 2027-01-07, of 53f3c37
This second review looked at the items' order, at long lists, and at the package as another project imports it. I found one more bug, also in the time taken. I saw no wrong answer and no panic. The code hasn't changed since the review above, so its bug is still open.

### Bug: the same items take a millisecond in one order, and minutes in another
Freight that's paid at one of three rates for its weight shows it. Parcel i, from 1 to n, weighs w = 1 + (i³ × 7,919 mod 9,999). It's worth 2w, 3w or 5w, as i mod 3 is 0, 1 or 2. These calls are to `choose`, in exact mode, with one of each, the default `max_memory` and no plan. The times are from `stet build`, with up to four calls running at once.

| Input | Heaviest first | In the order of i | Lightest first |
|-|-|-|-|
| 20,000 parcels, capacity 10,000,000 | 0.7 ms | **464 s** | **439 s** |
| 10,000 parcels, capacity 5,000,000 | 0.6 ms | 0.5 ms | **91 s** |

The best load is full and all at the top rate, so it's worth 5 times the capacity, and every order gives that value. Each should take seconds at most, since the package solves the same parcels at once in another order. A tolerance of 0.001 cures the 91 s, but 0.0001 still takes 88 s.

A subset sum does it too. Take 30,000 sales to 500,000,000, where sale i is 4,999, 12,900, 19,999, 34,950 or 59,900, as i mod 5 is 0 to 4. The target is met in 6 ms in the order of i, 2.5 s with the smallest first, and **27 s** with the largest first.

These times are within the worst case that SPEC.md and README.md give. I count it as minutes of work where seconds would do, because a sorted list is ordinary input, and nothing tells a caller that order matters. Of 1,832 drawn problems, each tried unsorted and sorted both ways, 20 took under 0.1 s in one order and were stopped after 4 s in another.

### For the owner to decide
- **Sorting the items can turn an answer into a refusal.** Take a subset sum of 10,000 files to 4,700,000,000, where file i has 1,000,000 + (i³ × 7,919 mod 4,000,001) bytes. In the order of i, it's met in under 1 ms. With the largest first, it's refused, and asks for 113 GB. To 8,500,000,000, both sorted orders are refused, and the order of i is still met at once. Rule 6 in NOTES.md allows this, but neither the refusal nor README.md suggests another order. Of those 1,832 problems, 25 were answered in one order and refused in another.

### What I tried
- Those 1,832 problems, of 30 to 30,000 items with every kind of rule but `:at_least`, also with less memory and at two tolerances. The totals were real, and the exact answers that came within 4 s agreed in value and weight.
- 4,868 exact problems of 3,000 to 30,000 items, full of ties, and half of them sorted. The counts were the plain solver's.
- 1,248 problems of up to 10,000 items whose table doesn't fit, at tight tolerances. The slowest of 465 refusals took 5.5 s, and none of those problems was answered in exact mode.
- A million items: loose, unlimited, in one group, in pairs, and each in a group of its own. None took over 0.3 s.
- Eight hard problems, timed beside the plain solver. In the six that both finished within a minute, the package was at most 8% slower.
- A new project that adds the package: README.md's examples, items that can't be copied or that borrow text, empty group names, and 200 calls from `tasks.map`. Repeating two large calls 31 times didn't raise the peak memory.

I didn't go through what README.md calls proved, which this issue leaves out.
