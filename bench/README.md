# Measured times
These were measured by hand, on one core, with programs from `stet build`. They aren't promises. The package's README.md has those, and explains the search, the table and bit sets.

## Everyday jobs
These are from mix.stet. Running 5,000 of each peaks at 4.4 MB for the whole program.

| Job | Mean time |
|-|-|
| 2,000 kinds of cargo with up to 40 of each, exact | 35 µs for 24,000 kg, or 60 µs for 1,000,000 kg |
| The same with about 50 kinds promised | 90 µs for 70,000 kg, or 120 µs for 1,000,000 kg |
| 500 video streams with six encodings each | 120 µs exactly or within 0.001%, or 95 µs within 0.1% |
| The same where every stream has to get one | 290 µs exactly, or 270 µs within 0.1% |
| A subset sum of 200 invoices, to about 17,000,000 | 40 µs, or 30 µs if they're even and the payment is odd |
| 100 to 300 projects that cost up to 100,000,000, within 0.01% | 22 µs |

A current plan adds about 5 µs to the freight, and 20 to 35 µs to the video, as current_plan.stet shows.

## Long lists
These are from quick_known_answers.stet, and take about as long sorted either way or not at all.

| List | Time |
|-|-|
| 20,000 parcels at three rates, or a subset sum of 30,000 sales or 10,000 files | 20 ms at most |
| 100,000 boxes of two kinds, with a line for each | 50 ms |
| 100,000 identical streams of six encodings | 0.3 s |

## Hard cases and tiny ones
These are from main.stet and no_table.stet.

| Problem | Time |
|-|-|
| 1,000 items whose values follow their weights, capacity 1,000,000, exact | 0.1 s, or a few milliseconds with high limits or in groups |
| 100 items, capacity 44,000,000, exact, which is at the default memory limit | 0.02 s |
| 200 items whose values follow their weights, capacity 17,000,000, exact, which needs the table | 11 s |
| 1,000 items with weights up to 10^12, within 0.1% | 2 ms |
| 10,000 small items and two huge ones that defeat the greedy selection, within 1%, which needs the table | 25 s |
| 1,000,000 items within 0.1%, where the greedy selection is enough | 0.03 s |
| A subset sum of 201 amounts with no common factor, to 16,000,050, which can't be met | 0.06 s |
| The same with larger amounts, to 500,000,050 | 2 s, or a minute for 1,001 amounts to 999,999,950 |
| A subset sum of 200 invoices to 50,000,001, within 0.002% | 5 ms |
| Refusing 10,000 items whose values follow their weights, which are up to 2^39 | 2 s, or 6 s with a tolerance |
| Three items, or eight | 0.6 µs, or 3 to 4 µs |
