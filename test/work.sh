#!/bin/sh
# A tolerance is there to save time, so none may take over twice the work of a hard subset sum's
# exact answer. bench/work.stet has the problems.
set -eu

work() {
  stet eval bench/work.stet --cost --for 1m "solve_subset_sum($1, $2)" |
    sed -n 's/.* \([0-9]*\) units of work.*/\1/p'
}

for seed in 0 1 2 3; do
  exact=$(work $seed 0)
  for tolerance in 0.0001 0.0003 0.001 0.003 0.01 0.02 0.05; do
    taken=$(work $seed $tolerance)
    echo "problem $seed took $taken units within $tolerance, and $exact exactly"
    test "$taken" -le $((2 * exact))
  done
done
