#!/bin/sh
# Runs bench/quick_known_answers.stet's problems. Each takes a second at most, and most take minutes
# if they're solved the hard way.
set -eu

stet build bench/quick_known_answers.stet -o tmp/test_quick_known_answers

# `exactly CASE ANSWER` tries every order.
exactly() {
  for order in as_listed lightest_first heaviest_first; do
    answer=$(timeout 10 tmp/test_quick_known_answers "$1" $order 0)
    echo "$answer"
    test "$answer" = "$2"
  done
}

# `within CASE MILLIONTHS LEAST_VALUE` does too.
within() {
  for order in as_listed lightest_first heaviest_first; do
    answer=$(timeout 10 tmp/test_quick_known_answers "$1" $order "$2")
    echo "$answer"
    test "$(echo "$answer" | sed 's/.*value \([0-9]*\).*/\1/')" -ge "$3"
  done
}

exactly parcels "weight 10000000, value 50000000"
exactly fewer_parcels "weight 5000000, value 25000000"
within fewer_parcels 100 24997500
exactly sales "weight 500000000, value 500000000"
exactly disc "weight 4700000000, value 4700000000"
exactly larger_disc "weight 8500000000, value 8500000000"
exactly boxes "weight 19999900, value 25714000, 2 x 450, 28570 x 700"
exactly streams "weight 199999500, value 75999960, 66667 x 1500, 33333 x 3000"

exactly stocked_amounts "weight 800000001, value 800000001"
within stocked_amounts 1000 799200001
exactly close_amounts "weight 300000001, value 300000001"
within close_amounts 100 299970001
exactly spread_amounts "weight 500012345, value 500012345"
within spread_amounts 50 499987345
exactly unlimited_amounts "weight 100000000, value 100000000"
within unlimited_amounts 1000 99900000
exactly discounts "weight 10012300, value 8992300"
within discounts 1000 8983308
exactly bulk_discounts "weight 885943000, value 713297000"
within bulk_discounts 10 713289868

# test/memory.sh measures this one.
exactly full_table "weight 2900000, value 3615500"
