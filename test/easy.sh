#!/bin/sh
# Runs bench/easy.stet's long lists. Each takes well under a second, and minutes if it's solved the
# hard way.
set -eu

stet build bench/easy.stet -o tmp/test_easy

# `exactly CASE ANSWER` tries every order.
exactly() {
  for order in as_listed lightest_first heaviest_first; do
    answer=$(timeout 10 tmp/test_easy "$1" $order)
    echo "$answer"
    test "$answer" = "$2"
  done
}

exactly boxes "weight 19999900, value 25714000, 2 x 450, 28570 x 700"
exactly streams "weight 199999500, value 75999960, 66667 x 1500, 33333 x 3000"
