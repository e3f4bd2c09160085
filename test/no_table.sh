#!/bin/sh
# Runs bench/no_table.stet's large problems, which also check their own memory.
set -eu

stet build bench/no_table.stet -o tmp/test_no_table

# `check CASE SECONDS OUTCOME`. The limits leave room for a slow or busy machine.
check() {
  outcome=$(timeout "$2" tmp/test_no_table "$1")
  echo "$1: $outcome"
  test "$outcome" = "$3"
}

# These take milliseconds, where their rounded tables would take seconds.
check close_payment 1 "50000001 of at most 50000001"
check close_billion 1 "1000000000 of at most 1000000000"

check many_amounts 10 "281474976710656 of at most 281474976710656"
check unmet_payment 60 "500000001 of at most 500000001"
check grouped_billion 60 "999999901 of at most 999999901"
check full_bit_sets 60 "100000001 of at most 100000001"

# The first two run out of memory, and the others run out of work, in 2 s and 6 s.
check huge_amounts 10 "too much memory"
check many_huge_amounts 10 "too much memory"
check many_items 30 "too much memory"
check many_items_rounded 30 "too much memory"

# These have the spare room of unmet_payment and many_items, and one more of every item is required.
check required_payment 60 "1469000002 of at most 1469000002"
check many_required 30 "too much memory"
