#!/bin/sh
# Sets the memory that a call really takes beside `max_memory`, for each way of solving a problem.
# bench/memory.stet has the problems, and passes just the limit that each one's table needs.
set -eu

# `check CASE WAY ALLOWED TAKEN`. Only a table takes over half of what's allowed, which shows that a
# case still goes the way that it's named for.
check() {
  echo "$1 took $4 bytes of $3"
  test "$4" -le "$3"
  if [ "$2" = table ]; then test "$4" -gt $(($3 / 2)); else test "$4" -le $(($3 / 2)); fi
}

# `heap CASE CAPACITY WAY` counts every byte that's allocated at once.
heap() {
  report=$(stet eval bench/memory.stet --cost "solve_in_table_memory(problem_for(:$1, $2))")
  allowed=$(echo "$report" | sed -n 's/.* => \([0-9]*\)$/\1/p')
  taken=$(echo "$report" | sed -n 's/.* \([0-9]*\) bytes of heap at most$/\1/p')
  check "$1" "$3" "$allowed" "$taken"
}

heap table_by_weight 50000 table
heap table_by_value 50000 table
heap rounded_table 50000 table
heap search 50000 no_table
heap search_then_table 20000 table
heap copies_then_table 10000 table
heap sum_by_bits 50000 no_table
heap sum_by_lists 2000 no_table
heap sum_by_lists 50000 no_table

# `all_within COUNT` measures so many calls from its input, which may go either way. Each has a line
# for what's allowed, and one for what it took.
all_within() {
  stet eval bench/memory.stet --cost --for 2m | awk -v count="$1" '
    / => [0-9]+$/ { allowed = $NF }
    / bytes of heap at most$/ {
      taken = $(NF - 5)
      print "problem " seen++ " took " taken " bytes of " allowed
      if (taken <= allowed) within++
      allowed = 0
    }
    END { exit within != count }'
}

seq 0 23 | sed 's/.*/solve_in_table_memory(any_problem(&))/' | all_within 24

# Bit sets just fit in a 47th of the table's memory.
for divisor in 1 4 16 47 95 200 5000; do
  for case in search search_then_table copies_then_table sum_by_bits sum_by_lists; do
    echo "try_in_less_memory(problem_for(:$case, 200000), $divisor)"
  done
  seq 0 7 | sed "s/.*/try_in_less_memory(any_problem(&), $divisor)/"
done | all_within 91

# Requirements make more lists of the items.
{
  for seed in $(seq 0 15); do
    echo "solve_in_table_memory(any_problem($seed).requiring_one_of_each())"
    echo "try_in_less_memory(any_problem($seed).requiring_one_of_each(), 16)"
  done
  for case in search search_then_table copies_then_table sum_by_bits sum_by_lists; do
    echo "solve_in_table_memory(problem_for(:$case, 20000).requiring_one_of_each())"
    echo "try_in_less_memory(problem_for(:$case, 200000).requiring_one_of_each(), 47)"
  done
} | all_within 42

# A plan adds a map of its groups.
for seed in $(seq 0 7); do
  echo "solve_in_table_memory(with_plan(any_problem($seed)))"
  echo "try_in_less_memory(with_plan(any_problem($seed).requiring_one_of_each()), 16)"
done | all_within 16

# `resident CASE CAPACITY WAY` asks the system, which also sees what's been freed but not given
# back. Its count is only good to about a megabyte.
resident() {
  report=$(tmp/test_memory "$1" "$2")
  check "$1" "$3" $((${report% *} + 1000000)) "${report#* }"
}

stet build bench/memory.stet -o tmp/test_memory

resident table_by_weight 1000000 table
resident table_by_value 1000000 table
resident rounded_table 1000000 table
resident search_then_table 1000000 table
resident sum_by_bits 10000000 no_table
resident full_table 2900000 table
