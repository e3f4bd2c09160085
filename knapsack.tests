test "subset sum meets a target that can be met" {
  found = subset_sum([3, 34, 4, 12, 5, 2], 19, n => n)
  expect found.weight == 19 and found.value == 19
}

test "subset sum comes as close as it can to a target that can't be met" {
  expect subset_sum([6, 9, 20], 43, n => n, _ => :unlimited).weight == 42
}

test "subset sum never overflows, since no value is above the target" (weights: List<u64>) {
  amounts = weights.map(weight => Int(weight >> 1))
  found = subset_sum(amounts, Int.max_value(), n => n, tolerance: 0.1)
  expect found.value == found.weight and found.weight <= found.upper_bound
}

test "an approximate subset sum that misses the target says that it may not be the best" {
  found = subset_sum([97, 50, 50], 100, n => n, tolerance: 0.05)
  expect found.weight == 97 and found.upper_bound == 100
}

test "each function is called once for each item" {
  var weighed = List<Int>(), valued = 0, ruled = 0
  _ = choose(
    [4, 5],
    6,
    n => {
      weighed.push(n)
      n
    },
    n => {
      valued += 1
      n
    },
    _ => {
      ruled += 1
      :unlimited
    },
  )

  expect weighed == [4, 5] and valued == 2 and ruled == 2
}

test "max_memory is enough when it's what the refusal asked for" {
  weights = [601, 500, 500]
  shortage = Shortage { needed: 24_048, max_memory: 9 }
  expect subset_sum(weights, 1001, n => n, max_memory: 9) fails :too_much_memory(shortage)
  expect subset_sum(weights, 1001, n => n, max_memory: 24_048).counts == [0, 1, 1]
}

test "a refusal says what's wrong" {
  expect "{Refusal.negative_weight(3)}" == "item 3 has a negative weight"
  expect "{Refusal.too_much_memory(Shortage { needed: 48, max_memory: 9 })}"
    == "this needs 48 bytes, and max_memory is 9: raise that or the tolerance"
}

test "each item is still looked at once if the problem is refused" {
  var weighed = List<Int>()
  expect subset_sum([4, -5, 6], each(-1, 9), n => {
    weighed.push(n)
    n
  }) fails _

  expect weighed == [4, -5, 6]
}

test "each item is looked at once if one is required, wherever it is" {
  (amounts, required) = ([4, each(-5, 5), 6], each(4, 6))
  var weighed = List<Int>(), ruled = List<Int>()
  _ = subset_sum(
    amounts,
    each(3, 9),
    n => {
      weighed.push(n)
      n
    },
    n => {
      ruled.push(n)
      :at_least(Int(n == required))
    },
  ) catch _ {}

  expect weighed == amounts and ruled == amounts
}

test "a subset sum is solved even if all of its amounts together don't fit in an Int" {
  target = 1 << 51
  amounts = [target - 1] + List.filled(5000, target)
  found = subset_sum(amounts, target, n => n, max_memory: 1 << 56)
  expect found.weight == target and found.counts[1] == 1
}

test "each item is looked at once with a plan, whether or not that's kept" {
  (amounts, required) = ([4, each(-5, 5), 6], each(0, 4, 6))
  var weighed = List<Int>(), ruled = List<Int>()
  _ = subset_sum(
    amounts,
    10,
    n => {
      weighed.push(n)
      n
    },
    n => {
      ruled.push(n)
      :at_least(Int(n == required))
    },
    current_plan: [1, 0, each(0, 1, 2)],
  ) catch _ {}

  expect weighed == amounts and ruled == amounts
}
