// Chooses the most valuable items that fit a capacity.

pub module

import ./core/problem
import ./fast/intake { intake_of }
import ./fast/solver

pub type Rule = problem.Rule
pub type Tolerance = problem.Tolerance
pub type Selection = problem.Selection
pub type Refusal = problem.Refusal
pub type Shortage = problem.Shortage

// The most bytes that a call may take, unless it passes `max_memory`. Its lists of the items are on
// top of that, and so is the fixed margin that README.md gives.
pub const default_max_memory: Size = 1 << 30

// Returns the most valuable selection of the items that weighs no more than `capacity`. Of several
// that are equally valuable, it returns a lightest one. It only considers those that meet every
// item's rule, and fails with `:cannot_fit` if there are none.
//
// With a `tolerance` above 0, it may give up that share of the best value to save time and memory.
//
// `current_plan` is how many of each item are being taken now. It's returned unchanged, ahead of
// any tie, if it fits, meets every rule, and is within the tolerance of the answer's upper bound.
// Otherwise it makes no difference.
//
// Without a `rule`, at most one of each item is taken. Each function is called once for each item.
pub fn choose<T: Any>(
  items: [T],
  capacity: Int,
  weight: fn(T) -> Int,
  value: fn(T) -> Int,
  rule: fn(T) -> Rule = at_most_one,
  tolerance: Tolerance = 0,
  max_memory: Size = default_max_memory,
  current_plan: [Int] = [],
) -> Selection fails Refusal {
  (intake, tally) = intake_of(items, capacity, current_plan, item => {
    problem.Item { weight: weight(item), value: value(item), rule: rule(item) }
  })

  tally.kept_or(current_plan, solver.solve(intake, tolerance, max_memory), capacity, tolerance)
}

// Returns the selection whose weight comes closest to `target` without going over. It's `choose`
// with each item's weight as its value.
//
// With a `tolerance` above 0, it may fall short of a target that could have been met exactly.
pub fn subset_sum<T: Any>(
  items: [T],
  target: Int,
  weight: fn(T) -> Int,
  rule: fn(T) -> Rule = at_most_one,
  tolerance: Tolerance = 0,
  max_memory: Size = default_max_memory,
  current_plan: [Int] = [],
) -> Selection fails Refusal {
  (intake, tally) = intake_of(items, target, current_plan, item => {
    amount = weight(item)
    problem.Item { weight: amount, value: amount, rule: rule(item) }
  })

  tally.kept_or(current_plan, solver.solve(intake, tolerance, max_memory), target, tolerance)
}

// The rule for every item, unless a call passes its own.
pub fn at_most_one<T: Any>(_item: T) -> Rule { :up_to(1) }
