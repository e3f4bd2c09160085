// Chooses the most valuable items that fit a capacity.

pub module

import ./core/problem
import ./core/solver

pub type Selection = problem.Selection
pub type Refusal = problem.Refusal
pub type Shortage = problem.Shortage

// The most bytes that a call's tables may take, unless it passes `max_memory`.
pub const default_max_memory: Size = 1 << 30

// Returns the most valuable selection of the items that weighs no more than `capacity`. Of several
// that are equally valuable, it returns a lightest one.
//
// Each function is called once for each item.
pub fn choose<T: Any>(
  items: [T],
  capacity: Int,
  weight: fn(T) -> Int,
  value: fn(T) -> Int,
  max_memory: Size = default_max_memory,
) -> Selection fails Refusal {
  described = items.map(item => problem.Item { weight: weight(item), value: value(item) })
  solver.solve(described, capacity, max_memory)
}
