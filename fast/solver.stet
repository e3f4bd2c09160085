// Gives answers as good as the plain solver's in core/, but usually without filling its table. So
// it can also answer many problems whose table doesn't fit in memory.
//
// This sets aside what's required, and checks the answer. strategy.stet finds it.

import ../core/problem {
  Refusal, Selection, Tolerance, are_faultless, half_range, is_allowed, is_close, is_fair, is_sound,
  nothing_beats,
}
import ../core/required { Split, extras_are_plain, value_carries_over }
import ./attempts { Solver }
import ./audit { audit }
import ./catalog { Catalog, best_fits, nothing_is_allowed }
import ./intake { Intake, catalog_of }
import ./overflow
import ./rival { Rival, best_counts }
import ./strategy { is_too_large }
import ./sums

pub fn solve(take intake: Intake, tolerance: Tolerance, max_memory: Size) -> Selection
    fails Refusal {
  proved require intake.is_faithful()

  spec items = (old intake).given()
  spec capacity = (old intake).capacity()
  claim if succeeds {
    is_sound(items, capacity, result) and are_faultless(items, items.size)
  }

  claim if succeeds { nothing_beats(items, capacity, result.upper_bound) }
  claim if succeeds { is_close(result.value, result.upper_bound, tolerance) }
  claim if fails refusal { is_fair(refusal, items, capacity, max_memory) }
  claim if fails :too_much_memory(_) { not sums.bit_sets_suffice(items, capacity, max_memory) }

  match take intake {
    :optional(catalog) => {
      proof nothing_is_allowed(catalog)
      solve_optional(catalog, tolerance, max_memory)
    }
    :required(problem) => solve_split(Split(problem), tolerance, max_memory)
  }
}

fn solve_split(split: Split, tolerance: Tolerance, max_memory: Size) -> Selection fails Refusal {
  proved require split.is_faithful()

  spec items = split.given
  spec capacity = split.capacity()
  claim if succeeds {
    is_sound(items, capacity, result) and are_faultless(items, items.size)
  }

  claim if succeeds { nothing_beats(items, capacity, result.upper_bound) }
  claim if succeeds { is_close(result.value, result.upper_bound, tolerance) }
  claim if fails refusal { is_fair(refusal, items, capacity, max_memory) }
  claim if fails :too_much_memory(_) { not sums.bit_sets_suffice(items, capacity, max_memory) }

  proof extras_are_plain(split)
  proof value_carries_over(split, half_range - 1 - split.value)
  catalog = Catalog { ..catalog_of(split.extras, split.spare_room), required_value: split.value }
  split.joined(solve_optional(catalog, tolerance, max_memory))
}

fn solve_optional(catalog: Catalog, tolerance: Tolerance, max_memory: Size) -> Selection
    fails Refusal {
  proved require catalog.is_faithful()
  claim if succeeds { is_sound(catalog.given, catalog.capacity, result) }
  claim if succeeds {
    nothing_beats(catalog.given, catalog.capacity, result.upper_bound)
  }

  spec required = catalog.required_value
  claim if succeeds {
    is_close(result.value + required, result.upper_bound + required, tolerance)
  }

  claim if fails refusal { is_too_large(refusal, catalog, max_memory) }

  proof best_fits(catalog)
  rival: Rival = proof_only(best_counts(catalog.given, catalog.capacity))
  solver = Solver.of(catalog, tolerance, max_memory) else {
    if not overflow.finds_half_range(catalog) { panic("a bound is less than twice the best value") }
    fail :overflow
  }

  found = strategy.solve(solver, rival)
  chosen = audit(catalog, found.counts, found.upper_bound) else panic("the selection is allowed")
  if not chosen.is_within(tolerance, catalog.required_value) {
    panic("the selection is as good as its bound says")
  }

  chosen
}
