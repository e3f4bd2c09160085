// The proofs' account of how the rival differs from the base. Nothing here is compiled.
//
// The search lists, bundles and orders the same moves in several ways. So a set of moves is only
// compared with another by how many it has of each shift.

import ../core/ceiling { Price }
import ./moves { exact_loss }

// What one copy of a move adds. Either number may be negative.
pub spec data Shift { weight: Int, value: Int }

pub spec data Lot { shift: Shift, count: Int }

// A move that the base allows, and how many times the rival makes it. `stage` is where that starts.
pub spec data Way { stage: Int, shift: Shift, loss: Int, copies: Int, made: Int }

pub spec fn weight_of(lots: [Lot]) -> Int { lots.sum(lot => lot.count * lot.shift.weight) }
pub spec fn value_of(lots: [Lot]) -> Int { lots.sum(lot => lot.count * lot.shift.value) }

// The weight that's added, without what's given back.
pub spec fn rise_of(lots: [Lot]) -> Int { lots.sum(lot => lot.count * max(lot.shift.weight, 0)) }

pub spec fn loss_in(lots: [Lot], price: Price) -> Int {
  exact_loss(weight_of(lots), value_of(lots), price)
}

pub spec fn held(lots: [Lot], shift: Shift) -> Int {
  lots.sum(lot => if lot.shift == shift { lot.count } else { 0 })
}

pub spec fn is_within(some_lots: [Lot], all: [Lot]) -> Bool {
  every shift: Shift { 0 <= held(some_lots, shift) <= held(all, shift) }
}

pub spec fn are_same(a: [Lot], b: [Lot]) -> Bool {
  every shift: Shift { held(a, shift) == held(b, shift) }
}

// Lots are taken away by adding them with their counts negated.
pub spec fn without(lots: [Lot], gone: [Lot]) -> [Lot] {
  lots + gone.map(lot => Lot { shift: lot.shift, count: -lot.count })
}

pub spec fn made_of(ways: [Way]) -> [Lot] {
  ways.map(way => Lot { shift: way.shift, count: way.made })
}

pub spec fn made_in(ways: [Way], stage: Int) -> Int {
  ways.sum(way => if way.stage == stage { way.made } else { 0 })
}

pub spec fn is_way(way: Way, price: Price) -> Bool {
  0 <= way.made <= way.copies <= Int.max_value()
    and way.loss >= 0
    and way.loss == exact_loss(way.shift.weight, way.shift.value, price)
}

// Whether no move gains on the base, and the rival makes at most one of each group's.
pub spec fn are_ways(ways: [Way], loose_count: Int, price: Price) -> Bool {
  (every way in ways { is_way(way, price) }) and every stage: Int {
    if stage >= loose_count { made_in(ways, stage) <= 1 }
  }
}

pub spec fn within(ways: [Way], max_loss: Int) -> [Way] { ways.filter(way => way.loss <= max_loss) }

pub proof fn takes_away(lots: [Lot], gone: [Lot]) {
  spec rest = without(lots, gone)
  claim every shift: Shift { held(rest, shift) == held(lots, shift) - held(gone, shift) }
  claim weight_of(rest) == weight_of(lots) - weight_of(gone)
  claim value_of(rest) == value_of(lots) - value_of(gone)
  claim rise_of(rest) == rise_of(lots) - rise_of(gone)
}

// A total can be added up a shift at a time.
pub proof fn total_by_shifts(lots: [Lot], amount: fn(Shift) -> Int) {
  require every shift: Shift { held(lots, shift) * amount(shift) >= 0 }
  decreases lots.size
  claim lots.sum(lot => lot.count * amount(lot.shift)) >= 0

  if lots.first() is some(first) {
    others = lots.filter(lot => lot.shift != first.shift)
    splits_off(lots, first.shift, amount)
    total_by_shifts(others, amount)
  }
}

proof fn splits_off(lots: [Lot], one: Shift, amount: fn(Shift) -> Int) {
  decreases lots.size

  spec others = lots.filter(lot => lot.shift != one)
  claim every shift: Shift {
    held(others, shift) == if shift == one { 0 } else { held(lots, shift) }
  }

  claim lots.sum(lot => lot.count * amount(lot.shift))
    == others.sum(lot => lot.count * amount(lot.shift)) + held(lots, one) * amount(one)

  if lots.size > 0 { splits_off(lots[..lots.size - 1], one, amount) }
}

pub proof fn same_totals(a: [Lot], b: [Lot]) {
  require are_same(a, b)
  claim weight_of(a) == weight_of(b) and value_of(a) == value_of(b)

  takes_away(a, b)
  takes_away(b, a)
  total_by_shifts(without(a, b), shift => shift.weight)
  total_by_shifts(without(b, a), shift => shift.weight)
  total_by_shifts(without(a, b), shift => shift.value)
  total_by_shifts(without(b, a), shift => shift.value)
}

// No move loses more than all of them do.
pub proof fn each_loses_less(ways: [Way], price: Price) {
  require every way in ways { is_way(way, price) }
  decreases ways.size
  claim loss_in(made_of(ways), price) >= 0
  claim every way in ways { way.made * way.loss <= loss_in(made_of(ways), price) }

  if ways.last() is some(last) {
    earlier = ways[..ways.size - 1]
    each_loses_less(earlier, price)
    prove loss_in(made_of(ways), price) == loss_in(made_of(earlier), price) + last.made * last.loss
    prove last.made * last.loss >= 0
  }
}
