// The proofs' account of how the rival differs from the base. Nothing here is compiled.
//
// The search lists, bundles and orders the same moves in several ways. So a set of moves is only
// compared with another by how many it has of each shift.

import ../core/ceiling { Price }
import ./moves { exact_loss }

// What one copy of a move adds. Either number may be negative.
pub spec data Shift { weight: Int, value: Int }

pub spec data Lot { shift: Shift, count: Int }

// A move that the base allows, and how many times the rival makes it. `stage` is where that starts.
pub spec data Way { stage: Int, shift: Shift, loss: Int, copies: Int, made: Int }

pub spec fn weight_of(lots: [Lot]) -> Int { lots.sum(lot => lot.count * lot.shift.weight) }
pub spec fn value_of(lots: [Lot]) -> Int { lots.sum(lot => lot.count * lot.shift.value) }

// The weight that's added, without what's given back.
pub spec fn rise_of(lots: [Lot]) -> Int { lots.sum(lot => lot.count * max(lot.shift.weight, 0)) }

pub spec fn made_of(ways: [Way]) -> [Lot] {
  ways.map(way => Lot { shift: way.shift, count: way.made })
}

pub spec fn made_in(ways: [Way], stage: Int) -> Int {
  ways.sum(way => if way.stage == stage { way.made } else { 0 })
}

pub spec fn is_way(way: Way, price: Price) -> Bool {
  0 <= way.made <= way.copies
    and way.loss >= 0
    and way.loss == exact_loss(way.shift.weight, way.shift.value, price)
}

// Whether no move gains on the base, and the rival makes at most one of each group's.
pub spec fn are_ways(ways: [Way], loose_count: Int, price: Price) -> Bool {
  (every way in ways { is_way(way, price) }) and every stage: Int {
    if stage >= loose_count { made_in(ways, stage) <= 1 }
  }
}

pub spec fn within(ways: [Way], max_loss: Int) -> [Way] { ways.filter(way => way.loss <= max_loss) }
