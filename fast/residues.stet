// A sharper bound, from Gomory's group relaxation. If the marginal step could be added or removed
// any number of times, only a weight's remainder by that step's would matter. So a small table of
// remainders says how much must be lost in filling any room. That rules out most changes when the
// cheap moves all weigh about the same, as they do when values follow weights.

import ../core/ceiling { Price }
import ./moves { Base, Move }

// A cell holds this for any greater gap, which is still a lower bound.
const max_cell = 1 << 29
type Cell = i32 where 0 <= it <= max_cell

pub const bytes_per_residue = 8

// A gap is what a selection's moves lose, plus the price of the room that it leaves. `gaps` has the
// least for each remainder of the room, using the bundles that lose no more than `covered`.
pub type Residues { gaps: List<Cell>, spare: List<Cell>, covered: Int = -1 }

pub fn Residues.new(price: Price) -> Residues {
  step = min(price.value, max_cell)
  gaps = List.filled_by(price.per_weight, room => Cell(min(min(room, max_cell) * step, max_cell)))
  Residues { spare: gaps, gaps }
}

// No moves that have been covered fill `room` with a smaller gap than this.
pub inline fn Residues.least_gap(self, room: Int) -> Int {
  claim result == @gap_for(room)

  @gaps[room.floor_mod(@gaps.size)]
}

pub spec fn Residues.gap_for(self, room: Int) -> Int { gap_in(@gaps, room) }

spec fn gap_in(gaps: [Cell], room: Int) -> Int {
  if gaps.size == 0 { 0 } else { gaps[room.floor_mod(gaps.size)] }
}

// Covers ever dearer moves until the rest can't lower the least gap, and returns that.
pub fn Residues.settled_gap(edit self, base: Base, room: Int, first_loss: Int) -> Int {
  proved require base.is_sound()

  var max_loss = first_loss
  while @least_gap(room) > @covered {
    max_loss = min(max_loss, @least_gap(room))
    @cover(base.moves_within(max_loss), max_loss)
    max_loss = 2 * max_loss + 1
  }

  @least_gap(room)
}

// Covers every count of every move that loses no more than `max_loss`.
pub fn Residues.cover(edit self, moves: [Move], max_loss: Int) {
  if max_loss <= @covered { return }
  dearest = min(max_loss, max_cell)
  for move in moves {
    if move.loss > dearest { continue }
    var offered = 0
    while offered < move.copies {
      bundle = min(offered + 1, move.copies - offered)
      loss = i128(bundle) * move.loss
      if @covered < loss <= dearest { @offer(bundle * move.weight, Cell(loss)) }
      offered += bundle
    }
  }

  @covered = max_loss
}

fn Residues.offer(edit self, weight: Int, loss: Cell) {
  turn = weight.floor_mod(@gaps.size)
  if turn == 0 { return }
  rest = @gaps.size - turn
  lower(edit @spare[..turn], @gaps[..turn], @gaps[rest..], loss)
  lower(edit @spare[turn..], @gaps[turn..], @gaps[..rest], loss)
  swap(edit @gaps, edit @spare)
}

simd fn lower(edit cells: [Cell], without: [Cell], sources: [Cell], loss: Cell) {
  require without.size == cells.size, sources.size == cells.size

  for at in 0..cells.size { cells[at] = min(without[at], sources[at] + loss) }
}
