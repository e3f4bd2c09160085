// A sharper bound, from Gomory's group relaxation. If the marginal step could be added or removed
// any number of times, only a weight's remainder by that step's would matter. So a small table of
// remainders says how much must be lost in filling any room. That rules out most changes when the
// cheap moves all weigh about the same, as they do when values follow weights.

part proofs/residues

import ../core/ceiling { Price }
import ./budget { GaveUp }
import ./lots {
  Lot, Shift, Way, each_loses_less, held, is_way, is_within, loss_in, made_of, same_totals,
  takes_away, weight_of, within, without,
}
import ./moves { Base, Move, ways_of }

// A cell holds this for any greater gap, which is still a lower bound.
const max_cell = 1 << 29
type Cell = i32 where 0 <= it <= max_cell

pub const bytes_per_residue = 8

// A gap is what a selection's moves lose, plus the price of the room that it leaves. `gaps` has no
// more than the least for each remainder of the room, using any count of each move that loses no
// more than `covered`.
pub type Residues {
  gaps: List<Cell>,
  spare: List<Cell>,
  pub readonly covered: Int = -1,
  offers_left: i128,
  price: ProofOnly<Price>,
  ways: ProofOnly<List<Way>>,
}
  claim @gaps.size > 0 and @spare.size == @gaps.size
  claim every way in @ways { is_way(way, @price) }
  claim covers(@gaps, @price, stock_of(@ways, @covered))

pub fn Residues.new(base: Base, offers: i128) -> Residues {
  proved require base.is_sound()
  claim result.is_for(base)

  step = min(base.price.value, max_cell)
  gaps =
    List.filled_by(base.price.per_weight, room => Cell(min(min(room, max_cell) * step, max_cell)))
  proof covers_no_moves(gaps, base.price)
  proof covers_less(gaps, base.price, [], stock_of(base.ways(), -1))
  Residues {
    spare: gaps,
    gaps,
    offers_left: offers,
    price: proof_only(base.price),
    ways: proof_only(base.ways()),
  }
}

// No moves that have been covered fill `room` with a smaller gap than this.
pub inline fn Residues.least_gap(self, room: Int) -> Int {
  claim result == @gap_for(room)

  @gaps[room.floor_mod(@gaps.size)]
}

// Covers ever dearer moves until the rest can't lower the least gap, and returns that.
pub fn Residues.settled_gap(
  edit self,
  base: Base,
  room: Int,
  first_loss: Int,
  max_moves: Int,
) -> Int fails GaveUp {
  proved require base.is_sound() and @is_for(base)
  claim @is_for(base)

  var max_loss = first_loss
  while @least_gap(room) > @covered {
    max_loss = min(max_loss, @least_gap(room))
    @cover(base.moves_within(max_loss, max_moves), max_loss)
    max_loss = 2 * max_loss + 1
  }

  @least_gap(room)
}

// Covers every count of every move that loses no more than `max_loss`.
pub fn Residues.cover(edit self, moves: [Move], max_loss: Int) fails GaveUp {
  proved require @are_moves_within(moves, max_loss)
  claim if succeeds { @covered >= max_loss }

  if max_loss <= @covered { return }
  @offers_left -= i128(@gaps.size) * moves.sum(move => @new_bundles(move, max_loss))
  if @offers_left < 0 { fail GaveUp {} }
  spec ways = ways_of(moves)
  proof cheap_ways_cover_alike(@gaps, @price, @ways, @covered, max_loss)
  for at, move in moves {
    // The moves before this one are covered up to the new loss, and the rest up to the old.
    invariant covers(@gaps, @price, part_stock(ways, at, @covered, max_loss))

    spec others = other_stock(ways, at, @covered, max_loss)
    var offered = copies_within(move, @covered)
    wanted = copies_within(move, max_loss)
    proof sets_one_apart(@gaps, @price, ways, at, @covered, max_loss)
    while offered < wanted {
      bundle = min(offered + 1, wanted - offered)
      spec before = @gaps
      offer(edit @gaps, edit @spare, bundle * move.weight, i128(bundle) * move.loss)
      proof covers_more_copies(@gaps, before, @price, others, ways[at], offered, bundle)
      offered += bundle
    }

    proof puts_one_back(@gaps, @price, ways, at, offered, @covered, max_loss)
  }

  proof cheap_ways_cover_alike(@gaps, @price, @ways, max_loss, max_loss)
  @covered = max_loss
}

// About how many bundles of a move `cover` would offer.
inline fn Residues.new_bundles(self, move: Move, max_loss: Int) -> Int {
  copies_within(move, max_loss).bit_width() - copies_within(move, @covered).bit_width()
}

// Returns at least the copies that lose no more than `max_loss`. It rounds up to whole bundles of
// 1, 2, 4 and so on, so that covering a little more seldom needs another.
inline fn copies_within(move: Move, max_loss: Int) -> Int {
  claim result == covered_copies(move.way(), max_loss)

  if move.loss > max_loss { return 0 }
  if move.loss <= 0 or move.copies <= 1 { return move.copies }
  min(move.copies, Int.max_value() >> (63 - (max_loss / move.loss).bit_width()))
}

fn offer(edit gaps: List<Cell>, edit spare: List<Cell>, weight: Int, loss: i128) {
  proved require gaps.size > 0 and spare.size == gaps.size and loss >= 0
  claim is_lowered(gaps, old gaps, weight, loss) and spare.size == gaps.size

  turn = weight.floor_mod(gaps.size)
  prove every at in 0..gaps.size {
    (at - weight).floor_mod(gaps.size) == at - turn + if at < turn { gaps.size } else { 0 }
  }

  if turn == 0 or loss > max_cell { return }
  rest = gaps.size - turn
  lower(edit spare[..turn], gaps[..turn], gaps[rest..], Cell(loss))
  lower(edit spare[turn..], gaps[turn..], gaps[..rest], Cell(loss))
  swap(edit gaps, edit spare)
}

simd fn lower(edit cells: [Cell], before: [Cell], sources: [Cell], loss: Cell) {
  require before.size == cells.size, sources.size == cells.size
  claim every at in 0..cells.size { cells[at] == min(before[at], sources[at] + loss) }

  for at in 0..cells.size { cells[at] = min(before[at], sources[at] + loss) }
}

pub spec fn Residues.gap_for(self, room: Int) -> Int { gap_in(@gaps, room) }

pub spec fn Residues.is_for(self, base: Base) -> Bool {
  @price == base.price and @ways == base.ways()
}

pub spec fn Residues.are_moves_within(self, moves: [Move], max_loss: Int) -> Bool {
  ways_of(moves) == within(@ways, max_loss)
}

// Once the rival's loss is covered, the table allows for any part of its moves.
pub proof fn allows_for_rival(residues: Residues, base: Base, lots: [Lot], room_left: Int) {
  spec made = made_of(base.ways())

  require residues.is_for(base), loss_in(made, base.price) <= residues.covered
  require is_within(lots, made), room_left >= 0

  claim residues.gap_for(weight_of(lots) + room_left)
    <= loss_in(lots, base.price) + room_left * base.price.value

  each_loses_less(base.ways(), base.price)
  prove every way in base.ways() { way.made <= covered_copies(way, residues.covered) }

  prove every shift: Shift {
    held(made, shift) <= held(stock_of(base.ways(), residues.covered), shift)
  }

  prove allows_for(residues.gaps, base.price, Filling { lots, room_left })
}
