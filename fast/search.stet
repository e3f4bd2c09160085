// Finds a selection as good as the table's, by trying only the moves that lose little.

part proofs/search

import ../core/ceiling { Price }
import ./budget { Budget, GaveUp }
import ./catalog { Catalog }
import ./found { Found, Ties }
import ./front {
  Builder, Change, Sieve, best_pair, covers, covers_with, is_front, matches, unchanged,
}
import ./lots {
  Lot, Shift, Way, are_same, each_loses_less, held, is_way, is_within, loss_in, made_in, made_of,
  rise_of, same_totals, takes_away, total_by_shifts, value_of, weight_of, within, without,
}
import ./menu { Menu, can_make, offers, picks_of }
import ./moves { Base, Move, exact_loss, loss_of, max_amount, roundings_in, ways_of }
import ./residues { Residues, allows_for_rival }
import ./rival { Rival, value_in }
import ./trace

// The first round allows the moves of about this many stages.
const first_stages = 16

// After this much work, each round allows only a little more, since going too far is costly.
const light_work = 4096

// A table of this many residues is quick enough to make at once. A larger one waits until the
// search has done about as much work without it.
pub const few_residues = 4096

type Search { catalog: read Catalog, base: Base, builder: Builder }

// The result's bound is on values as the base rounds them. Some selection is known to be worth
// `known_value`, even after that.
pub fn best(
  catalog: Catalog,
  take base: Base,
  known_value: Int,
  ties: Ties,
  budget: Budget,
  rival: Rival,
) -> Found fails GaveUp {
  proved require base.catalog == catalog and base.is_sound() and base.leads_to(rival)
  claim if succeeds {
    value_in(catalog.entries, rival) <= result.upper_bound + (base.unit - 1) * roundings_in(catalog)
  }

  if base.weight > 2 * max_amount or base.value > 2 * max_amount / base.price.per_weight {
    fail GaveUp {}
  }

  sieve = Sieve {
    price: base.price,
    capacity: catalog.capacity,
    room: catalog.capacity - Int(base.weight),
  }

  var search = Search { catalog, base, builder: Builder(sieve, budget) }
  (change, moves) = search.best_change(known_value)
  value = Int(search.base.value) + change.value

  // No selection is worth a whole unit more, so none is worth more.
  if value % search.base.unit != 0 { panic("rounded values add up to whole units") }
  counts =
    trace.counts_of(catalog, take search.base.counts, take search.builder, moves, change, ties)
  Found { counts, upper_bound: value }
}

// Returns the best change to the base, and a list with every move in any way of making it. Each
// round allows more loss, until what has been found shows that no more is needed.
fn Search.best_change(edit self, known_value: Int) -> (Change, List<Move>) fails GaveUp {
  proved require @is_sound()
  claim if succeeds { value_of(@made()) < result.0.value + @base.unit }

  (price, room) = (@base.price, @builder.sieve.room)
  one_unit = @base.unit * price.per_weight
  var needed = loss_of(room, known_value - Int(@base.value), price)
  var least_gap = 0, margin = min(@base.loss_of_cheapest(first_stages), needed)
  loop {
    invariant @is_sound() and @builder.sieve.room == room

    if @wants_residues() {
      var residues = Residues(@base, @builder.budget.residue_offers)
      least_gap = residues.settled_gap(@base, room, margin, @builder.budget.bundles)
      margin = least_gap / 16
      @builder.sieve.residues = residues
    }

    allowed = min(least_gap + margin, needed)
    moves = @allow(allowed, max_gap: allowed + one_unit)
    menu = Menu(moves, @catalog.loose_count, allowed, @builder.budget.bundles)
    spec is_close = @rival_gap() <= allowed
    proof if is_close {
      spares_same(@builder.sieve, @made(), picks_of(menu.choices))
      same_totals(@made(), picks_of(menu.choices))
    }

    (first, second) = @even_fronts(menu)
    if best_pair(first, second, room)?.total is some(change) {
      // Another change only matters if it's worth as much and no heavier, or if it's worth a unit
      // more and within the room.
      needed = max(
        loss_of(change.weight, change.value, price),
        loss_of(room, change.value, price) - one_unit,
      )

      prove if is_close { value_of(@made()) <= change.value }
      if needed <= allowed { return (change, menu.marked(change.marks)) }
    }

    margin += 1 + if @builder.work_done < light_work { margin } else { margin / 4 }
  }
}

fn Search.wants_residues(self) -> Bool {
  @builder.sieve.residues is none
    and @base.price.per_weight <= min(few_residues + @builder.work_done, @builder.budget.residues)
}

// Sets the limits for a round, and returns the moves that are within them.
fn Search.allow(edit self, max_loss: Int, max_gap: Int) -> List<Move> fails GaveUp {
  proved require @is_sound()
  claim @is_sound()
  claim if succeeds and @rival_gap() <= max_loss <= max_gap {
    spares(@builder.sieve, @made())
      and can_make(ways_of(result), @catalog.loose_count, max_loss)
      and are_same(made_of(ways_of(result)), @made())
  }

  edit sieve = @builder.sieve
  (sieve.max_loss, sieve.max_gap) = (max_loss, max_gap)
  var moves = @base.moves_within(max_loss, @builder.budget.bundles)
  if edit sieve.residues is some(residues) { residues.cover(moves, max_loss) }
  spec listed = moves
  sift(edit moves, sieve)
  proof if @rival_gap() <= max_loss <= max_gap { keeps_rival_moves(self, listed, moves) }
  moves
}

// Keeps the moves that the sieve admits.
fn sift(edit moves: List<Move>, sieve: Sieve) {
  claim moves == (old moves).filter(move => sieve.lets_through(move.weight, move.value))

  var kept: Size = 0
  for at in 0..moves.size {
    invariant kept <= at and moves.size == old moves.size and moves[at..] == (old moves)[at..]
    invariant moves[..kept]
      == (old moves)[..at].filter(move => sieve.lets_through(move.weight, move.value))

    move = moves[at]
    moves[kept] = move
    kept += Int(sieve.admits(move.weight, move.value))
  }

  moves.truncate(kept)
}

// Shares the choices between two fronts, so that each is about the square root of what one would
// be.
fn Search.even_fronts(edit self, menu: Menu) -> (List<Change>, List<Change>) fails GaveUp {
  spec picks = picks_of(menu.choices)
  spec is_spared = spares(old @builder.sieve, picks)
  claim if succeeds { is_front(result.0) and is_front(result.1) }
  claim if succeeds and is_spared { both_follow(result.0, result.1, picks) }

  var first = unchanged(), second = unchanged()
  spec var in_first = List<Lot>()
  spec var in_second = List<Lot>()
  for at, choice in menu.choices {
    invariant is_front(first) and is_front(second) and are_same(in_first + in_second, picks[..at])
    invariant if is_spared { follows(first, in_first) and follows(second, in_second) }

    alternatives = menu.alternatives(choice)
    spec (was_first, was_second) = (first, second)
    if first.size <= second.size {
      @builder.offer(edit first, alternatives)
      proof if is_spared {
        follows_pick(first, was_first, alternatives, @builder.sieve, in_first, in_second, picks, at)
      }

      spec in_first = in_first + [choice.pick]
    } else {
      @builder.offer(edit second, alternatives)
      proof if is_spared {
        follows_pick(
          second, was_second, alternatives, @builder.sieve, in_second, in_first, picks, at,
        )
      }

      spec in_second = in_second + [choice.pick]
    }
  }

  proof same_totals(in_first + in_second, picks)
  (first, second)
}
