// Works out the counts that make a search's best change. It cuts the moves in two, finds each
// part's share of the change, and goes on until a part is just one stage. Nothing here is proved,
// since the counts are audited.

import ./budget { GaveUp }
import ./catalog { Catalog, Span }
import ./found { Ties }
import ./front { Builder, Change, best_pair, is_front, unchanged }
import ./menu { Menu }
import ./moves { Move, loss_of }

// How the moves are cut in two.
type Cut =
  // Where `table.trace_back` would cut the span that they're in, so that ties are broken in the
  // same way. If the items are sorted, the moves are side by side, and one part may get nearly all.
  | as_table(Span)
  // By dealing their stages out, so that the items' order doesn't matter.
  | dealt

// A change, and every move in any way of making it.
data Share { moves: List<Move>, change: Change }

data Tracer { catalog: read Catalog, builder: Builder }

// Returns the base's counts with the change made. `builder` is the one that the search used.
pub fn counts_of(
  catalog: Catalog,
  take base_counts: List<Int>,
  take builder: Builder,
  moves: [Move],
  change: Change,
  ties: Ties,
) -> List<Int> fails GaveUp {
  // Each kind of cut gets all of the work that the search has left.
  work = builder.work_left()
  var tracer = Tracer { catalog, builder }
  if ties is :any and tracer.counts_by(:dealt, base_counts, moves, change, work) is some(counts) {
    return counts
  }

  tracer.counts_by(:as_table(catalog.whole()), base_counts, moves, change, work) else fail GaveUp {}
}

// Returns none if it runs out of memory or of `work`.
fn Tracer.counts_by(
  edit self,
  cut: Cut,
  take counts: List<Int>,
  moves: [Move],
  change: Change,
  work: i128,
) -> List<Int>? {
  @builder.allow_work(work)
  @trace(cut, moves, change, edit counts) catch GaveUp(_) { return none }
  counts
}

// allow(may-not-terminate): a deal halves the stages, and two of the table's cuts either halve the
// span or leave just one stage.
fn Tracer.trace(edit self, cut: Cut, moves: [Move], change: Change, edit counts: [Int])
    fails GaveUp {
  move = moves.first() else return
  if move.stage == moves[moves.size - 1].stage {
    @catalog.settle(move.stage, move.base_value + change.value, edit counts)
    return
  }

  match cut {
    :as_table(span) => {
      (earlier, later) = @catalog.halves(span) else panic("the moves are of two stages or more")
      middle = moves.partition_point(other => other.stage.start < later.start)
      if middle == 0 or middle == moves.size {
        @trace(:as_table(if middle == 0 { later } else { earlier }), moves, change, edit counts)
        return
      }

      (first, second) = @split(moves[..middle], moves[middle..], change)
      @trace(:as_table(earlier), first.moves, first.change, edit counts)
      @trace(:as_table(later), second.moves, second.change, edit counts)
    }
    :dealt => {
      hands = dealt(moves)
      (first, second) = @split(hands[0], hands[1], change)
      @trace(:dealt, first.moves, first.change, edit counts)
      @trace(:dealt, second.moves, second.change, edit counts)
    }
  }
}

// Gives each hand every other stage's moves, in order of what they lose.
fn dealt(moves: [Move]) -> [List<Move>; 2] {
  var stages = moves.chunks_by(move => move.stage), hands = [List<Move>(), List<Move>()]
  stages.sort_by(stage => (stage[0].loss, stage[0].weight))
  for rank, stage in stages { hands[rank % 2].extend(stage) }
  hands
}

// Shares a change between two lists of moves, and gives the earlier as much as it can.
fn Tracer.split(edit self, earlier: [Move], later: [Move], change: Change) -> (Share, Share)
    fails GaveUp {
  loss = loss_of(change.weight, change.value, @builder.sieve.price)
  edit sieve = @builder.sieve
  (sieve.room, sieve.max_loss, sieve.max_gap) = (change.weight, loss, loss)
  first = Menu(earlier, @catalog.loose_count, loss, @builder.budget.bundles)
  second = Menu(later, @catalog.loose_count, loss, @builder.budget.bundles)
  pair = best_pair(@front_of(first, second), @front_of(second, first), change.weight)
    else panic("the moves can make the change")
  (
    Share { moves: first.marked(pair.earlier.marks), change: pair.earlier },
    Share { moves: second.marked(pair.later.marks), change: pair.later },
  )
}

// Returns the front of a menu's changes that `others` might bring to exactly the sieve's room.
fn Tracer.front_of(edit self, menu: Menu, others: Menu) -> List<Change> fails GaveUp {
  claim if succeeds { is_front(result) }

  room = @builder.sieve.room
  var lightest = room - menu.most() - others.most(), heaviest = room - menu.least() - others.least()
  var front = unchanged()
  for choice in menu.choices {
    @builder.offer(edit front, menu.alternatives(choice))
    (lightest, heaviest) = (lightest + choice.most, heaviest + choice.least)
    front.truncate(front.partition_point(change => change.weight <= heaviest))
    front.remove_range(0, front.partition_point(change => change.weight < lightest))
  }

  front
}
