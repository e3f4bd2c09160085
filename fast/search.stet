// Finds the selection that the table would, by trying only the moves that lose little.

import ./catalog { Catalog, Span }
import ./front { Budget, Builder, Change, GaveUp, best_pair, loss_of, unchanged }
import ./moves { Base, Move }

// The first round allows about this many moves that lose something.
const first_moves = 8

// `value` is the total of the rounded values.
pub data Found { counts: List<Int>, value: Int }

type Search { catalog: read Catalog, base: Base, builder: Builder }

// Sums of a few numbers up to this size can't overflow. Larger problems are left to the table.
pub const max_amount = 1 << 60

pub fn best(catalog: Catalog, take base: Base, budget: Budget) -> Found fails GaveUp {
  if base.weight > max_amount or base.value > max_amount { fail GaveUp {} }
  builder = Builder(base.price, budget, max_weight: catalog.capacity)
  var search = Search { catalog, base, builder }
  (change, moves) = search.best_change()
  search.trace(catalog.whole(), moves, change)
  Found { value: Int(search.base.value) + change.value, counts: take search.base.counts }
}

// Returns the best change to the base, and a list with every move in any way of making it. Each
// round allows more loss, until what has been found shows that no more is needed.
fn Search.best_change(edit self) -> (Change, List<Move>) fails GaveUp {
  (price, room) = (@base.price, @catalog.capacity - Int(@base.weight))
  var allowed = first_allowance(@base.moves, @base.max_loss)
  loop {
    @builder.max_loss = allowed
    moves = @base.moves.filter(move => move.loss <= allowed)
    (first, second) = @even_fronts(moves)
    var needed = @base.max_loss
    if best_pair(first, second, room)?.total is some(change) {
      // A rival is either worth as much and no heavier, or worth a unit more and within the room.
      needed = max(
        loss_of(change.weight, change.value, price),
        loss_of(room, change.value + @base.unit, price),
      )

      if needed <= allowed { return (change, marked(moves, change.marks)) }
    }

    allowed = min(2 * allowed + 1, needed)
  }
}

fn first_allowance(moves: [Move], max_loss: i128) -> i128 {
  var allowed = max_loss
  while moves.count(move => (move.loss > 0) & (move.loss <= allowed)) > first_moves { allowed /= 2 }
  allowed
}

// With more than 64 moves, some share a mark, which only leaves more for `trace` to try.
fn mark_of(at: Size) -> u64 { u64(1) << (at % 64) }

fn marked(moves: [Move], marks: u64) -> List<Move> {
  var kept = List<Move>()
  for at, move in moves {
    if (marks & mark_of(at)) != 0 { kept.push(move) }
  }

  kept
}

// Changes of which at most one can be made, and the least that any of them loses.
data Choice { changes: Span, loss: i128 }

// A group's moves are one choice, and a loose entry's copies are offered in bundles. The choices
// that lose most come first, since few of them go together, and so the fronts stay short for
// longer.
fn Search.choices_of(self, moves: [Move]) -> (List<Choice>, List<Change>) {
  var choices = List<Choice>(), changes = List<Change>()
  for at, Move { stage, weight, value, copies, loss, .. } in moves {
    is_alternative = at > 0 and stage == moves[at - 1].stage and stage.start >= @catalog.loose_count
    if is_alternative and edit choices.last() is some(choice) {
      changes.push(Change { weight, value, marks: mark_of(at) })
      choice.changes.end = changes.size
      choice.loss = min(choice.loss, loss)
      continue
    }

    var left = if loss == 0 or copies == 1 {
      copies
    } else {
      Int(min(@builder.max_loss / loss, i128(copies)))
    }

    while left > 0 {
      bundle = left - left / 2
      choices.push(Choice {
        changes: Span { start: changes.size, end: changes.size + 1 },
        loss: bundle * loss,
      })

      changes.push(Change { weight: bundle * weight, value: bundle * value, marks: mark_of(at) })
      left /= 2
    }
  }

  choices.sort_with((a, b) => a.loss > b.loss)
  (choices, changes)
}

// Shares the moves between two fronts, so that each is about the square root of what one would be.
fn Search.even_fronts(edit self, moves: [Move]) -> (List<Change>, List<Change>) fails GaveUp {
  (choices, changes) = @choices_of(moves)
  var first = unchanged(), second = unchanged()
  for choice in choices {
    edit shorter = if first.size <= second.size { first } else { second }
    @builder.offer(edit shorter, changes[choice.changes.start..choice.changes.end])
  }

  (first, second)
}

fn Search.front_of(edit self, moves: [Move]) -> List<Change> fails GaveUp {
  (choices, changes) = @choices_of(moves)
  var front = unchanged()
  for choice in choices {
    @builder.offer(edit front, changes[choice.changes.start..choice.changes.end])
  }

  front
}

// Makes `change` with the moves of a span. It cuts the span where `table.trace_back` would, and
// gives the earlier part as much as it can, so that ties are broken in the same way.
// allow(deep-input): two cuts either halve the span or leave just one stage.
fn Search.trace(edit self, span: Span, moves: [Move], change: Change) fails GaveUp {
  move = moves.first() else return
  if move.stage == moves[moves.size - 1].stage {
    @catalog.settle(move.stage, move.base_value + change.value, edit @base.counts)
    return
  }

  (earlier, later) = @catalog.halves(span) else panic("the moves are of two stages or more")
  cut = moves.partition_point(other => other.stage.start < later.start)
  if cut == 0 or cut == moves.size {
    @trace(if cut == 0 { later } else { earlier }, moves, change)
    return
  }

  @builder.max_loss = loss_of(change.weight, change.value, @base.price)
  pair = best_pair(@front_of(moves[..cut]), @front_of(moves[cut..]), change.weight)
    else panic("the moves can make the change")
  @trace(earlier, moves[..cut], pair.earlier)
  @trace(later, moves[cut..], pair.later)
}
