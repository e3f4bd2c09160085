// Turns moves into the changes that are offered to a front, and a front's marks back into moves.

import ./catalog { Span }
import ./front { Change }
import ./moves { Move }

// Changes of which at most one can be made, and the least that any of them loses. `least` and
// `most` are the weights that the choice can add.
pub data Choice { changes: Span, loss: Int, least: Int = 0, most: Int = 0 }

// So many copies of the move at a position.
data Bundle { move: Size, copies: Int }

// The choices that lose most come first, since few of them go together, and so the fronts stay
// short for longer. `bundles` says what each of the changes stands for.
pub type Menu {
  moves: [Move],
  pub readonly choices: List<Choice> = [],
  changes: List<Change> = [],
  bundles: List<Bundle> = [],
}

// A group's moves are one choice, and each bundle of a loose entry's copies is one.
pub fn Menu.new(moves: [Move], loose_count: Size, max_loss: Int) -> Menu {
  var menu = Menu { moves }
  menu.choices.reserve(2 * moves.size)
  menu.changes.reserve(2 * moves.size)
  menu.bundles.reserve(2 * moves.size)
  for at, Move { stage, copies, loss, .. } in moves {
    if stage.start >= loose_count {
      if at == 0 or stage != moves[at - 1].stage { menu.start_choice() }
      menu.add(at, 1)
      continue
    }

    var left = if copies == 1 or loss == 0 { copies } else { min(max_loss / loss, copies) }

    while left > 0 {
      menu.start_choice()
      menu.add(at, left - left / 2)
      left /= 2
    }
  }

  menu.choices.sort_with((a, b) => a.loss > b.loss)
  menu
}

inline fn Menu.start_choice(edit self) {
  changes = Span { start: @changes.size, end: @changes.size }
  @choices.push(Choice { changes, loss: Int.max_value() })
}

// Adds a bundle to the latest choice.
inline fn Menu.add(edit self, move: Size, copies: Int) {
  Move { weight, value, loss, .. } = @moves[move]
  marks = mark_of(@changes.size)
  @changes.push(Change { weight: copies * weight, value: copies * value, marks })
  @bundles.push(Bundle { move, copies })
  edit choice = @choices[@choices.size - 1]
  choice.changes.end = @changes.size
  choice.least = min(choice.least, copies * weight)
  choice.most = max(choice.most, copies * weight)
  choice.loss = min(choice.loss, copies * loss)
}

pub fn Menu.least(self) -> i128 { @choices.sum(choice => i128(choice.least)) }
pub fn Menu.most(self) -> i128 { @choices.sum(choice => i128(choice.most)) }

pub fn Menu.alternatives(self, choice: Choice) -> [Change] {
  @changes[choice.changes.start..choice.changes.end]
}

// With more than 64 bundles, some share a mark, which only makes `marked` keep more than it must.
fn mark_of(at: Size) -> u64 { u64(1) << (at % 64) }

// Returns the moves with only the copies that are in a marked bundle.
pub fn Menu.marked(self, marks: u64) -> List<Move> {
  var kept = List<Move>(), latest = -1
  for at, Bundle { move, copies } in @bundles {
    if (marks & mark_of(at)) == 0 { continue }
    if move == latest {
      kept[kept.size - 1].copies += copies
    } else {
      kept.push(Move { ..@moves[move], copies })
    }

    latest = move
  }

  kept
}
