// Turns moves into the changes that are offered to a front, and a front's marks back into moves.

import ../core/entries { Positive }
import ./budget { GaveUp }
import ./catalog { Span }
import ./front { Change }
import ./lots { Lot, Shift, Way, are_same, held, made_in, made_of }
import ./moves { Move, ways_of }

// A bundle has a move, a choice, a change and perhaps a marked move, in lists that may have room
// for twice what they hold.
pub const bytes_per_bundle = 512

// Changes of which at most one can be made, and the least that any of them loses. `least` and
// `most` are the weights that the choice can add.
pub data Choice {
  changes: Span,
  loss: Int,
  least: Int = 0,
  most: Int = 0,
  // The change that the rival makes, if its count isn't 0.
  pick: ProofOnly<Lot>,
}

// So many copies of the move at a position.
data Bundle { move: Size, copies: Int }

// The choices that lose most come first, since few of them go together, and so the fronts stay
// short for longer. `bundles` says what each of the changes stands for.
pub type Menu {
  moves: [Move],
  pub readonly choices: List<Choice> = [],
  changes: List<Change> = [],
  bundles: List<Bundle> = [],
}
  claim every choice in @choices { has_pick(choice, @changes) }

// A group's moves are one choice, and each bundle of a loose entry's copies is one.
pub fn Menu.new(moves: [Move], loose_count: Size, max_loss: Int, max_bundles: Int) -> Menu
    fails GaveUp {
  spec is_made = can_make(ways_of(moves), loose_count, max_loss)
  claim if succeeds and is_made { are_same(picks_of(result.choices), made_of(ways_of(moves))) }

  var menu = Menu { moves }
  menu.choices.reserve(2 * moves.size)
  menu.changes.reserve(2 * moves.size)
  menu.bundles.reserve(2 * moves.size)
  spec ways = ways_of(moves)
  for at, Move { stage, copies, loss, made, .. } in moves {
    invariant if is_made { are_same(picks_of(menu.choices), made_of(ways[..at])) }
    invariant if is_made and at > 0 and ways[at - 1].stage >= loose_count {
      menu.latest_count() <= made_in(ways[..at], ways[at - 1].stage)
    }

    if menu.bundles.size > max_bundles { fail GaveUp {} }
    if stage.start >= loose_count {
      if at == 0 or stage != moves[at - 1].stage { menu.start_choice() }
      proof if is_made { made_so_far(ways, at + 1, stage.start) }
      proof if is_made { made_so_far(ways, at, stage.start) }
      menu.add(at, 1, proof_only(made > 0))
      continue
    }

    var left = if copies == 1 or loss == 0 { copies } else { min(max_loss / loss, copies) }
    spec var wanted = made
    while left > 0 {
      invariant if is_made { 0 <= wanted <= left }
      invariant if is_made {
        are_same(
          picks_of(menu.choices),
          made_of(ways[..at]) + [Lot { shift: ways[at].shift, count: made - wanted }],
        )
      }

      bundle = left - left / 2
      menu.start_choice()
      menu.add(at, bundle, proof_only(wanted >= bundle))
      spec wanted = if wanted >= bundle { wanted - bundle } else { wanted }
      left /= 2
    }
  }

  menu.choices.sort_with((a, b) => a.loss > b.loss)
  menu
}

inline fn Menu.start_choice(edit self) {
  claim @latest_count() == 0
  claim are_same(picks_of(@choices), picks_of(old @choices))

  changes = Span { start: @changes.size, end: @changes.size }
  @choices.push(Choice {
    changes,
    loss: Int.max_value(),
    pick: proof_only(Lot { shift: Shift { weight: 0, value: 0 }, count: 0 }),
  })
}

// Adds a bundle to the latest choice.
inline fn Menu.add(edit self, move: Size, copies: Positive, is_picked: ProofOnly<Bool>) {
  proved require move < @moves.size

  spec lot = Lot {
    shift: (old @moves)[move].way().shift,
    count: if is_picked { copies } else { 0 },
  }

  claim @latest_count() <= (old self).latest_count() + lot.count
  claim if not is_picked or (old self).latest_count() == 0 {
    are_same(picks_of(@choices), picks_of(old @choices) + [lot])
  }

  Move { weight, value, loss, .. } = @moves[move]
  marks = mark_of(@changes.size)
  @changes.push(Change { weight: copies * weight, value: copies * value, marks })
  @bundles.push(Bundle { move, copies })
  edit choice = @choices[@choices.size - 1]
  choice.changes.end = @changes.size
  choice.least = min(choice.least, copies * weight)
  choice.most = max(choice.most, copies * weight)
  choice.loss = min(choice.loss, copies * loss)
  choice.pick = proof_only(if is_picked { lot } else { choice.pick })
}

pub fn Menu.least(self) -> i128 { @choices.sum(choice => i128(choice.least)) }
pub fn Menu.most(self) -> i128 { @choices.sum(choice => i128(choice.most)) }

pub fn Menu.alternatives(self, choice: Choice) -> [Change] {
  claim if @choices.has(choice) { offers(result, choice.pick) }

  @changes[choice.changes.start..choice.changes.end]
}

// With more than 64 bundles, some share a mark, which only makes `marked` keep more than it must.
fn mark_of(at: Size) -> u64 { u64(1) << (at % 64) }

// Returns the moves with only the copies that are in a marked bundle.
pub fn Menu.marked(self, marks: u64) -> List<Move> {
  var kept = List<Move>(), latest = -1
  for at, Bundle { move, copies } in @bundles {
    if (marks & mark_of(at)) == 0 { continue }
    if move == latest {
      kept[kept.size - 1].copies += copies
    } else {
      kept.push(Move { ..@moves[move], copies })
    }

    latest = move
  }

  kept
}

pub spec fn picks_of(choices: [Choice]) -> [Lot] { choices.map(choice => choice.pick) }

// Whether the lot is empty, or one of the changes makes it.
pub spec fn offers(changes: [Change], lot: Lot) -> Bool {
  lot.count == 0
    or lot.count > 0 and any change in changes {
      change.weight == lot.count * lot.shift.weight and change.value == lot.count * lot.shift.value
    }
}

// Whether the rival's moves are within their copies, their groups and a limit on each one's loss.
pub spec fn can_make(ways: [Way], loose_count: Int, max_loss: Int) -> Bool {
  (every way in ways {
    0 <= way.made <= way.copies and way.loss >= 0 and way.made * way.loss <= max_loss
  })
    and every stage: Int {
      if stage >= loose_count { made_in(ways, stage) <= 1 }
    }
}

spec fn has_pick(choice: Choice, changes: [Change]) -> Bool {
  Span { start, end } = choice.changes
  start <= end <= changes.size and offers(changes[start..end], choice.pick)
}

spec fn Menu.latest_count(self) -> Int { @choices.last()?.pick.count else 0 }

proof fn made_so_far(ways: [Way], end: Int, stage: Int) {
  require 0 <= end <= ways.size, every way in ways { way.made >= 0 }
  claim 0 <= made_in(ways[..end], stage) <= made_in(ways, stage)
}
