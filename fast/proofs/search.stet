// Why a round of the search can't miss a rival that falls short of the bound by no more than the
// round allows.
part of search

// The moves that the rival makes.
spec fn Search.made(self) -> [Lot] { made_of(@base.ways()) }

spec fn Search.is_sound(self) -> Bool {
  sieve = @builder.sieve
  @base.is_sound()
    and @base.catalog == @catalog
    and sieve.price == @base.price
    and weight_of(@made()) <= sieve.room
    and rise_of(@made()) <= sieve.capacity
    and if sieve.residues is some(residues) { residues.is_for(@base) }
}

// How far the rival falls short of the bound.
spec fn Search.rival_gap(self) -> Int {
  exact_loss(@builder.sieve.room, value_of(@made()), @base.price)
}

// Some of the rival's moves, and a change that's at least as light and as valuable as they are.
spec data Stand { lots: List<Lot>, weight: Int, value: Int }

spec fn Stand.is_for(self, made: [Lot]) -> Bool {
  (every lot in @lots { lot.count >= 0 })
    and is_within(@lots, made)
    and @weight <= weight_of(@lots)
    and @value >= value_of(@lots)
}

// Whether the sieve lets through every change that can stand in for a part of these moves.
spec fn spares(sieve: Sieve, made: [Lot]) -> Bool {
  opaque
  every stand: Stand {
    if stand.is_for(made) { sieve.lets_through(stand.weight, stand.value) }
  }
}

spec fn Search.is_set_for_rival(self) -> Bool {
  sieve = @builder.sieve
  @is_sound()
    and @rival_gap() <= sieve.max_loss <= sieve.max_gap
    and if sieve.residues is some(residues) { residues.covered >= sieve.max_loss }
}

// The rest of the rival's moves lose something, and leave some room.
proof fn spares_stand(search: Search, stand: Stand) {
  require search.is_set_for_rival(), stand.is_for(search.made())
  claim search.builder.sieve.lets_through(stand.weight, stand.value)

  (sieve, made, price) = (search.builder.sieve, search.made(), search.base.price)
  rest = without(made, stand.lots)
  takes_away(made, stand.lots)
  part_gains_nothing(rest, search.base.ways(), price)
  prove weight_of(stand.lots) <= rise_of(stand.lots)
  room_left = sieve.room - stand.weight - weight_of(rest)
  prove room_left >= 0 and room_left * price.value >= 0
  prove loss_in(made, price) <= search.rival_gap()
  if sieve.residues is some(residues) { allows_for_rival(residues, search.base, rest, room_left) }
}

proof fn part_gains_nothing(lots: [Lot], ways: [Way], price: Price) {
  require is_within(lots, made_of(ways)), every way in ways { is_way(way, price) }
  claim loss_in(lots, price) >= 0 and rise_of(lots) >= 0

  prove every shift: Shift {
    held(lots, shift) * exact_loss(shift.weight, shift.value, price) >= 0
  } by {
    only_ways_are_made(ways, shift, price)
  }

  total_by_shifts(lots, shift => exact_loss(shift.weight, shift.value, price))
  total_by_shifts(lots, shift => max(shift.weight, 0))
  losses_add(lots, price)
}

proof fn only_ways_are_made(ways: [Way], shift: Shift, price: Price) {
  require every way in ways { is_way(way, price) }
  claim held(made_of(ways), shift) == 0 or exact_loss(shift.weight, shift.value, price) >= 0
}

proof fn losses_add(lots: [Lot], price: Price) {
  decreases lots.size
  claim loss_in(lots, price)
    == lots.sum(lot => lot.count * exact_loss(lot.shift.weight, lot.shift.value, price))

  if lots.size > 0 { losses_add(lots[..lots.size - 1], price) }
}

spec fn is_admitted(way: Way, sieve: Sieve) -> Bool {
  sieve.lets_through(way.shift.weight, way.shift.value)
}

// The rival makes none of the moves that a round leaves out.
proof fn keeps_rival_moves(search: Search, listed: [Move], kept: [Move]) {
  spec sieve = search.builder.sieve

  require search.is_set_for_rival(), ways_of(listed) == within(search.base.ways(), sieve.max_loss)
  require kept == listed.filter(move => sieve.lets_through(move.weight, move.value))

  claim can_make(ways_of(kept), search.catalog.loose_count, sieve.max_loss)
  claim spares(sieve, search.made()) and are_same(made_of(ways_of(kept)), search.made())

  ways = search.base.ways()
  each_loses_less(ways, search.base.price)
  prove loss_in(search.made(), search.base.price) <= search.rival_gap()
  prove every way in ways {
    if way.made > 0 { way.loss <= sieve.max_loss and is_admitted(way, sieve) }
  } by {
    one = Lot { shift: way.shift, count: 1 }
    holds_each(ways, way.shift)
    prove every shift: Shift { held(search.made(), shift) >= 0 }
    spares_stand(search, Stand { lots: [one], weight: way.shift.weight, value: way.shift.value })
  }

  drops_unmade(ways, way => way.loss <= sieve.max_loss)
  drops_unmade(ways_of(listed), way => is_admitted(way, sieve))
  ways_are_filtered(listed, sieve)
}

proof fn holds_each(ways: [Way], shift: Shift) {
  require every way in ways { way.made >= 0 }
  claim every way in ways {
    if way.shift == shift { way.made <= held(made_of(ways), shift) }
  }
}

proof fn drops_unmade(ways: [Way], keeps: fn(Way) -> Bool) {
  require every way in ways { way.made == 0 or keeps(way) }
  decreases ways.size
  claim are_same(made_of(ways.filter(keeps)), made_of(ways))
  claim every stage: Int { made_in(ways.filter(keeps), stage) == made_in(ways, stage) }

  if ways.size > 0 { drops_unmade(ways[..ways.size - 1], keeps) }
}

proof fn ways_are_filtered(moves: [Move], sieve: Sieve) {
  claim ways_of(moves.filter(move => sieve.lets_through(move.weight, move.value)))
    == ways_of(moves).filter(way => is_admitted(way, sieve))
}

// The front has a change that can stand in for these moves.
spec fn follows(front: [Change], lots: [Lot]) -> Bool {
  (every lot in lots { lot.count >= 0 }) and matches(front, weight_of(lots), value_of(lots))
}

// Whether the two fronts can stand in for these moves between them.
spec fn both_follow(first: [Change], second: [Change], lots: [Lot]) -> Bool {
  any a in first {
    matches(second, weight_of(lots) - a.weight, value_of(lots) - a.value)
  }
}

// The rival's next pick goes to the front that's offered its choice.
proof fn follows_pick(
  front: [Change],
  before: [Change],
  alternatives: [Change],
  sieve: Sieve,
  lots: [Lot],
  others: [Lot],
  picks: [Lot],
  at: Int,
) {
  require 0 <= at < picks.size, every lot in picks + others { lot.count >= 0 }
  require spares(sieve, picks), are_same(lots + others, picks[..at])
  require follows(before, lots), offers(alternatives, picks[at])
  require covers(front, before),
    every change in alternatives { covers_with(front, before, change, sieve) }
  claim follows(front, lots + [picks[at]])

  more = lots + [picks[at]]
  prove is_within(more, picks) by {
    prove every shift: Shift {
      held(lots, shift) >= 0 and held(others, shift) >= 0 and held(picks[at + 1..], shift) >= 0
    }
  }

  if before.first_where(
    change => change.weight <= weight_of(lots) and change.value >= value_of(lots)
  ) is some(earlier) {
    pick = picks[at]
    stand = Stand {
      lots: more,
      weight: earlier.weight + pick.count * pick.shift.weight,
      value: earlier.value + pick.count * pick.shift.value,
    }

    prove stand.is_for(picks)
    prove sieve.lets_through(stand.weight, stand.value)
  }
}

proof fn spares_same(sieve: Sieve, a: [Lot], b: [Lot]) {
  require spares(sieve, a), are_same(a, b)
  claim spares(sieve, b)
}
