// Why the rival is the base with some of its moves made.
part of moves

// What the ways are worked out from.
spec data Setting { catalog: Catalog, price: Price, unit: Positive, rival: List<Int> }

// What a part of the base holds, what the rival takes there, and how many values are rounded.
spec data Account { base: Shift, rival: Shift, roundings: Int }

spec fn Account.plus(self, other: Account) -> Account {
  Account {
    base: Shift { weight: @base.weight + other.base.weight, value: @base.value + other.base.value },
    rival: Shift {
      weight: @rival.weight + other.rival.weight,
      value: @rival.value + other.rival.value,
    },
    roundings: @roundings + other.roundings,
  }
}

spec fn Held.account(self, weight: Int, value: Int, roundings: Int) -> Account {
  Account {
    base: Shift { weight: @weight, value: @value },
    rival: Shift { weight, value },
    roundings,
  }
}

// Whether the moves that are made turn the base into the rival, with its values rounded.
spec fn explains(ways: [Way], account: Account, unit: Positive) -> Bool {
  value = account.base.value + value_of(made_of(ways))
  account.base.weight + weight_of(made_of(ways)) == account.rival.weight
    and rise_of(made_of(ways)) <= account.rival.weight
    and value % unit == 0
    and value >= 0
    and value >= account.rival.value - (unit - 1) * account.roundings
}

proof fn explains_both(first: [Way], a: Account, second: [Way], b: Account, unit: Positive) {
  require explains(first, a, unit), explains(second, b, unit)
  claim explains(first + second, a.plus(b), unit)
}

spec fn rounded_down(value: Int, unit: Positive) -> Int {
  claim if value >= 0 { 0 <= result <= value < result + unit and result % unit == 0 }

  value - value % unit
}

// How many pieces of a bundle the rival takes, if it's still to take `wanted` of `left` copies.
spec fn pieces_taken(left: Int, wanted: Int, unit: Positive) -> Int {
  if unit == 1 { wanted } else if wanted > left / 2 { 1 } else { 0 }
}

spec fn still_wanted(left: Int, wanted: Int, unit: Positive) -> Int {
  wanted - pieces_taken(left, wanted, unit) * piece_size(left, unit)
}

spec fn piece_size(left: Int, unit: Positive) -> Int {
  if unit == 1 { 1 } else { left - left / 2 }
}

spec fn piece_way(
  entry: Entry,
  at: Int,
  left: Int,
  wanted: Int,
  price: Price,
  unit: Positive,
) -> Way {
  weight = piece_size(left, unit) * entry.weight
  value = rounded_down(piece_size(left, unit) * entry.value, unit)
  copies = if unit == 1 { left } else { 1 }
  (loss, made) = (exact_loss(weight, value, price), pieces_taken(left, wanted, unit))
  if loss >= 0 {
    return Way { stage: at, shift: Shift { weight, value }, loss, copies, made }
  }

  Way {
    stage: at,
    shift: Shift { weight: -weight, value: -value },
    loss: -loss,
    copies,
    made: copies - made,
  }
}

spec fn copy_ways(
  entry: Entry,
  at: Int,
  left: Int,
  wanted: Int,
  price: Price,
  unit: Positive,
) -> [Way] {
  decreases left

  if left <= 0 { return [] }
  rest = if unit == 1 { 0 } else { left / 2 }
  [piece_way(entry, at, left, wanted, price, unit)]
    + copy_ways(entry, at, rest, still_wanted(left, wanted, unit), price, unit)
}

spec fn piece_account(
  entry: Entry,
  left: Int,
  wanted: Int,
  piece: Piece,
  count: Int,
  unit: Positive,
) -> Account {
  copies = wanted - still_wanted(left, wanted, unit)
  Account {
    base: Shift { weight: count * piece.weight, value: count * piece.value },
    rival: Shift { weight: copies * entry.weight, value: copies * entry.value },
    roundings: left.bit_width() - piece.rest.bit_width(),
  }
}

spec fn is_piece(piece: Piece, entry: Entry, left: Int, unit: Positive) -> Bool {
  piece.weight == piece_size(left, unit) * entry.weight
    and piece.value == rounded_down(piece_size(left, unit) * entry.value, unit)
    and piece.copies == (if unit == 1 { left } else { 1 })
    and piece.rest == if unit == 1 { 0 } else { left / 2 }
}

proof fn piece_is_explained(
  entry: Entry,
  at: Int,
  left: Positive,
  wanted: Int,
  piece: Piece,
  price: Price,
  unit: Positive,
) {
  require 0 <= wanted <= left, is_piece(piece, entry, left, unit)

  spec way = piece_way(entry, at, left, wanted, price, unit)
  spec count = if exact_loss(piece.weight, piece.value, price) < 0 { piece.copies } else { 0 }
  claim is_way(way, price) and 0 <= still_wanted(left, wanted, unit) <= piece.rest
  claim explains([way], piece_account(entry, left, wanted, piece, count, unit), unit)

  cases unit == 1, count == 0, wanted > left / 2
}

spec fn Held.copies_account(self, entry: Entry, wanted: Int, left: Amount) -> Account {
  @account(wanted * entry.weight, wanted * entry.value, entry.limit.bit_width() - left.bit_width())
}

spec fn holds_copies(
  held: Held,
  entry: Entry,
  at: Int,
  wanted: Int,
  price: Price,
  unit: Positive,
) -> Bool {
  ways = copy_ways(entry, at, entry.limit, wanted, price, unit)
  explains(ways, held.copies_account(entry, wanted, 0), unit)
    and held.bounds_losses(ways, at, price)
}

spec fn Held.bounds_losses(self, ways: [Way], stage: Int, price: Price) -> Bool {
  @least_loss >= 0 and every way in ways {
    is_way(way, price) and way.stage == stage and @least_loss <= way.loss
  }
}

spec fn member_shift(members: [Entry], at: Int, unit: Positive) -> Shift {
  entry = members.get(at) else return Shift { weight: 0, value: 0 }
  Shift { weight: entry.weight, value: rounded_down(entry.value, unit) }
}

spec fn member_loss(members: [Entry], at: Int, price: Price, unit: Positive) -> Int {
  shift = member_shift(members, at, unit)
  exact_loss(shift.weight, shift.value, price)
}

// The most profitable of the first `end` members, or -1 if none makes a profit.
spec fn best_member(members: [Entry], end: Int, price: Price, unit: Positive) -> Int {
  decreases end
  claim -1 <= result < max(end, 0)
  claim every at in -1..end {
    member_loss(members, result, price, unit) <= member_loss(members, at, price, unit)
  }

  if end <= 0 { return -1 }
  best = best_member(members, end - 1, price, unit)
  is_better = member_loss(members, end - 1, price, unit) < member_loss(members, best, price, unit)
  if is_better { end - 1 } else { best }
}

spec fn holds_member(held: Held, members: [Entry], price: Price, unit: Positive) -> Bool {
  best = best_member(members, members.size, price, unit)
  least = member_loss(members, best, price, unit)
  best == (if held.count == 0 { -1 } else { held.member })
    and member_shift(members, best, unit) == Shift { weight: held.weight, value: held.value }
    and held.least_loss >= 0
    and every at in -1..members.size {
      at == best or held.least_loss <= member_loss(members, at, price, unit) - least
    }
}

spec fn rival_member(members: [Entry], rival: [Int]) -> Int {
  members.find_where(entry => taken(entry, rival) > 0) else -1
}

// The swap at the held member's own position is the one for nothing.
spec fn swap_way(
  members: [Entry],
  stage: Int,
  at: Int,
  price: Price,
  unit: Positive,
  rival: [Int],
) -> Way {
  best = best_member(members, members.size, price, unit)
  target = if at == best { -1 } else { at }
  (from, to) = (member_shift(members, best, unit), member_shift(members, target, unit))
  Way {
    stage,
    shift: Shift { weight: to.weight - from.weight, value: to.value - from.value },
    loss: member_loss(members, target, price, unit) - member_loss(members, best, price, unit),
    copies: 1,
    made: if target == rival_member(members, rival) { 1 } else { 0 },
  }
}

spec fn swap_ways(
  members: [Entry],
  stage: Int,
  price: Price,
  unit: Positive,
  rival: [Int],
) -> [Way] {
  range_list(0, members.size).map(at => swap_way(members, stage, at, price, unit, rival))
}

// Taking one member adds just its weight and value.
proof fn takes_one_member(members: [Entry], rival: [Int]) {
  require keeps_limits(members, rival), copies_in(members, rival) <= 1
  decreases members.size

  spec shift = member_shift(members, rival_member(members, rival), 1)
  claim weight_in(members, rival) == shift.weight and value_in(members, rival) == shift.value
  claim (copies_in(members, rival) == 0) == (rival_member(members, rival) < 0)

  if members.size > 0 { takes_one_member(members[..members.size - 1], rival) }
}

// If only the way at one position is made, if any, the totals are its own.
proof fn makes_one_way(ways: [Way], only: Int) {
  require every at, way in ways {
    way.made == if at == only { 1 } else { 0 }
  }

  decreases ways.size

  spec shift = ways.get(only)?.shift else Shift { weight: 0, value: 0 }
  claim weight_of(made_of(ways)) == shift.weight and value_of(made_of(ways)) == shift.value
  claim rise_of(made_of(ways)) == max(shift.weight, 0)
  claim ways.sum(way => way.made) == if 0 <= only < ways.size { 1 } else { 0 }

  if ways.size > 0 { makes_one_way(ways[..ways.size - 1], only) }
}

proof fn group_is_explained(
  members: [Entry],
  stage: Int,
  price: Price,
  unit: Positive,
  rival: [Int],
) {
  require keeps_limits(members, rival), copies_in(members, rival) <= 1

  spec ways = swap_ways(members, stage, price, unit, rival)
  spec best = best_member(members, members.size, price, unit)
  spec account = Account {
    base: member_shift(members, best, unit),
    rival: Shift { weight: weight_in(members, rival), value: value_in(members, rival) },
    roundings: 1,
  }

  claim explains(ways, account, unit) and ways.sum(way => way.made) <= 1
  claim every way in ways { is_way(way, price) and way.stage == stage }

  chosen = rival_member(members, rival)
  takes_one_member(members, rival)
  makes_one_way(ways, if chosen == best { -1 } else if chosen < 0 { best } else { chosen })
}

// The stages are numbered as `Base.levels` is.
spec fn Setting.ways_at(self, stage: Int) -> [Way] {
  opaque
  Catalog { entries, loose_count, groups, .. } = @catalog
  if stage < loose_count {
    entry = entries.get(stage) else return []
    return copy_ways(entry, stage, entry.limit, taken(entry, @rival), @price, @unit)
  }

  Span { start, end } = groups.get(stage - loose_count) else return []
  if start > end or end > entries.size { return [] }
  swap_ways(entries[start..end], start, @price, @unit, @rival)
}

spec fn Setting.ways_before(self, end: Int) -> [Way] {
  decreases end

  if end <= 0 { [] } else { @ways_before(end - 1) + @ways_at(end - 1) }
}

// Whether the first `end` stages' moves turn their part of the base, with these totals, into the
// rival's.
spec fn Setting.is_explained(self, end: Int, weight: Int, value: Int) -> Bool {
  require fits(@catalog, @rival), 0 <= end <= @catalog.loose_count + @catalog.groups.size

  explains(@ways_before(end), @account(end, weight, value), @unit)
    and are_ways_before(@ways_before(end), @start_of(end), @catalog.loose_count, @price)
}

spec fn Setting.start_of(self, stage: Int) -> Int {
  Catalog { loose_count, groups, .. } = @catalog
  if stage <= loose_count { stage } else { group_start(loose_count, groups, stage - loose_count) }
}

spec fn Setting.account(self, end: Int, weight: Int, value: Int) -> Account {
  require fits(@catalog, @rival), 0 <= end <= @catalog.loose_count + @catalog.groups.size

  (entries, loose) = (@catalog.entries[..@start_of(end)], min(end, @catalog.loose_count))
  Account {
    base: Shift { weight, value },
    rival: Shift { weight: weight_in(entries, @rival), value: value_in(entries, @rival) },
    roundings: bundles_in(@catalog.entries[..loose]) + end - loose,
  }
}

// Whether none of a stage's moves has a lower level than this.
spec fn is_level(level: Int, ways: [Way]) -> Bool {
  every way in ways { way.loss >= 0 and level <= width_of(way.loss) }
}

spec fn width_of(loss: Int) -> Int { min(max(loss, 0), Int.max_value()).bit_width() }

proof fn width_grows(low: Int, high: Int) {
  require low <= high
  claim width_of(low) <= width_of(high)
}

proof fn least_loss_is_level(least_loss: Int, ways: [Way]) {
  require least_loss >= 0, every way in ways { least_loss <= way.loss }
  claim is_level(width_of(least_loss), ways)
}

spec fn Setting.has_levels(self, levels: [u32], end: Int) -> Bool {
  end <= levels.size and every stage in 0..end { is_level(levels[stage], @ways_at(stage)) }
}

// Whether these are ways of the stages that start before `end`.
spec fn are_ways_before(ways: [Way], end: Int, loose_count: Int, price: Price) -> Bool {
  are_ways(ways, loose_count, price) and every way in ways { way.stage < end }
}

proof fn one_more_stage(
  ways: [Way],
  more: [Way],
  start: Int,
  end: Int,
  loose_count: Int,
  price: Price,
) {
  require are_ways_before(ways, start, loose_count, price), start < end
  require every way in more { is_way(way, price) and way.stage == start }
  require start < loose_count or more.sum(way => way.made) <= 1
  claim are_ways_before(ways + more, end, loose_count, price)
}

proof fn one_more_entry(setting: Setting, at: Int, weight: Int, value: Int, held: Held) {
  spec (catalog, price, unit, rival) = (setting.catalog, setting.price, setting.unit, setting.rival)

  require fits(catalog, rival),
    0 <= at < catalog.loose_count,
    setting.is_explained(at, weight, value)
  require holds_copies(
    held,
    catalog.entries[at],
    at,
    taken(catalog.entries[at], rival),
    price,
    unit,
  )

  claim setting.is_explained(at + 1, weight + held.weight, value + held.value)
  claim is_level(width_of(held.least_loss), setting.ways_at(at))

  unfold setting.ways_at(at)
  (ways, more, entry) = (setting.ways_before(at), setting.ways_at(at), catalog.entries[at])
  explains_both(
    ways,
    setting.account(at, weight, value),
    more,
    held.copies_account(entry, taken(entry, rival), 0),
    unit,
  )
  one_more_stage(ways, more, at, at + 1, catalog.loose_count, price)
  least_loss_is_level(held.least_loss, more)
}

proof fn one_more_group(setting: Setting, rank: Int, weight: Int, value: Int, held: Held) {
  spec (catalog, price, unit, rival) = (setting.catalog, setting.price, setting.unit, setting.rival)
  spec stage = catalog.loose_count + rank

  require fits(catalog, rival),
    0 <= rank < catalog.groups.size,
    setting.is_explained(stage, weight, value)
  require holds_member(
    held,
    catalog.entries[catalog.groups[rank].start..catalog.groups[rank].end],
    price,
    unit,
  )

  claim setting.is_explained(stage + 1, weight + held.weight, value + held.value)
  claim is_level(width_of(held.least_loss), setting.ways_at(stage))

  unfold setting.ways_at(stage)
  Span { start, end } = catalog.groups[rank]
  (ways, more, members) =
    (setting.ways_before(stage), setting.ways_at(stage), catalog.entries[start..end])
  group_is_explained(members, start, price, unit, rival)
  totals_join(catalog.entries, start, end, rival)
  account = held.account(weight_in(members, rival), value_in(members, rival), 1)
  explains_both(ways, setting.account(stage, weight, value), more, account, unit)
  one_more_stage(ways, more, start, end, catalog.loose_count, price)
  least_loss_is_level(held.least_loss, more)
}

// Stages of too high a level have no move that loses so little.
proof fn dear_stages_add_nothing(
  setting: Setting,
  levels: [u32],
  start: Int,
  end: Int,
  max_loss: Int,
) {
  require 0 <= start <= end <= levels.size, setting.has_levels(levels, levels.size)
  require every stage in start..end { levels[stage] > width_of(max_loss) }
  decreases end
  claim within(setting.ways_before(end), max_loss) == within(setting.ways_before(start), max_loss)

  if end > start {
    dear_stages_add_nothing(setting, levels, start, end - 1, max_loss)
    prove every way in setting.ways_at(end - 1) { way.loss > max_loss } by {
      if way.loss <= max_loss { width_grows(way.loss, max_loss) }
    }
  }
}
