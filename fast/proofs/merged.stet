// Why merging loses no selection. The rival's counts are added up for each kind, and then dealt to
// the merged entries, which gives a rival for the merged catalog with the same totals.
part of merged

spec fn shift_of(entry: Entry) -> Shift { Shift { weight: entry.weight, value: entry.value } }

spec fn shift_at(members: [Entry], at: Int) -> Shift {
  if members.get(at) is some(entry) { shift_of(entry) } else { Shift { weight: 0, value: 0 } }
}

spec fn count_of(lots: [Lot]) -> Int { lots.sum(lot => lot.count) }

// Whether there's a lot for each member, and they have no more than `copies` between them.
spec fn are_lots_of(lots: [Lot], members: [Entry], copies: Int) -> Bool {
  lots.size == members.size
    and (every at, lot in lots { lot.count >= 0 and lot.shift == shift_of(members[at]) })
    and 0 <= count_of(lots) <= copies
}

spec fn Kind.is_sound(self) -> Bool { are_lots_of(@lots, @members, @copies) }

spec fn Kinds.are_sound(self) -> Bool {
  (every kind in @list { kind.is_sound() }) and every numbers, place in @places {
    place < @list.size and are_numbers_of(numbers, @list[place].members)
  }
}

spec fn are_numbers_of(numbers: [(Int, Int)], members: [Entry]) -> Bool {
  numbers.size == members.size and every at, entry in members {
    numbers[at].0 == entry.weight and numbers[at].1 == entry.value
  }
}

spec fn weight_of_all(kinds: [Kind]) -> Int { kinds.sum(kind => weight_of(kind.lots)) }
spec fn value_of_all(kinds: [Kind]) -> Int { kinds.sum(kind => value_of(kind.lots)) }

// Whether the kinds have all that the rival takes of these entries.
spec fn Kinds.hold(self, entries: [Entry], rival: [Int]) -> Bool {
  weight_of_all(@list) == weight_in(entries, rival)
    and value_of_all(@list) == value_in(entries, rival)
}

spec fn untaken(members: [Entry]) -> [Lot] {
  members.map(entry => Lot { shift: shift_of(entry), count: 0 })
}

// Adds what the rival takes of one more stage's members.
spec fn with_taken(lots: [Lot], members: [Entry], rival: [Int]) -> [Lot] {
  decreases lots.size

  lot = lots.last() else return []
  entry = members.last() else return []
  with_taken(lots[..lots.size - 1], members[..members.size - 1], rival)
    + [Lot { shift: lot.shift, count: lot.count + taken(entry, rival) }]
}

proof fn adds_up(lots: [Lot], members: [Entry], rival: [Int]) {
  require are_lots_of(lots, members, count_of(lots)), keeps_limits(members, rival)
  decreases lots.size

  spec more = with_taken(lots, members, rival)
  claim are_lots_of(more, members, count_of(lots) + copies_in(members, rival))
  claim weight_of(more) == weight_of(lots) + weight_in(members, rival)
  claim value_of(more) == value_of(lots) + value_in(members, rival)

  if lots.size > 0 {
    adds_up(lots[..lots.size - 1], members[..members.size - 1], rival)
  }
}

proof fn each_is_lighter(kinds: [Kind]) {
  require every kind in kinds { kind.is_sound() }
  claim weight_of_all(kinds) >= 0
    and every kind in kinds { weight_of(kind.lots) <= weight_of_all(kinds) }

  prove every kind in kinds { weight_of(kind.lots) >= 0 }
}

// The first lot with a whole bundle, or one past the last if none has.
spec fn pick_of(lots: [Lot], copies: Int) -> Int {
  lots.find_where(lot => lot.count >= copies) else lots.size
}

spec fn without_bundle(lots: [Lot], copies: Int) -> [Lot] {
  at = pick_of(lots, copies)
  lot = lots.get(at) else return lots
  lots[..at] + [Lot { shift: lot.shift, count: lot.count - copies }] + lots[at + 1..]
}

// If no member is picked by a whole bundle of the groups, that many pick nothing.
proof fn gives_a_bundle(lots: [Lot], members: [Entry], left: Int, copies: Int) {
  require are_lots_of(lots, members, left), copies >= 1, (members.size + 1) * (copies - 1) < left

  spec rest = without_bundle(lots, copies)
  spec picked = shift_at(members, pick_of(lots, copies))
  claim are_lots_of(rest, members, left - copies) and weight_of(rest) >= 0
  claim weight_of(rest) == weight_of(lots) - copies * picked.weight
  claim value_of(rest) == value_of(lots) - copies * picked.value

  if pick_of(lots, copies) == lots.size { prove count_of(lots) <= lots.size * (copies - 1) }
}

proof fn none_is_left(lots: [Lot]) {
  require count_of(lots) <= 0, every lot in lots { lot.count >= 0 }
  claim weight_of(lots) == 0 and value_of(lots) == 0

  prove every lot in lots { lot.count == 0 }
}

// Whether each entry is its own item, and has a lot that's within its limit.
spec fn are_numbered(entries: [Entry], lots: [Lot]) -> Bool {
  lots.size == entries.size and every at, entry in entries {
    entry.item == at and lots[at].shift == shift_of(entry) and 0 <= lots[at].count <= entry.limit
  }
}

spec fn Draft.is_sound(self) -> Bool {
  are_numbered(@entries, @lots)
    and is_laid_out(@entries.size, @loose_count, @groups)
    and every group in @groups { count_of(@lots[group.start..group.end]) <= 1 }
}

spec fn Draft.has_added(self, before: Draft, lots: [Lot]) -> Bool {
  @capacity == before.capacity
    and weight_of(@lots) == weight_of(before.lots) + weight_of(lots)
    and value_of(@lots) == value_of(before.lots) + value_of(lots)
}

spec fn counts_of(lots: [Lot]) -> [Int] { lots.map(lot => lot.count) }

proof fn lots_make_a_rival(draft: Draft) {
  require draft.is_sound()

  spec (entries, rival) = (draft.entries, counts_of(draft.lots))
  claim weight_in(entries, rival) == weight_of(draft.lots)
  claim value_in(entries, rival) == value_of(draft.lots)
  claim every group in draft.groups { copies_in(entries[group.start..group.end], rival) <= 1 } by {
    lots_are_taken(entries, draft.lots, group.start, group.end)
  }
}

proof fn lots_are_taken(entries: [Entry], lots: [Lot], start: Int, end: Int) {
  require are_numbered(entries, lots), 0 <= start <= end <= entries.size
  decreases end - start
  claim copies_in(entries[start..end], counts_of(lots)) == count_of(lots[start..end])
  claim weight_in(entries[start..end], counts_of(lots)) == weight_of(lots[start..end])
  claim value_in(entries[start..end], counts_of(lots)) == value_of(lots[start..end])

  if end > start { lots_are_taken(entries, lots, start, end - 1) }
}
