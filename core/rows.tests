type Cell = Int where 0 <= it <= 99
type Step = Int where 1 <= it <= 6

test "offering many copies matches offering them one at a time" (
  cells: List<Cell>,
  cost: Step,
  gain: Cell,
  limit: Step,
) {
  var fast = cells.map(Int), plain = cells.map(Int), spare = List.filled(cells.size, 0)
  offer_many(edit fast, edit spare, cost, gain, limit)
  for _ in 0..limit { offer(edit plain, cost, gain) }
  expect fast == plain
}
