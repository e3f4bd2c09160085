// What an attempt may use before it gives up. Its time is counted as work, so that every machine
// refuses the same problems.
//
// A unit of work takes roughly 10 ns. That's one change in a search's front, or one sum in a list
// or a window. The rates for everything else are all here.

pub data Budget {
  work: i128,
  bytes: Size,
  // The most cells in a search's table of residues.
  residues: Size,
  // The longest list of moves, or of bundles of their copies.
  bundles: Int,
  // How many times in all a residue may be offered a bundle. Those don't count as work.
  residue_offers: i128 = i128.max_value(),
}

pub data GaveUp {}

// Merging, for each entry.
pub const work_per_merge = 16

// Shuffling the filler's top-ups and going over them, for each one.
pub const work_per_top_up = 4

// Sorting a bundle, and offering it to each round's lists of sums.
pub const work_per_bundle = 16

// A unit of work takes about as long as this many of a table's cells, of a bit set's words, or of
// offers to a residue.
pub const cells_per_work = 4
pub const words_per_work = 8
pub const offers_per_work = 8

// A limit that mustn't stop a quick attempt goes by how quick one can be. At best, one unit's time
// is enough for this many listed sums, or for this many offers to a residue.
pub const most_sums_per_work = 4
pub const most_offers_per_work = 48
