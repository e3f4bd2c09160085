// What each way of solving a catalog gives back.

import ./catalog { Catalog }
import ./rival { value_in }

// `counts` says how many to take of each entry, and hasn't been audited yet. No selection is worth
// more than `upper_bound`, though this one may be worth less.
pub data Found { counts: List<Int>, upper_bound: Int }

// Which of several selections that are as valuable and as light has to be found. Finding any is
// less affected by the items' order.
pub type Ties = as_table | any

// Whether the bound that was found holds for the rival.
pub spec fn bounds(found: Found, catalog: Catalog, rival: [Int]) -> Bool {
  value_in(catalog.entries, rival) <= found.upper_bound
}
