// Blanks the small counts in a two-way table, and enough other cells that the totals can't be used
// to recover them.

pub module

import ./src/published
import ./src/refusal

pub type Cell = published.Cell
pub type Published = published.Published
pub type Refusal = refusal.Refusal
