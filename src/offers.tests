import ./counts { Counts }
import ./rules { Rules, roles_of }

// The rows of the cells that are offered for a small count in a table of two long columns. Rows
// further down are cheaper, but only those from `first_free` on may be blanked, besides its own.
fn offered_rows(row: Int, span: Size, first_free: Int = 0) -> List<Int>? {
  var rows = List.filled_by(20, r => List.filled(2, 50 - r))
  rows[row][0] = 1
  mandatory = List.filled_by(first_free, r => Cell { row: r, column: 1 })
  rules = Rules { threshold: 5, margin: 3, mandatory: mandatory.filter(cell => cell.row != row) }
  counts = Counts(rows)
  var draft = Draft(counts.grid(), roles_of(counts, rules), [:sensitive, :settled])
  var router = Router(22)
  prices = Prices(counts, rules.goal)
  offer = try best_offer(edit draft, edit router, prices, Cell { row, column: 0 }, span, 0, 3)
  offer.map(cell => cell.row)
}

test "an offer comes from the rows around its cell, and as many of them at the table's edge" {
  expect offered_rows(10, 5) == [10, 12, 12]
  expect offered_rows(0, 5) == [0, 4, 4]
  expect offered_rows(19, 5) == [18, 18, 19]
  expect offered_rows(10, 20) == [10, 19, 19]
}

test "the search widens until there's an offer, or no rows are left" {
  expect offered_rows(0, 5, first_free: 7) == [0, 9, 9]
  expect offered_rows(0, each(1, 5), first_free: 19) == [0, 19, 19]
  expect offered_rows(0, each(1, 5), first_free: 20) is none
}
