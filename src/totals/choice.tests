import random
import ./tables { Total }
import ./terms { roles_of }
import ../cheapest { Loss, keeps_margins, least_loss, total_loss }
import ../counts { Counts }
import ../draft { Draft }
import ../rules { Goal, cells_with }

const usual = Rules { threshold: 5, margin: 4 }

// A line for each row of the grid, with an x for each blank.
fn pattern(rows: [List<Int>], rules: Rules = usual, mandatory_totals: [Total] = []) -> List<Text> {
  bordered = Bordered(Counts(rows))
  board = choose_blanks(bordered, roles_of(bordered, rules, mandatory_totals), rules)
  board.cells.map(row => row.map(shown => if shown is none { "x" } else { "." }).join(""))
}

test "a small total is covered by the smallest other that may be blank" {
  rows: List<List<Int>> = [[1, 2], [40, 50], [20, 30]]
  expect pattern(rows) == ["xxx", "...", "xxx", "..."]
  expect pattern(rows, usual, [:row(2)]) == ["xxx", "xxx", "...", "..."]
}

test "a larger total is chosen if it brings fewer cells with it" {
  rows: List<List<Int>> = [[1, 0], [20, 30], [3, 190]]
  expect pattern(rows) == ["x.x", "...", "x.x", "..."]
}

test "no total goes where cells can do the job, however many that takes" {
  rows: List<List<Int>> = [[1, 900, 0], [0, 900, 900], [900, 0, 900]]
  zeros = [Cell { row: 0, column: 2 }, Cell { row: 1, column: 0 }, Cell { row: 2, column: 1 }]
  rules = Rules { ..usual, mandatory: zeros, effort: each(0, 1_000_000) }
  expect pattern(rows, rules) == ["xx..", ".xx.", "x.x.", "...."]
}

// A total's place in the grid holds the people who aren't in it.
fn loss_at(cell: Cell, bordered: Bordered, goal: Goal) -> Loss {
  count = bordered.grid.rows[cell.row][cell.column]
  is_total = bordered.is_border(cell)
  Loss.of_blank(if is_total { bordered.total - count } else { count }, goal, is_total)
}

// One row is small. Where many cells are mandatory, other rows need their totals blank too.
test "the blanks have the fewest totals, and cost little more than the best that there are" {
  set_time_limit(120s)
  (margin, goal, one_in) = (each(4, 15), each(Goal.all), each(1_000, 4, 2))
  var rng = random.new(1), chosen_total = 0, best_total = 0, best_count = 0, fewest_count = 0
  var tried = 0
  while tried < 100 {
    rows =
      List.filled_by(5, row => List.filled_by(3, _ => rng.below(if row == 0 { 2 } else { 30 })))
    mandatory = List
      .filled_by(12, i => Cell { row: 1 + i / 3, column: i % 3 })
      .filter(cell => rows[cell.row][cell.column] >= 5 and rng.below(one_in) == 0)
    rules = Rules { threshold: 5, margin, goal, mandatory }
    bordered = Bordered(Counts(rows))
    roles = roles_of(bordered, rules, [])
    var draft = Draft(bordered.grid, roles, [:sensitive, :settled, :optional])
    if not keeps_margins(edit draft, margin) { continue }
    tried += 1

    board = choose_blanks(bordered, roles, rules)
    optional = cells_with(roles, :optional).sorted_by(cell => not bordered.is_border(cell))
    extras = optional.filter(cell => board.cells[cell.row][cell.column] is none)
    chosen = total_loss(extras.map(cell => loss_at(cell, bordered, goal)))
    undecided = optional.map(cell => (cell, loss_at(cell, bordered, goal)))
    best = least_loss(edit draft, margin, undecided, chosen)
    chosen_total += chosen.by_goal
    best_total += best.by_goal
    if chosen == best { best_count += 1 }
    if chosen.totals == best.totals { fewest_count += 1 }
  }

  expect fewest_count == 100
  expect chosen_total * 100 <= best_total * 104
  expect best_count >= 85
}
