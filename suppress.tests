import random
import ./src/cases { Case, with_mandatory }
import ./src/model { are_exactly, possible_values, ways_home }

const corner = Cell { row: 0, column: 0 }
const usual = Rules { threshold: 5, margin: 3 }
const sensitive_zeros = Rules { threshold: 5, margin: 2, is_zero_sensitive: true }

// A line for each entry in the audit.
fn audit_lines(rows: [List<Int>], rules: Rules) -> List<Text> {
  protect(rows, rules).private_audit.map(blank => {
    note = if blank.is_sensitive { ", sensitive" } else { "" }
    "({blank.cell.row}, {blank.cell.column}) {blank.range.low} to {blank.range.high}{note}"
  })
}

// The counts of the cells that are only blank to protect others, row by row.
fn extras(rows: [List<Int>], rules: Rules) -> List<Int> {
  protect(rows, rules).private_audit
    .filter(blank => not blank.is_sensitive)
    .map(blank => blank.count)
}

// The refusal's message, or the grand total if there's no refusal.
fn message(rows: [List<Int>], rules: Rules) -> Text {
  "{protect(rows, rules).table.total}" catch refusal { "{refusal}" }
}

// It also checks that asking for them changes nothing else.
fn percentages_for(rows: [List<Int>]) -> Percentages {
  rules = Rules { threshold: 5, margin: 4 }
  (protected, percentages) = protect_with_percentages(rows, rules)
  expect protected == protect(rows, rules)
  percentages
}

// The table with its rows and columns rotated, so that the order of a search can't settle a tie.
fn rotated(rows: [List<Int>], down: Int, across: Int) -> List<List<Int>> {
  (rows[down..] + rows[..down]).map(row => row[across..] + row[..across])
}

// What the goal counts of some extra blanks, and then what breaks a tie.
fn loss(counts: [Int], goal: Goal) -> (Int, Int) {
  match goal {
    :fewest_cells => (counts.size, counts.sum())
    :fewest_people => (counts.sum(), counts.size)
  }
}

test "a small count is hidden in a rectangle" {
  protected = protect([[2, 10], [7, 30]], usual)
  expect protected.table.cells == [[none, none], [none, none]]
  expect protected.private_audit[..2] == [
    Blank { cell: corner, count: 2, is_sensitive: true, range: Range { low: 0, high: 9 } },
    Blank {
      cell: Cell { row: 0, column: 1 },
      count: 10,
      is_sensitive: false,
      range: Range { low: 3, high: 12 },
    },
  ]
}

test "the margin may be met exactly, but not missed" {
  rows: List<List<Int>> = [[2, 10], [7, 30]]
  expect protect(rows, Rules { ..usual, margin: 9 }).private_audit[0].range.width() == 9
  expect protect(rows, Rules { ..usual, margin: each(10, Int.max_value()) }) fails :unprotectable(
    Shortfall { cell: corner, widest: Range { low: 0, high: 9 } }
  )
}

test "a table with one row or one column gives every cell away" {
  rows = each<List<List<Int>>>([[2, 10, 20]], [[2], [10], [20]], [[2]])
  expect protect(rows, usual) fails :unprotectable(Shortfall {
    cell: corner,
    widest: Range { low: 2, high: 2 },
  })
}

test "mandatory cells can leave no way to protect a table" {
  expect protect([[2, 10], [7, 30]], Rules {
    ..usual,
    mandatory: [Cell { row: 1, column: 1 }],
  }) fails :unprotectable(Shortfall { cell: corner, widest: Range { low: 2, high: 2 } })
}

test "a refusal names the first cell that can't be protected" {
  expect protect([[2, 10, 20], [0, 0, 1], [1, 0, 0]], Rules {
    ..usual,
    margin: 2,
  }) fails :unprotectable(Shortfall {
    cell: Cell { row: 1, column: 2 },
    widest: Range { low: 0, high: 1 },
  })
}

test "input with several faults is refused for the first" {
  outside = Cell { row: 0, column: 2 }
  bad = Rules { threshold: 0, margin: 0, mandatory: [outside, corner] }
  most = Int.max_value()
  expect protect([[2, 10], [-1]], bad) fails :uneven_row(1)
  expect protect([[2, -1], [most]], bad) fails :negative_count(Cell { row: 0, column: 1 })
  expect protect([[2, most], [-1]], bad) fails :total_too_large

  rows: List<List<Int>> = [[2, 10]]
  expect protect(rows, bad) fails :threshold_below_one
  expect protect(rows, Rules { ..bad, threshold: 5 }) fails :margin_below_one
  expect protect(rows, Rules {
    ..usual,
    mandatory: [outside, corner],
  }) fails :mandatory_outside_table(outside)

  expect protect(rows, Rules {
    ..usual,
    mandatory: [corner, outside],
  }) fails :mandatory_is_sensitive(corner)
}

test "an empty table has nothing to hide" {
  expect protect([], usual).private_audit == []
  expect protect([[], []], usual).table.row_totals == [0, 0]
}

const causes: List<List<Int>> = [[2, 0, 30], [9, 8, 40], [50, 60, 70]]

test "a mandatory zero is shown, and isn't counted on as protection" {
  rules = with_mandatory(sensitive_zeros, [(0, 1)])
  expect protect(causes, rules).table.cells[0][1] == 0
  expect audit_lines(causes, rules)
    == ["(0, 0) 0 to 11, sensitive", "(0, 2) 21 to 32", "(1, 0) 0 to 11", "(1, 2) 38 to 49"]
}

test "a zero that isn't marked is sensitive" {
  expect audit_lines(causes, sensitive_zeros)
    == ["(0, 0) 0 to 2, sensitive", "(0, 1) 0 to 2, sensitive", "(1, 0) 9 to 11", "(1, 1) 6 to 8"]
}

test "a refusal passes over a mandatory zero, to the first mandatory cell that's wrong" {
  expect protect(causes, with_mandatory(sensitive_zeros, [
    (0, 1),
    (0, 0),
  ])) fails :mandatory_is_sensitive(corner)
  expect protect(causes, with_mandatory(sensitive_zeros, [
    (0, 1),
    (3, 0),
    (0, 0),
  ])) fails :mandatory_outside_table(Cell { row: 3, column: 0 })
}

test "showing a zero can leave no way to protect a table" {
  expect protect([[2, 0], [9, 8]], with_mandatory(sensitive_zeros, [(0, 1)])) fails :unprotectable(
    Shortfall { cell: corner, widest: Range { low: 2, high: 2 } }
  )
}

test "marking one zero doesn't show another" {
  rows: List<List<Int>> = [[0, 0, 12], [9, 8, 40]]
  rules = with_mandatory(sensitive_zeros, [(0, 0)])
  expect protect(rows, rules).table.cells[0] == [some(0), none, none]
  expect audit_lines(rows, rules)
    == ["(0, 1) 0 to 8, sensitive", "(0, 2) 4 to 12", "(1, 1) 0 to 8", "(1, 2) 40 to 48"]
}

test "a row of zeros is shown if they're all mandatory, and refused if only some are" {
  rows: List<List<Int>> = [[0, 0], [3, 20], [40, 50]]
  both = with_mandatory(sensitive_zeros, [(0, 0), (0, 1)])
  expect protect(rows, both).table.cells[0] == [some(0), some(0)]
  expect audit_lines(rows, both)
    == ["(1, 0) 0 to 23, sensitive", "(1, 1) 0 to 23", "(2, 0) 20 to 43", "(2, 1) 47 to 70"]

  expect protect(rows, with_mandatory(sensitive_zeros, [(0, 0)])) fails :unprotectable(Shortfall {
    cell: Cell { row: 0, column: 1 },
    widest: Range { low: 0, high: 0 },
  })
}

test "a mandatory zero needs no margin, and may be listed twice" {
  protected = protect([[0, 7], [8, 9]], with_mandatory(sensitive_zeros, [(0, 0), (0, 0)]))
  expect protected.table.cells == [[some(0), some(7)], [some(8), some(9)]]
  expect protected.private_audit == []
}

test "a range is for a reader who doesn't know the threshold" {
  rows: List<List<Int>> = [[2, 500, 900], [700, 300, 400], [800, 600, 700]]
  expect audit_lines(rows, Rules { threshold: 5, margin: 4, goal: each(Goal.all) })
    == ["(0, 0) 0 to 502, sensitive", "(0, 1) 0 to 502", "(1, 0) 200 to 702", "(1, 1) 298 to 800"]
}

test "two blanks may be seen to hold few people between them" {
  rows: List<List<Int>> = [[2, 2, 40], [20, 30, 40], [50, 60, 70]]
  rules = Rules { threshold: 5, margin: 4, goal: each(Goal.all) }
  table = protect(rows, rules).table
  expect table.cells[0] == [none, none, some(40)] and table.row_totals[0] == 44
  expect audit_lines(rows, rules) == [
    "(0, 0) 0 to 4, sensitive",
    "(0, 1) 0 to 4, sensitive",
    "(1, 0) 18 to 22",
    "(1, 1) 28 to 32",
  ]
}

test "a total is shown even if it describes one person" {
  rows: List<List<Int>> = [[1, 0], [20, 30], [40, 50]]
  rules = Rules { threshold: 5, margin: 1, goal: each(Goal.all) }
  expect protect(rows, rules).table.row_totals == [1, 50, 90]
  expect audit_lines(rows, rules)
    == ["(0, 0) 0 to 1, sensitive", "(0, 1) 0 to 1", "(1, 0) 20 to 21", "(1, 1) 29 to 30"]
}

test "with a threshold of 1, only a zero can be sensitive" {
  rows: List<List<Int>> = [[0, 1], [2, 3]]
  rules = Rules { threshold: 1, margin: 1, goal: each(Goal.all) }
  expect audit_lines(rows, rules) == []
  expect audit_lines(rows, Rules { ..rules, is_zero_sensitive: true })
    == ["(0, 0) 0 to 1, sensitive", "(0, 1) 0 to 1", "(1, 0) 1 to 2", "(1, 1) 3 to 4"]
  expect protect(rows, Rules { ..rules, margin: 2, is_zero_sensitive: true }) fails :unprotectable(
    Shortfall { cell: corner, widest: Range { low: 0, high: 1 } }
  )
}

test "no extra blank is needed if there are no small counts, or they hide each other" {
  expect extras([[0, 5], [6, 7]], usual) == []
  expect extras([[2, 3, 50], [3, 2, 60], [70, 80, 90]], usual) == []
}

test "the goal decides between few cells and few people" {
  rows: List<List<Int>> = [[1, 5, 90], [91, 6, 7], [9, 92, 8]]
  expect extras(rows, usual) == [5, 91, 6]
  expect extras(rows, Rules { ..usual, goal: :fewest_people }) == [5, 6, 7, 9, 8]
}

test "of two choices with as many people, the one with fewer cells wins" {
  rules = Rules { ..usual, goal: :fewest_people }
  (down, across) = (each(0..4), each(0..4))

  // Five cells and three hold 25 people each, and the search comes to the five first.
  tied: List<List<Int>> = [[1, 5, 99, 12], [99, 5, 5, 99], [5, 99, 5, 99], [8, 99, 99, 5]]
  expect extras(rotated(tied, down, across), rules).sorted() == [5, 8, 12]

  // One person outweighs two cells.
  untied: List<List<Int>> = [[1, 5, 99, 13], [99, 5, 5, 99], [5, 99, 5, 99], [8, 99, 99, 5]]
  expect extras(rotated(untied, down, across), rules) == [5, 5, 5, 5, 5]
}

test "of two choices with as many cells, the one with fewer people wins" {
  rows = rotated([[1, 50, 50], [50, 50, 50], [50, 49, 50]], each(0..3), each(0..3))
  expect extras(rows, usual).sorted() == [49, 50, 50]
}

test "a lone small count gets the very best cycle, by the goal and then by the other" {
  set_time_limit(120s)
  rules = Rules { threshold: 2, margin: 1, goal: each(Goal.all) }
  var rng = random.new(1)
  for _ in 0..300 {
    var rows = List.filled_by(4, _ => List.filled_by(4, _ => [2, 2, 3, 5, 20][rng.below(5)]))
    rows[0][0] = 1
    losses = ways_home(rows, 0, [1, 2, 3], [1, 2, 3]).map(way => loss(way, rules.goal))
    expect losses.min() == loss(extras(rows, rules), rules.goal)
  }
}

test "a mandatory cell is passed over, though it's the cheapest" {
  rows: List<List<Int>> = [[1, 5, 50], [6, 7, 60]]
  expect extras(rows, usual) == [5, 6, 7]
  expect extras(rows, Rules { ..usual, mandatory: [Cell { row: 1, column: 1 }] }) == [50, 6, 60]
}

test "one rectangle with enough room is preferred to several small ones" {
  expect extras([[1, 5, 5, 5, 40], [50, 5, 5, 5, 60]], Rules { ..usual, margin: 15 })
    == [40, 50, 60]
}

test "several rectangles are combined if no single one has enough room" {
  expect extras([[1, 5, 6, 7], [50, 8, 9, 10]], Rules { ..usual, margin: 12 }) == [5, 6, 50, 8, 9]
}

test "a blank that later ones make needless is shown again" {
  expect extras([[1, 5, 6, 7], [50, 8, 9, 10]], Rules { ..usual, margin: 14 }) == [6, 7, 50, 9, 10]
}

test "a blank that a trade makes needless is shown again" {
  rows: List<List<Int>> = [[13, 3, 11, 38, 32], [20, 38, 24, 9, 3], [14, 17, 35, 0, 21]]
  rules = Rules { threshold: 5, margin: 40, goal: :fewest_people, effort: 500 }
  expect extras(rows, rules) == [13, 32, 38, 14, 21]
  Case { rows, rules }.check_by_flow()
}

test "the counts may add up to the largest Int" {
  huge = (Int.max_value() - 1) / 3
  rules = Rules { ..usual, margin: huge + 1, goal: each(Goal.all) }
  protected = protect([[1, huge], [huge, huge]], rules)
  expect protected.table.total == Int.max_value()
  expect protected.private_audit[0].range == Range { low: 0, high: huge + 1 }
}

test "every answer agrees with a reader who tries every table" (seed: u64) {
  set_time_limit(120s)
  case = Case(seed)
  protected = protect(case.rows, case.rules) catch refusal {
    :unprotectable(shortfall) = refusal else panic("{refusal}")
    all_allowed = case.cells().filter(cell => not case.rules.mandatory.has(cell))
    values = possible_values(case.with_blanks(all_allowed))[shortfall.cell]
    expect are_exactly(values, shortfall.widest.low, shortfall.widest.high)
    expect case.is_small(shortfall.cell) and values.size <= case.rules.margin
    return
  }

  blanks = protected.private_audit.map(blank => blank.cell)
  expect protected.table == case.with_blanks(blanks)
  expect blanks == case.cells().filter(cell => blanks.has(cell))
  expect not blanks.any(cell => case.rules.mandatory.has(cell))
  expect case.is_safe(blanks)
  expect blanks.all(cell => not case.is_safe(blanks.filter(other => other != cell)))

  values = possible_values(protected.table)
  for blank in protected.private_audit {
    expect are_exactly(values[blank.cell], blank.range.low, blank.range.high)
    expect blank.count == case.rows[blank.cell.row][blank.cell.column]
    expect blank.is_sensitive == case.is_small(blank.cell)
  }
}

test "larger tables are protected or refused, whatever the size of their counts" (seed: u64) {
  set_time_limit(120s)
  var rng = random.new(seed)
  height = 2 + rng.below(9)
  width = 2 + rng.below(9)
  largest = [10, 100, 100_000, Int.max_value() / (height * width)][rng.below(4)]
  rows = List.filled_by(height, _ => List.filled_by(width, _ => rng.below(largest)))
  var case = Case {
    rows,
    rules: Rules {
      threshold: 1 + largest / 10,
      margin: 1 + rng.below(largest),
      goal: Goal.all[rng.below(2)],
      effort: 5_000,
    },
  }

  case.rules.mandatory = case.draw_mandatory(edit rng, 5)
  case.check_by_flow()
}

// A margin as large as a count takes several cycles, so these have many trades, kept and undone.
test "no blank is needless, wherever the effort runs out" (seed: u64) {
  set_time_limit(120s)
  var rng = random.new(seed)
  height = 5 + rng.below(5)
  width = 5 + rng.below(5)
  var case = Case {
    rows: List.filled_by(height, _ => List.filled_by(width, _ => rng.below(40))),
    rules: Rules {
      threshold: 3 + rng.below(4),
      margin: 1 + rng.below(60),
      is_zero_sensitive: rng.below(4) == 0,
      goal: Goal.all[rng.below(2)],
      effort: [0, rng.below(5_000), 200_000_000][rng.below(3)],
    },
  }

  case.rules.mandatory = case.draw_mandatory(edit rng, 8)
  case.check_by_flow()
}

test "a reader who knows the mandatory zeros can't narrow any sensitive cell" (seed: u64) {
  set_time_limit(120s)
  Case.with_known_zeros(seed).check_by_flow()
}

test "if every zero is mandatory, it makes no difference whether zeros are sensitive" (seed: u64) {
  set_time_limit(120s)
  var case = Case.with_known_zeros(seed)
  case.rules.mandatory = case.zeros()
  plain = Case { ..case, rules: Rules { ..case.rules, is_zero_sensitive: false } }
  expect case.answer() == plain.answer()
}

test "sorting a table can change its blanks, unless all that it showed is marked" {
  rules = Rules { threshold: 5, margin: 4 }
  sorted: List<List<Int>> = [[2, 24, 37], [25, 16, 32], [19, 22, 20]]
  expect protect([[2, 24, 37], [19, 22, 20], [25, 16, 32]], rules).table.cells
    == [[none, none, 37], [none, none, 20], [25, 16, 32]]
  expect protect(sorted, rules).table.cells[2][0] == 19

  again = with_mandatory(rules, [(0, 2), (1, 0), (1, 1), (1, 2), (2, 2)])
  expect audit_lines(sorted, Rules { ..again, goal: each(Goal.all) })
    == ["(0, 0) 0 to 21, sensitive", "(0, 1) 5 to 26", "(2, 0) 0 to 21", "(2, 1) 20 to 41"]
}

test "a second release that marks all that the first showed has its blanks and ranges" (seed: u64) {
  set_time_limit(120s)
  var rng = random.new(seed)
  (height, width) = (2 + rng.below(20), 2 + rng.below(6))
  var case = Case {
    rows: List.filled_by(height, _ => List.filled_by(width, _ => rng.below(40))),
    rules: Rules { threshold: 5, margin: 1 + rng.below(20), is_zero_sensitive: rng.below(2) == 0 },
  }

  case.rules.mandatory = case.draw_mandatory(edit rng, 10)
  first = protect(case.rows, case.rules) catch _ { return }
  var rows = List.filled_by(height, row => row), columns = List.filled_by(width, column => column)
  rng.shuffle(edit rows)
  rng.shuffle(edit columns)
  second = protect(rows.map(row => columns.map(column => case.rows[row][column])), Rules {
    ..case.rules,
    mandatory: case.cells().filter(cell => {
      first.table.cells[rows[cell.row]][columns[cell.column]] is not none
    }),
    goal: Goal.all[rng.below(2)],
    effort: [0, 500, 1_000_000][rng.below(3)],
  })

  moved_back = second.private_audit.map(blank => Blank {
    ..blank,
    cell: Cell { row: rows[blank.cell.row], column: columns[blank.cell.column] },
  })

  expect moved_back.sorted_by(blank => blank.cell) == first.private_audit
}

test "a lone small count gets the cheapest blanks, however far off they are" {
  var rows: List<List<Int>> = List.filled(3_000, [50, 50])
  rows[0] = [1, 50]
  rows[2_999] = [10, 10]
  expect audit_lines(rows, usual)
    == ["(0, 0) 0 to 11, sensitive", "(0, 1) 40 to 51", "(2999, 0) 0 to 11", "(2999, 1) 9 to 20"]
}

// The 9,997 small counts are just few enough for 5,000 lines, so long as the zeros aren't counted.
test "the whole table is searched until there are very many small counts, either way up" {
  set_time_limit(120s)
  var rows: List<List<Int>> = List.filled(5_000, [50, 50, 2, 3, 0])
  rows[0] = [1, 50, 0, 0, 0]
  rows[4_999] = [10, 10, 0, 0, 0]
  is_wide = each(false, true)
  if is_wide {
    rows = List.filled_by(5, column => rows.map(row => row[column]))
  }

  var case = Case { rows, rules: sensitive_zeros }
  case.rules.mandatory = case.zeros()
  expect extras(case.rows, case.rules).sorted() == [10, 10, 50]
}

test "a table of 500 districts gets the fewest extra blanks that it could" {
  set_time_limit(120s)
  var rng = random.new(1)
  rows = List.filled_by(500, _ => List.filled_by(12, _ => 1 + rng.below(200)))
  lone_count = rows.count(row => row.count(count => count < 5) == 1)

  // A row with just one small count needs another blank, so no choice could have fewer.
  expect extras(rows, Rules { ..usual, effort: 1_000_000 }).size == lone_count
}

test "a table of a million cells gets the fewest extra blanks that it could" {
  set_time_limit(120s)
  rows = List.filled_by(1_000, r => List.filled_by(1_000, c => if r == c { 1 } else { 50 }))

  // Each row needs one, and one each is enough if the rows pair up.
  expect extras(rows, usual).size == 1_000
}

test "no refusal's message gives a count, so each is the same for other counts" {
  (small, large) = each((2, 10), (4, 7_777))
  second = Cell { row: 0, column: 1 }
  expect message([[small, large]], usual)
    == "no blanks can give the cell at row 0, column 0 its margin"
  expect message([[small, large], [large]], usual) == "row 1 isn't the same length as row 0"
  expect message([[small, -large]], usual) == "the count at row 0, column 1 is negative"
  expect message([[large, Int.max_value() - small]], usual)
    == "the counts add up to more than 9223372036854775807"
  expect message([[small, large]], Rules { ..usual, threshold: 0 })
    == "the threshold has to be at least 1"
  expect message([[small, large]], Rules { ..usual, margin: 0 })
    == "the margin has to be at least 1"
  expect message([[small], [large]], Rules { ..usual, mandatory: [second] })
    == "the mandatory cell at row 0, column 1 isn't in the table"
  expect message([[large, small]], Rules { ..usual, mandatory: [second] })
    == "the cell at row 0, column 1 is both mandatory and sensitive"
}

test "the percentages of a row, and of the column totals, add up to 100" {
  expect percentages_for([[10, 10, 10], [20, 30, 50]])
    == Percentages { cells: [[34, 33, 33], [20, 30, 50]], column_totals: [23, 31, 46] }
  expect percentages_for([[5, 5, 5, 5, 5, 5]])
    == Percentages { cells: [[17, 17, 17, 17, 16, 16]], column_totals: [17, 17, 17, 17, 16, 16] }
}

test "a row whose total is 0 has no percentages, and any other zero is 0 percent" {
  expect percentages_for([[5, 995], [0, 0], [0, 7]])
    == Percentages { cells: [[1, 99], [none, none], [0, 100]], column_totals: [0, 100] }
}

test "a blank has no percentage" {
  expect percentages_for([[2, 40, 8], [18, 64, 9], [11, 36, 3]]) == Percentages {
    cells: [[none, 80, none], [20, 70, 10], [none, 72, none]],
    column_totals: [16, 73, 11],
  }
}

test "the percentages are exact when the counts add up to the largest Int" {
  third = 3_074_457_345_618_258_602
  expect percentages_for([[third, third, third + 1]])
    == Percentages { cells: [[33, 33, 34]], column_totals: [33, 33, 34] }
}

test "an empty table has empty lines of percentages" {
  expect percentages_for([]) == Percentages { cells: [], column_totals: [] }
  expect percentages_for([[], []]) == Percentages { cells: [[], []], column_totals: [] }
}

test "how a share is rounded doesn't give away the blank beside it" {
  // By the true counts, the 42 would get 77 only when the corner is 4.
  hidden = each(1..5)
  rows: List<List<Int>> = [[hidden, 42, 13 - hidden], [18, 64, 9], [14 - hidden, 29, hidden]]
  expect percentages_for(rows).cells == [[none, 76, none], [20, 70, 10], [none, 67, none]]
}

test "asking for percentages changes no refusal" {
  expect protect_with_percentages([[1, 2], [20, 30], [40, 50]], Rules {
    ..usual,
    margin: 4,
  }) fails :unprotectable(Shortfall { cell: corner, widest: Range { low: 0, high: 3 } })

  expect protect_with_percentages([[1], [Int.max_value()]], usual) fails :total_too_large
}
