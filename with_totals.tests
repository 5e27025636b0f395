import random
import ./src/cases { with_mandatory }
import ./src/model { are_exactly }
import ./src/totals/cases as drawn { Case, value_at }
import ./src/totals/model as readers { all_fillings }
import ./suppress { Cell, Goal, Range }

const usual = Rules { threshold: 5, margin: 4 }
const sensitive_zeros = Rules { ..usual, is_zero_sensitive: true }
const corner = Cell { row: 0, column: 0 }

// A line for each entry in the audit. A star marks those that are sensitive.
fn audit_lines(rows: [List<Int>], rules: Rules, mandatory_totals: [Total] = []) -> List<Text> {
  protect(rows, rules, mandatory_totals).private_audit.map(blank => {
    name = match blank.place {
      :cell(cell) => "({cell.row}, {cell.column})"
      :total(:row(row)) => "R{row}"
      :total(:column(column)) => "C{column}"
    }

    star = if blank.is_sensitive { "*" } else { "" }
    "{name}{star} {blank.range.low}-{blank.range.high}"
  })
}

fn unprotectable(place: Place, low: Int, high: Int) -> Refusal {
  :unprotectable(Shortfall { place, widest: Range { low, high } })
}

// The refusal's message, or the grand total if there's no refusal.
fn message(rows: [List<Int>], rules: Rules, mandatory_totals: [Total] = []) -> Text {
  "{protect(rows, rules, mandatory_totals).table.total}" catch refusal { "{refusal}" }
}

// A line for each row, and then one for the column totals. A dash is for no percentage.
fn percentage_lines(
  rows: [List<Int>],
  rules: Rules = usual,
  mandatory_totals: [Total] = [],
) -> List<Text> {
  (protected, percentages) = protect_with_percentages(rows, rules, mandatory_totals)
  expect protected == protect(rows, rules, mandatory_totals)
  (percentages.cells + [percentages.column_totals]).map(line => {
    line.map(given => if given is some(percentage) { "{percentage}" } else { "-" }).join(" ")
  })
}

const village: List<List<Int>> = [[1, 2], [20, 30], [40, 50]]

test "a small total is blank, and so is another to cover it" {
  expect suppress.protect(village, usual) fails :unprotectable(_)
  expect audit_lines(village, usual)
    == ["(0, 0)* 0-21", "(0, 1)* 0-32", "(1, 0) 0-21", "(1, 1) 0-32", "R0* 0-53", "R1 0-53"]

  protected = protect(village, usual)
  expect protected.private_audit.map(blank => blank.count) == [1, 2, 20, 30, 3, 50]
  expect protected.table == Table {
    cells: [[none, none], [none, none], [40, 50]],
    row_totals: [none, none, 90],
    column_totals: [61, 82],
    total: 143,
  }
}

test "a mandatory total stays visible, and can leave no way to protect a table" {
  expect audit_lines(village, usual, [:row(1)])
    == ["(0, 0)* 0-41", "(0, 1)* 0-52", "(2, 0) 0-41", "(2, 1) 0-52", "R0* 0-93", "R2 0-93"]

  both: List<Total> = [:row(1), :row(2)]
  expect protect(village, usual, both) fails unprotectable(:cell(corner), 0, 3)
  expect protect(village, Rules { ..usual, margin: 3 }, both) fails unprotectable(
    :total(:row(0)),
    3,
    3,
  )
}

test "two small totals cover each other, and others only go if cells can't do the job" {
  rows: List<List<Int>> = [[3, 0], [0, 4], [40, 50]]
  expect audit_lines(rows, with_mandatory(usual, [(0, 1), (1, 0)]))
    == ["(0, 0)* 0-7", "(1, 1)* 0-7", "(2, 0) 36-43", "(2, 1) 47-54", "R0* 0-7", "R1* 0-7"]
  expect audit_lines(rows, with_mandatory(usual, [(0, 1), (1, 0), (2, 0)]))
    == ["(0, 0)* 0-7", "(1, 1)* 0-7", "R0* 0-7", "R1* 0-7", "C0 40-47", "C1 50-57"]
}

test "totals can protect a cell, though none of them is small" {
  rows: List<List<Int>> = [[2, 30], [20, 40]]
  expect suppress.protect(rows, with_mandatory(usual, [(0, 1)])) fails :unprotectable(_)
  expect audit_lines(rows, with_mandatory(usual, [(0, 1)]))
    == ["(0, 0)* 0-22", "(1, 0) 0-22", "R0 30-52", "R1 40-62"]
}

test "a wider margin can take another row's total" {
  rows: List<List<Int>> = [[2, 30], [3, 45], [20, 60]]
  rules = Rules { ..with_mandatory(usual, [(0, 1), (1, 1), (2, 1)]), goal: each(Goal.all) }
  expect audit_lines(rows, rules) == ["(0, 0)* 0-5", "(1, 0)* 0-5", "R0 30-35", "R1 45-50"]
  expect audit_lines(rows, Rules { ..rules, margin: 6 })
    == ["(0, 0)* 0-25", "(1, 0)* 0-25", "(2, 0) 0-25", "R0 30-55", "R1 45-70", "R2 60-85"]
}

test "a table that needs no blank total is as it was without them" {
  rows: List<List<Int>> = [[2, 41, 12], [18, 64, 9], [11, 29, 3]]
  rules = Rules { ..usual, margin: 5 }
  expect audit_lines(rows, rules) == ["(0, 0)* 0-13", "(0, 2) 1-14", "(2, 0) 0-13", "(2, 2)* 1-14"]

  table = protect(rows, rules).table
  expect table.row_totals == [55, 91, 43] and table.column_totals == [31, 134, 24]
}

test "a single row is protected by its column totals" {
  expect audit_lines([[2, 30, 40]], usual) == ["(0, 0)* 0-32", "(0, 1) 0-32", "C0* 0-32", "C1 0-32"]
  expect protect([[2, 30, 40]], usual).table.row_totals == [72]
}

test "a total of 0 is sensitive when zeros are, unless readers know it" {
  rows: List<List<Int>> = [[0, 0], [20, 30]]
  expect audit_lines(rows, with_mandatory(sensitive_zeros, [(0, 0)]))
    == ["(0, 1)* 0-30", "(1, 1) 0-30", "R0* 0-30", "R1 20-50"]
  expect protect(rows, with_mandatory(sensitive_zeros, [(0, 0), (0, 1)])) == Protected {
    table: Table {
      cells: [[0, 0], [20, 30]],
      row_totals: [0, 50],
      column_totals: [20, 30],
      total: 50,
    },
    private_audit: [],
  }

  expect protect(rows, with_mandatory(sensitive_zeros, [(0, 0)]), [:row(0)]) fails unprotectable(
    :cell(Cell { row: 0, column: 1 }),
    0,
    0,
  )
}

test "a small grand total is refused, after bad input and before the margins are tried" {
  rows: List<List<Int>> = [[1, 0], [0, 3]]
  expect protect(rows, Rules { ..usual, margin: each(4, 99) }) fails :small_grand_total
  expect protect(rows, usual, [:row(0)]) fails :mandatory_total_is_sensitive(:row(0))
  expect protect(rows, usual, [:column(2)]) fails :mandatory_total_outside_table(:column(2))
  expect protect(rows, Rules { ..usual, margin: 0 }, [:row(0)]) fails :bad_input(:margin_below_one)
  expect protect([[1]], usual) fails :small_grand_total
}

test "a grand total that reaches the threshold may be all that's left to show" {
  rows: List<List<Int>> = [[1, 0], [0, 4]]
  expect audit_lines(rows, usual)
    == ["(0, 0)* 0-5", "(1, 1)* 0-5", "R0* 0-5", "R1* 0-5", "C0* 0-5", "C1* 0-5"]
  expect protect(rows, usual).table == Table {
    cells: [[none, 0], [0, none]],
    row_totals: [none, none],
    column_totals: [none, none],
    total: 5,
  }
}

test "the smallest tables' ranges have just the values that trying every table finds" (seed: u64) {
  set_time_limit(120s)
  var rng = random.new(seed)
  (height, width) = [(1, 1), (1, 4), (4, 1), (2, 2), (2, 3), (3, 2)][rng.below(6)]
  case = Case.draw(edit rng, Size(height), Size(width), 4)
  case.check()

  protected = protect(case.rows, case.rules, case.mandatory_totals) catch _ { return }
  fillings = all_fillings(protected.table)
  for blank in protected.private_audit {
    values = Set.of(fillings.map(rows => value_at(rows, blank.place)))
    expect are_exactly(values, blank.range.low, blank.range.high)
  }
}

test "larger tables are protected or refused, whatever the size of their counts" (seed: u64) {
  set_time_limit(120s)
  var rng = random.new(seed)
  (height, width) = (Size(1 + rng.below(7)), Size(1 + rng.below(7)))
  largest = [10, 40, 100_000, Int.max_value() / (height * width)][rng.below(4)]
  Case.draw(edit rng, height, width, largest).check()
}

test "the counts may add up to the largest Int" {
  third = (Int.max_value() - 7) / 3
  case = Case {
    rows: [[1, 2], [third, 2], [third, third], [0, 2]],
    rules: Rules {
      ..usual,
      margin: each(4, third, 2 * third, Int.max_value()),
      goal: each(Goal.all),
    },
  }

  expect protect(case.rows, case.rules).table.total == Int.max_value()
  case.check()
}

test "one more than the largest Int is refused, like any other bad counts" {
  expect protect([[1], [Int.max_value()]], usual) fails :bad_input(:total_too_large)
  expect protect([[1, 2], [3]], usual, [:row(7)]) fails :bad_input(:uneven_row(1))
}

test "an empty table has nothing to hide" {
  rules = Rules { ..usual, is_zero_sensitive: each(false, true) }
  expect protect([], rules).private_audit == []
  expect protect([[], []], rules, [:row(1)]).table.row_totals == [0, 0]
  expect protect([], rules, [:column(0)]) fails :mandatory_total_outside_table(:column(0))
}

test "a grand total of 0 is shown, so it leaves a sensitive zero no margin" {
  expect protect([[0, 0]], usual).private_audit == []
  expect protect([[0, 0]], sensitive_zeros) fails unprotectable(:cell(corner), 0, 0)
}

test "if no total is sensitive, what could be published without them is the same" (seed: u64) {
  set_time_limit(120s)
  var rng = random.new(seed)
  case = Case.draw(edit rng, Size(4 + rng.below(9)), Size(4 + rng.below(9)), 40)
  if case.places().any(place => place is :total(_) and case.is_small(place)) { return }
  plain = suppress.protect(case.rows, case.rules) catch _ { return }
  protected = protect(case.rows, case.rules, case.mandatory_totals)
  expect protected.private_audit.map(blank => (blank.place, blank.range))
    == plain.private_audit.map(blank => (Place.cell(blank.cell), blank.range))
}

test "a sorted table keeps its blanks, if all that it showed is marked" {
  rules = Rules { ..with_mandatory(usual, [(0, 0), (0, 1)]), goal: each(Goal.all) }
  expect audit_lines(village.reversed(), rules, [:row(0), :column(0), :column(1)])
    == ["(1, 0) 0-21", "(1, 1) 0-32", "(2, 0)* 0-21", "(2, 1)* 0-32", "R1 0-53", "R2* 0-53"]
}

test "a second release that marks all that the first showed has its blanks and ranges" (seed: u64) {
  set_time_limit(120s)
  var rng = random.new(seed)
  (height, width) = (Size(1 + rng.below(12)), Size(1 + rng.below(7)))
  case = Case.draw(edit rng, height, width, 40)
  first = protect(case.rows, case.rules, case.mandatory_totals) catch _ { return }
  var rows = List.filled_by(height, row => row), columns = List.filled_by(width, column => column)
  rng.shuffle(edit rows)
  rng.shuffle(edit columns)
  sources = Map.of(
    case.places(),
    place => (
      place,
      match place {
        :cell(cell) => Place.cell(Cell { row: rows[cell.row], column: columns[cell.column] })
        :total(:row(row)) => Place.total(:row(rows[row]))
        :total(:column(column)) => Place.total(:column(columns[column]))
      },
    ),
  )

  blanks = Map.of(first.private_audit, blank => (blank.place, blank))
  var rules = Rules { ..case.rules, mandatory: [], goal: Goal.all[rng.below(2)] }
  var totals = List<Total>()
  rules.effort = [0, 500, 1_000_000][rng.below(3)]
  for place in case.places().filter(place => not blanks.has(sources[place])) {
    match place {
      :cell(cell) => rules.mandatory.push(cell)
      :total(total) => totals.push(total)
    }
  }

  second = protect(rows.map(row => columns.map(column => case.rows[row][column])), rules, totals)
  moved_back = second.private_audit.map(blank => Blank { ..blank, place: sources[blank.place] })
  expect Map.of(moved_back, blank => (blank.place, blank)) == blanks
}

test "no refusal's message gives a count, so each is the same for other counts" {
  (small, large) = each((1, 10), (2, 7_777))
  expect message([[small]], usual) == "the grand total is under the threshold, and can't be blank"
  expect message([[small, -large]], usual) == "the count at row 0, column 1 is negative"
  expect message([[small, large]], usual, [:row(1)])
    == "the mandatory total of row 1 isn't in the table"
  expect message([[small, large]], usual, [:column(0)])
    == "the total of column 0 is both mandatory and sensitive"
  expect message([[small, large]], usual, [:column(1)])
    == "no blanks can give the cell at row 0, column 0 its margin"
  expect message([[small, small], [large, large]], Rules { ..usual, margin: 1 }, [:row(1)])
    == "no blanks can give the total of row 0 its margin"
}

test "the percentages of a row, and of the column totals, add up to 100" {
  expect percentage_lines([[10, 10, 10], [20, 30, 50]]) == ["34 33 33", "20 30 50", "23 31 46"]
  expect percentage_lines([[5, 5, 5, 5, 5, 5]]) == ["17 17 17 17 16 16", "17 17 17 17 16 16"]
}

test "a row whose total is 0 has no percentages, and any other zero is 0 percent" {
  expect percentage_lines([[5, 995], [0, 0], [0, 7]]) == ["1 99", "- -", "0 100", "0 100"]
}

test "a blank has no percentage" {
  expect percentage_lines([[2, 40, 8], [18, 64, 9], [11, 36, 3]])
    == ["- 80 -", "20 70 10", "- 72 -", "16 73 11"]
  expect percentage_lines(village) == ["- -", "- -", "44 56", "43 57"]
  expect percentage_lines(village, usual, [:row(1)]) == ["- -", "40 60", "- -", "43 57"]
  expect percentage_lines([[2, 30, 40]]) == ["- - 56", "- - 56"]
}

test "beside blank column totals, the one that's shown has its percentage" {
  rows: List<List<Int>> = [[1, 20, 40], [2, 30, 50]]
  rules = Rules { ..usual, goal: each(Goal.all) }
  expect audit_lines(rows, rules)
    == ["(0, 0)* 0-21", "(0, 1) 0-21", "(1, 0)* 0-32", "(1, 1) 0-32", "C0* 0-53", "C1 0-53"]
  expect percentage_lines(rows, rules) == ["- - 66", "- - 61", "- - 63"]
}

test "the percentages are exact when the counts add up to the largest Int" {
  third = 3_074_457_345_618_258_602
  expect percentage_lines([[third, third, third + 1]]) == ["33 33 34", "33 33 34"]
}

test "an empty table has empty lines of percentages" {
  expect protect_with_percentages([], usual).1 == Percentages { cells: [], column_totals: [] }
  expect protect_with_percentages([[], []], usual).1
    == Percentages { cells: [[], []], column_totals: [] }
}

test "a percentage is left out if it would narrow a blank total" {
  // 94 percent would say that the first row's total is 32, and so that its blank is 2.
  expect percentage_lines([[2, 30], [20, 40]], with_mandatory(usual, [(0, 1)]))
    == ["- -", "- -", "24 76"]

  // Here the totals are from 3,000 to 3,007 and from 4,000 to 4,007, which changes no percentage.
  expect percentage_lines([[2, 3_000], [5, 4_000]], with_mandatory(usual, [(0, 1)]))
    == ["- 100", "- 100", "0 100"]
}

test "asking for percentages changes no refusal" {
  expect protect_with_percentages([[1]], usual) fails :small_grand_total
  expect protect_with_percentages(village, usual, [:row(0)]) fails :mandatory_total_is_sensitive(
    :row(0)
  )
}

test "drawn tables get the usual rounding, unless that would narrow a range" (seed: u64) {
  set_time_limit(120s)
  var rng = random.new(seed)
  (height, width) = (Size(1 + rng.below(7)), Size(1 + rng.below(7)))
  largest = [10, 40, 100_000, Int.max_value() / (height * width)][rng.below(4)]
  case = Case.draw(edit rng, height, width, largest)
  (protected, percentages) = protect_with_percentages(
    case.rows, case.rules, case.mandatory_totals,
  ) catch _ {
    return
  }

  for line in case.lines(percentages) {
    counts = line.counts_in(case.rows)
    blanks = line.blanks_among(protected.private_audit.map(blank => blank.place))
    wanted = line.rounded_as_whole(counts, blanks)
    expect line.fits(counts) and line.percentages.size == width
    for at, given in line.percentages {
      if wanted[at] is none { expect given is none }
      if given is none { expect wanted[at] is none or blanks.last() == line.total }
    }

    if blanks.is_empty() { expect line.percentages == wanted }
    if blanks.size == 2 {
      extremes = line.extremes(counts, blanks, protected.table)
      expect extremes.all(other => line.fits(other))
      if extremes.all(other => line.rounded_as_whole(other, blanks) == wanted) {
        expect line.percentages == wanted
      }
    }
  }
}

test "the percentages rule out no way to fill in one of the smallest tables" (seed: u64) {
  set_time_limit(120s)
  var rng = random.new(seed)
  (height, width) = [(1, 4), (4, 1), (2, 2), (2, 3), (3, 2)][rng.below(5)]
  case = Case.draw(edit rng, Size(height), Size(width), 5)
  (protected, percentages) = protect_with_percentages(
    case.rows, case.rules, case.mandatory_totals,
  ) catch _ {
    return
  }

  for rows in all_fillings(protected.table) {
    expect case.lines(percentages).all(line => line.fits(line.counts_in(rows)))
    (other, other_percentages) = protect_with_percentages(
      rows, case.rules, case.mandatory_totals,
    ) catch _ {
      continue
    }

    if other.table == protected.table { expect other_percentages == percentages }
  }
}

test "both ways give the same percentages for the same blanks" (seed: u64) {
  set_time_limit(120s)
  var rng = random.new(seed)
  case = Case.draw(edit rng, Size(2 + rng.below(6)), Size(2 + rng.below(6)), 40)
  if case.places().any(place => place is :total(_) and case.is_small(place)) { return }
  (_, percentages) = suppress.protect_with_percentages(case.rows, case.rules) catch _ { return }
  expect protect_with_percentages(case.rows, case.rules).1 == percentages
}
