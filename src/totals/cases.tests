// Draws tables for the tests of `with_totals`, and checks its answers against the slow readers.
import random
import ./model as readers { adds_up, cells_of, range_by_flow }
import ../model { percentages_by_rank }
import ../../suppress { Cell, Goal, Rules }
import ../../with_totals { Percentages, Place, Shortfall, Table, Total, protect }

// A table and what's asked of it, with the rules written out again from README.md.
pub data Case { rows: List<List<Int>>, rules: Rules, mandatory_totals: List<Total> = [] }

// Some rows and columns are small throughout, so that their totals are too.
pub fn Case.draw(edit rng: random.Rng, height: Size, width: Size, largest: Int) -> Case {
  threshold = 1 + rng.below(min(largest, 6)) + largest / 10
  are_rows_small = List.filled_by(height, _ => rng.below(5) == 0)
  are_columns_small = List.filled_by(width, _ => rng.below(8) == 0)
  var case = Case {
    rows: are_rows_small.map(is_row_small => are_columns_small.map(is_column_small => {
      rng.below(if is_row_small or is_column_small { 2 + threshold / width } else { largest })
    })),
    rules: Rules {
      threshold,
      margin: 1 + rng.below([threshold, largest][rng.below(2)]),
      is_zero_sensitive: rng.below(4) == 0,
      goal: Goal.all[rng.below(2)],
      effort: [0, 500, 1_000_000][rng.below(3)],
    },
  }

  one_in = [2, 5, 100][rng.below(3)]
  for place in case.places() {
    if 1 <= case.count(place) < threshold { continue }
    match place {
      :cell(cell) => if rng.below(one_in) == 0 { case.rules.mandatory.push(cell) }
      :total(total) => if rng.below(6) == 0 { case.mandatory_totals.push(total) }
    }
  }

  case
}

fn Case.cells(self) -> List<Cell> { cells_of(@rows.size, @rows[0].size) }

// In the audit's order.
pub fn Case.places(self) -> List<Place> {
  @cells().map(cell => Place.cell(cell))
    + List.filled_by(@rows.size, row => Place.total(:row(row)))
    + List.filled_by(@rows[0].size, column => Place.total(:column(column)))
}

pub fn value_at(rows: [List<Int>], place: Place) -> Int {
  match place {
    :cell(cell) => rows[cell.row][cell.column]
    :total(:row(row)) => rows[row].sum()
    :total(:column(column)) => rows.sum(row => row[column])
  }
}

fn Case.count(self, place: Place) -> Int { value_at(@rows, place) }

fn Case.is_marked(self, place: Place) -> Bool {
  match place {
    :cell(cell) => @rules.mandatory.has(cell)
    :total(total) => @mandatory_totals.has(total)
  }
}

pub fn Case.is_small(self, place: Place) -> Bool {
  if @count(place) > 0 { return @count(place) < @rules.threshold }
  @rules.is_zero_sensitive
    and not @is_marked(place)
    and @cells().any(cell => adds_up(place, cell) and not @rules.mandatory.has(cell))
}

fn Case.with_blanks(self, blanks: [Place]) -> Table {
  shown = @places().map(place => if blanks.has(place) { none } else { some(@count(place)) })
  (height, width) = (@rows.size, @rows[0].size)
  Table {
    cells: List.filled_by(height, row => copy shown[row * width..(row + 1) * width]),
    row_totals: copy shown[height * width..height * width + height],
    column_totals: copy shown[height * width + height..],
    total: @rows.sum(row => row.sum()),
  }
}

// The first small count or total that a reader could narrow to less than the margin.
fn Case.first_exposed(self, blanks: [Place]) -> Place? {
  table = @with_blanks(blanks)
  @places().first_where(place => {
    @is_small(place) and range_by_flow(table, place).width() < @rules.margin
  })
}

fn Case.unmarked(self) -> List<Place> { @places().filter(place => not @is_marked(place)) }

// Compares all of an answer, apart from its cost, with what the reader who uses flows works out.
pub fn Case.check(self) {
  is_tiny = 1 <= @rows.sum(row => row.sum()) < @rules.threshold
  protected = protect(@rows, @rules, @mandatory_totals) catch refusal {
    if is_tiny {
      expect refusal == :small_grand_total
      return
    }

    place = @first_exposed(@unmarked()) else panic("{refusal}")
    widest = range_by_flow(@with_blanks(@unmarked()), place)
    expect refusal == :unprotectable(Shortfall { place, widest })
    return
  }

  blanks = protected.private_audit.map(blank => blank.place)
  expect not is_tiny and protected.table == @with_blanks(blanks)
  expect blanks == @unmarked().filter(place => blanks.has(place))
  expect @first_exposed(blanks) is none
  for blank in protected.private_audit {
    expect blank.range == range_by_flow(protected.table, blank.place)
    expect blank.count == @count(blank.place) and blank.is_sensitive == @is_small(blank.place)
  }

  // An extra total is needed even with every cell blank that may be.
  with_all_cells = @unmarked().filter(place => place is :cell(_) or blanks.has(place))
  for extra in blanks.filter(place => not @is_small(place)) {
    others = if extra is :cell(_) { blanks } else { with_all_cells }
    expect @first_exposed(others.filter(place => place != extra)) is not none
  }
}

// The places of a row or of the column totals, with the percentages that they were given.
pub data Line { places: List<Place>, total: Place?, percentages: List<Int?> }

pub fn Case.lines(self, percentages: Percentages) -> List<Line> {
  width = @rows[0].size
  rows = List.filled_by(@rows.size, row => Line {
    places: List.filled_by(width, column => Place.cell(Cell { row, column })),
    total: Place.total(:row(row)),
    percentages: percentages.cells[row],
  })

  places = List.filled_by(width, column => Place.total(:column(column)))
  rows + [Line { places, total: none, percentages: percentages.column_totals }]
}

pub fn Line.counts_in(self, rows: [List<Int>]) -> List<Int> {
  @places.map(place => value_at(rows, place))
}

// Its blanks, with its total last if that's one.
pub fn Line.blanks_among(self, blanks: [Place]) -> List<Place> {
  blanks.filter(place => @places.has(place)) + blanks.filter(place => place == @total)
}

// Whether each percentage that's given is that count's share, rounded down or up.
pub fn Line.fits(self, counts: [Int]) -> Bool {
  total = counts.sum()
  for at, given in @percentages {
    percentage = given else continue
    if percentage != counts[at].mul_div(100, total, :floor)
        and percentage != counts[at].mul_div(100, total, :ceiling) {
      return false
    }
  }

  true
}

// What it would get if these counts were rounded as a whole line's are, leaving out its blanks'.
pub fn Line.rounded_as_whole(self, counts: [Int], blanks: [Place]) -> List<Int?> {
  percentages = percentages_by_rank(counts)
  List.filled_by(@places.size, at => if blanks.has(@places[at]) { none } else { percentages[at] })
}

// A line with two blanks is settled by its first. These are its counts when that's at each end of
// its range.
pub fn Line.extremes(self, counts: [Int], blanks: [Place], table: Table) -> List<List<Int>> {
  first = @places.find(blanks[0]) else panic("only a line's last blank can be its total")
  range = range_by_flow(table, blanks[0])
  [range.low, range.high].map(count => {
    var moved = copy counts
    moved[first] = count
    if @places.find(blanks[1]) is some(second) { moved[second] -= count - counts[first] }
    moved
  })
}
