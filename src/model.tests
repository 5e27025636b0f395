// Two slow readers, a slow way to round and a list of every cycle, none of which call the package's
// code. The first reader tries every way to fill in the blanks.
import ./published { Cell, Published, Range }

// For each blank, every value that it has in some table with the published totals.
pub fn possible_values(table: Published) -> Map<Cell, Set<Int>> {
  var puzzle = Puzzle(table), found = Map<Cell, Set<Int>>()
  puzzle.fill(edit found)
  found
}

type Puzzle {
  rows_left: List<Int>,
  columns_left: List<Int>,
  blanks: List<Cell> = [],
  filled: List<Int> = [],
}

fn Puzzle.new(table: Published) -> Puzzle {
  var puzzle = Puzzle { rows_left: table.row_totals, columns_left: table.column_totals }
  for row, cells in table.cells {
    for column, shown in cells {
      if shown is some(count) {
        puzzle.rows_left[row] -= count
        puzzle.columns_left[column] -= count
      } else {
        puzzle.blanks.push(Cell { row, column })
      }
    }
  }

  puzzle
}

fn Puzzle.fill(edit self, edit found: Map<Cell, Set<Int>>) {
  cell = @blanks.get(@filled.size) else {
    if @rows_left.all(left => left == 0) and @columns_left.all(left => left == 0) {
      for i, blank in @blanks { found.get_or_insert(blank, Set()).add(@filled[i]) }
    }

    return
  }

  // A row's last blank has to take all that's left.
  is_last = @blanks.get(@filled.size + 1)?.row != cell.row
  least = if is_last { @rows_left[cell.row] } else { 0 }
  for value in least..=min(@rows_left[cell.row], @columns_left[cell.column]) {
    @rows_left[cell.row] -= value
    @columns_left[cell.column] -= value
    @filled.push(value)
    @fill(edit found)
    _ = @filled.pop()
    @rows_left[cell.row] += value
    @columns_left[cell.column] += value
  }
}

// Whether the values are exactly the whole numbers from low to high.
pub fn are_exactly(values: Set<Int>, low: Int, high: Int) -> Bool {
  values.size == high - low + 1 and values.all(value => low <= value <= high)
}

// A second reader, for tables that are too large to try every way. It pours what's left of the row
// totals into the columns, through the blanks, and so needs no true counts to start from.
pub fn range_by_flow(table: Published, cell: Cell) -> Range {
  puzzle = Puzzle(table)
  rest_of_row = puzzle.blanks.filter(other => other.row == cell.row and other != cell)
  Range {
    low: puzzle.least_in([cell]),
    high: puzzle.rows_left[cell.row] - puzzle.least_in(rest_of_row),
  }
}

// The least that these blanks can hold between them, which is what won't fit in the others.
fn Puzzle.least_in(self, cells: [Cell]) -> Int {
  left_over(@rows_left, @columns_left, @blanks.filter(blank => not cells.has(blank)))
}

// How much of the rows' amounts can't be poured into the columns through these blanks.
pub fn left_over(rows_left: [Int], columns_left: [Int], blanks: [Cell]) -> Int {
  source = rows_left.size + columns_left.size
  sink = source + 1
  var room = List.filled(sink + 1, List.filled(sink + 1, 0))
  for row, left in rows_left { room[source][row] = left }
  for column, left in columns_left { room[rows_left.size + column][sink] = left }
  for blank in blanks {
    room[blank.row][rows_left.size + blank.column] = Int.max_value()
  }

  while shortest_path(room, source, sink) is some(path) {
    amount = path.map(((from, to)) => room[from][to]).min() else panic("the path is empty")
    for (from, to) in path {
      room[from][to] -= amount
      room[to][from] += amount
    }
  }

  room[source].sum()
}

fn shortest_path(room: [List<Int>], source: Int, sink: Int) -> List<(Int, Int)>? {
  var parents = List<Int?>.filled(room.size, none), queue = Deque<Int>()
  parents[source] = source
  queue.push_back(source)
  while parents[sink] is none {
    from = try queue.pop_front()
    for to, left in room[from] {
      if left > 0 and parents[to] is none {
        parents[to] = from
        queue.push_back(to)
      }
    }
  }

  var path = List<(Int, Int)>(), to = sink
  while to != source and parents[to] is some(from) {
    path.push((from, to))
    to = from
  }

  path
}

// A row's percentages when nothing is blank. Each share is rounded down, and the points that are
// left over go to those that lost the most, with a tie going to the left.
pub fn percentages_by_rank(counts: [Int]) -> List<Int?> {
  total = counts.sum()
  if total == 0 { return counts.map(_ => none) }

  floors = counts.map(count => count.mul_div(100, total, :floor) else panic("a share is too large"))
  ranked = List
    .filled_by(counts.size, at => at)
    .sorted_by(at => (i128(floors[at]) * total - i128(counts[at]) * 100, at))
  winners = ranked[..100 - floors.sum()]
  List.filled_by(counts.size, at => some(floors[at] + if winners.has(at) { 1 } else { 0 }))
}

// The counts along each way from a row back to the corner, by rook's moves through unused lines.
pub fn ways_home(
  rows: [List<Int>],
  row: Int,
  rows_left: [Int],
  columns_left: [Int],
) -> List<List<Int>> {
  var ways = List<List<Int>>()
  if row != 0 { ways.push([rows[row][0]]) }
  for column in columns_left {
    for next in rows_left {
      rest = ways_home(
        rows,
        next,
        rows_left.filter(r => r != next),
        columns_left.filter(c => c != column),
      )
      for way in rest { ways.push([rows[row][column], rows[next][column]] + way) }
    }
  }

  ways
}
