// Moves an amount around a cycle, a step at a time, and proves that the totals come out the same.
import ./blanks { Step, is_at_blank, is_cycle, room_of }
import ./boards { Board }
import ./published { Cell, column_sum, count_at, differ_only_at, is_grid, row_sum }
import ./sums

// The count in the step's cell, negated if the step lowers it. So the step always adds to this.
pub spec fn progress(step: Step, counts: [List<Int>]) -> Int {
  count = count_at(counts, min(step.from, step.to), max(step.from, step.to) - counts.size)
  if step.raises() { count } else { -count }
}

// Whether the amount has gone through the first few steps, and the rest have room for it.
pub spec fn is_partway(
  counts: [List<Int>],
  cycle: [Step],
  done: Int,
  amount: Int,
  table: Board,
) -> Bool {
  if not (is_cycle(cycle) and 0 <= done <= cycle.size and amount > 0) { return false }
  start = cycle[0].from
  end = if done == 0 { start } else { cycle[done - 1].to }
  table.matches_cells(counts)
    and cycle.all_distinct(step => step.from)
    and (every step in cycle { is_at_blank(table, step) and step != cycle[0].reversed() })
    and (every i in done..cycle.size { room_of(cycle[i], counts) >= amount })
    and (every r, total in table.row_totals {
      row_sum(counts, r) == total + surplus(r, start, end, amount)
    })
    and every c, total in table.column_totals {
      column_sum(counts, c) == total - surplus(counts.size + c, start, end, amount)
    }
}

// What a line has gained once an amount has gone from the start of a cycle to its current end.
spec fn surplus(line: Int, start: Int, end: Int, amount: Int) -> Int {
  (if line == start { amount } else { 0 }) - (if line == end { amount } else { 0 })
}

pub fn take_step(
  edit counts: [List<Int>],
  cycle: [Step],
  at: Int,
  amount: Int,
  table: ProofOnly<Board>,
) {
  proved require is_partway(counts, cycle, at, amount, table), at < cycle.size
  claim is_partway(counts, cycle, at + 1, amount, table)
  claim progress(cycle[0], counts)
    == progress(cycle[0], old counts) + if at == 0 { amount } else { 0 }
  claim differ_only_at(counts, old counts, cycle[at].cell(counts.size))

  // Raising a cell can't overflow, even before the next step takes the amount away again.
  proof raised_cell_fits(counts, cycle, at, amount, table)
  cycle[at].apply(edit counts, amount)
}

// A cell only gains what another in its row or its column loses, so it stays within that total.
proof fn raised_cell_fits(counts: [List<Int>], cycle: [Step], at: Int, amount: Int, table: Board) {
  require is_partway(counts, cycle, at, amount, table), at < cycle.size
  claim progress(cycle[at], counts) + amount <= Int.max_value()

  if cycle[at].raises() {
    (row, column) = (cycle[at].from, cycle[at].to - counts.size)
    prove is_at_blank(table, cycle[at]) and table.may_blank(row, column)
    last = cycle[cycle.size - 1]
    if at == 0 and table.column_totals[column] > Int.max_value() {
      // The last step has yet to take the amount from this row.
      sums.two_fit(counts[row], column, last.from - counts.size)
    } else if at > 0 and table.row_totals[row] <= Int.max_value() {
      // The step before has taken it from this row.
      sums.one_fits(counts[row], column)
    } else if at == cycle.size - 1 {
      // The first step has taken it from this column.
      sums.one_fits_in_column(counts, column, row)
    } else {
      // The next step has yet to take it from this column.
      next = cycle[at + 1]
      prove next.from == cycle[at].to and is_at_blank(table, next) and next.from != cycle[0].from
      sums.two_fit_in_column(counts, column, row, next.to)
    }
  }
}

// A cell that was moved, and its count just before.
pub data Move { cell: Cell, count: Int }

// Whether each cell that has changed has a move, and its first one holds the count that it had.
pub spec fn are_moves(moves: [Move], before: [List<Int>], now: [List<Int>]) -> Bool {
  (every i, move in moves {
    move.cell.is_in(before)
      and (move.count == before[move.cell.row][move.cell.column]
        or any j in 0..i { moves[j].cell == move.cell })
  })
    and every r: Int {
      every c: Int {
        count_at(now, r, c) == count_at(before, r, c)
          or any move in moves { move.cell.row == r and move.cell.column == c }
      }
    }
}

// Moves an amount around a cycle, and notes what it changed.
pub fn turn(
  edit counts: [List<Int>],
  edit moves: List<Move>,
  cycle: [Step],
  amount: Int,
  table: ProofOnly<Board>,
  before: ProofOnly<List<List<Int>>>,
) {
  proved require is_partway(counts, cycle, 0, amount, table), table.allows(before)
  proved require are_moves(moves, before, counts), every move in moves { table.is_blank(move.cell) }
  claim table.allows(counts)
    and progress(cycle[0], counts) == progress(cycle[0], old counts) + amount
  claim are_moves(moves, before, counts), every move in moves { table.is_blank(move.cell) }

  for at, step in cycle {
    invariant progress(cycle[0], counts)
      == progress(cycle[0], old counts) + if at == 0 { 0 } else { amount }
    invariant are_moves(moves, before, counts), every move in moves { table.is_blank(move.cell) }

    cell = step.cell(counts.size)
    moves.push(Move { cell, count: counts[cell.row][cell.column] })
    take_step(edit counts, cycle, at, amount, table)
  }
}

pub fn undo(
  edit counts: [List<Int>],
  moves: [Move],
  before: ProofOnly<List<List<Int>>>,
  table: ProofOnly<Board>,
) {
  proved require table.allows(before), table.allows(counts), are_moves(moves, before, counts)
  claim counts == before

  for at, move in reverse moves {
    invariant are_moves(moves[..at], before, counts)

    counts[move.cell.row][move.cell.column] = move.count
  }
}

// A table that hides each cell that was moved can't tell the counts before from those after.
pub proof fn moves_are_unseen(
  table: Board,
  other: Board,
  moves: [Move],
  before: [List<Int>],
  now: [List<Int>],
) {
  require table.allows(before), other.allows(before), other.allows(now)
  require are_moves(moves, before, now), every move in moves { table.is_blank(move.cell) }
  claim table.allows(now)
}
