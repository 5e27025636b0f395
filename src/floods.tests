import random
import ./blanks { room_around }
import ./counts { Counts }
import ./cycles { Finder }
import ./published { Cell }

// Turns each cycle that one flood finds, and returns how many there were.
fn pour(edit rows: List<List<Int>>, blanks: Blanks, first: Step) -> Int {
  var flood = Flood(blanks, rows, first), count = 0
  while first.room(rows) > 0 and flood.next_cycle(blanks, rows) is some(cycle) {
    amount = room_around(cycle, rows)
    expect amount > 0
    for step in cycle { step.apply(edit rows, amount) }
    count += 1
  }

  count
}

test "one flood gathers the people from every other row" {
  var rows: List<List<Int>> = [[0, 5_000]] + List.filled(1_000, [2, 0])
  blanks = Blanks.of(Counts(rows).grid().board(rows.map(row => row.map(_ => true))))
  expect pour(edit rows, blanks, Step.raising(Cell { row: 0, column: 0 }, rows.size)) == 1_000
  expect rows[0] == [2_000, 3_000]
}

test "a flood finds a cycle if there is one, and changes nothing that's shown" (seed: u64) {
  set_time_limit(120s)
  var rng = random.new(seed)
  (height, width) = (1 + rng.below(9), 1 + rng.below(9))
  var rows = List.filled_by(height, _ => List.filled_by(width, _ => rng.below(4)))
  is_blank = rows.map(row => row.map(_ => rng.below(2) == 0))
  table = Counts(rows).publish(is_blank)
  blanks = Blanks.of(Counts(rows).grid().board(is_blank))
  var finder = Finder(height + width)
  for cell in table.blank_cells() {
    first = [Step.raising(cell, height), Step.lowering(cell, height)][rng.below(2)]
    can_move = first.room(rows) > 0 and finder.find(blanks, rows, first) is :cycle(_)
    expect (pour(edit rows, blanks, first) > 0) == can_move
    expect Counts(rows).publish(is_blank) == table
  }
}
