// A large table can have hundreds of thousands of known zeros. If anything goes through the list of
// mandatory cells for each cell or blank, it takes minutes. The time limit is far above what these
// take.
import random
import suppress { Cell, Rules, protect }

data Shape { rows: Size, columns: Size, largest: Int }

const shapes = [
  Shape { rows: 1_000, columns: 1_000, largest: 10_000 },
  Shape { rows: 100_000, columns: 10, largest: 200 },
]

fn main() -> u8 {
  for shape in shapes {
    var rng = random.new(1), mandatory = List<Cell>()
    var rows = List.filled(shape.rows, List.filled(shape.columns, 0))
    for row, edit counts in rows {
      for column, edit count in counts {
        if (row + column) % 3 == 0 {
          mandatory.push(Cell { row, column })
        } else {
          count = rng.below(shape.largest + 1)
        }
      }
    }

    rules = Rules { threshold: 5, margin: 4, mandatory, is_zero_sensitive: true }
    start = Clock.monotonic()
    protected = protect(rows, rules)
    time = Clock.monotonic() - start
    Console.print("{shape.rows} x {shape.columns}: {protected.private_audit.size} blanks in {time}")
    if time > 60s { return 1 }

    shown_zeros = protected.table.cells.sum(row => row.count(shown => shown == 0))
    if shown_zeros != rules.mandatory.size { return 1 }
  }

  0
}
