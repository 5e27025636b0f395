// A large table can have hundreds of thousands of known zeros. If anything goes through the list of
// mandatory cells for each cell or blank, it takes minutes. The time limit is far above what these
// take.
import random
import suppress { Cell, Rules, protect }
import ./trials { Shape, insist, insist_in_time, time_used }

const shapes = [
  Shape { rows: 1_000, columns: 1_000, largest: 10_000 },
  Shape { rows: 100_000, columns: 10, largest: 200 },
]

fn main() {
  for shape in shapes {
    var rng = random.new(1), mandatory = List<Cell>()
    var rows = List.filled(shape.rows, List.filled(shape.columns, 0))
    for row, edit counts in rows {
      for column, edit count in counts {
        if (row + column) % 3 == 0 {
          mandatory.push(Cell { row, column })
        } else {
          count = rng.below(shape.largest + 1)
        }
      }
    }

    rules = Rules { threshold: 5, margin: 4, mandatory, is_zero_sensitive: true }
    start = time_used()
    protected = protect(rows, rules)
    insist_in_time("{shape}: {protected.private_audit.size} blanks", time_used() - start, 60s)

    shown_zeros = protected.table.cells.sum(row => row.count(shown => shown == 0))
    insist(shown_zeros == rules.mandatory.size, "{shape} to show just its mandatory zeros")
  }
}
