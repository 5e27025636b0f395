// `protect` is proved to end, but not to end soon. This runs it on large and awkward tables, with
// a time limit that's far above what they take, and far below what a runaway search would.
import random
import suppress { Rules, protect }

data Shape { rows: Size, columns: Size, largest: Int, rules: Rules }

const usual = Rules { threshold: 5, margin: 4, goal: :fewest_people }
const trillion = 1_000_000_000_000

const shapes = [
  Shape { rows: 1_000, columns: 1_000, largest: 10_000, rules: usual },
  Shape { rows: 300, columns: 300, largest: 15, rules: usual },
  Shape { rows: 3_000, columns: 20, largest: 200, rules: usual },
  Shape { rows: 100_000, columns: 10, largest: 200, rules: usual },
  Shape { rows: 2, columns: 20_000, largest: 2_000, rules: Rules { ..usual, margin: 1 } },
  // These margins take many cycles for each cell.
  Shape { rows: 60, columns: 60, largest: 200, rules: Rules { ..usual, margin: 3_000 } },
  Shape {
    rows: 50,
    columns: 50,
    largest: 1_000 * trillion,
    rules: Rules { ..usual, threshold: 30 * trillion, margin: 3_000 * trillion },
  },
]

fn main() -> u8 {
  for shape in shapes {
    var rng = random.new(1)
    rows = List.filled_by(
      shape.rows,
      _ => List.filled_by(shape.columns, _ => rng.below(shape.largest + 1)),
    )
    start = Clock.monotonic()
    blanks = protect(rows, shape.rules).private_audit
    time = Clock.monotonic() - start
    Console.print("{shape.rows} x {shape.columns}: {blanks.size} blanks in {time}")
    if time > 60s { return 1 }
  }

  0
}
