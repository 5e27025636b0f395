// Percentages should add little to the time that a table takes. This asks for them on tables of up
// to a million cells, with a time limit that's far above what they take.
import random
import suppress { Rules }
import suppress/with_totals

// One row in `village_odds` has a small total, if that's given.
data Shape { rows: Size, columns: Size, largest: Int, village_odds: Int? = none }

const rules = Rules { threshold: 5, margin: 4 }

const shapes = [
  Shape { rows: 1_000, columns: 1_000, largest: 10_000 },
  Shape { rows: 100_000, columns: 10, largest: 2_000 },
  // These have the most points left over, and the most cells to give them to.
  Shape { rows: 2, columns: 500_000, largest: Int.max_value() / 1_000_000 },
  Shape { rows: 10_000, columns: 10, largest: 200, village_odds: 25 },
]

fn draw(shape: Shape) -> List<List<Int>> {
  var rng = random.new(1)
  List.filled_by(shape.rows, _ => {
    if shape.village_odds is some(odds) and rng.below(odds) == 0 {
      [1, 2] + List.filled(shape.columns - 2, 0)
    } else {
      List.filled_by(shape.columns, _ => rng.below(shape.largest + 1))
    }
  })
}

fn main() -> u8 {
  for shape in shapes {
    rows = draw(shape)
    start = Clock.monotonic()
    percentages = if shape.village_odds is none {
      suppress.protect_with_percentages(rows, rules).1
    } else {
      with_totals.protect_with_percentages(rows, rules).1
    }

    time = Clock.monotonic() - start
    Console.print("{shape.rows} x {shape.columns}: percentages in {time}")
    if time > 60s or percentages.column_totals.sum(given => given else 0) != 100 { return 1 }
  }

  0
}
