// Percentages should add little to the time that a table takes. This asks for them on tables of up
// to a million cells, with a time limit that's far above what they take.
import random
import suppress { Percentages, Rules }
import suppress/with_totals
import ./trials { Shape, insist, insist_in_time, time_used }

const rules = Rules { threshold: 5, margin: 4 }

const shapes = [
  Shape { rows: 1_000, columns: 1_000, largest: 10_000 },
  Shape { rows: 100_000, columns: 10, largest: 2_000 },
  // These have the most points left over, and the most cells to give them to.
  Shape { rows: 2, columns: 500_000, largest: Int.max_value() / 1_000_000 },
]

// One row in 25 has a small total.
fn with_villages(shape: Shape) -> List<List<Int>> {
  var rng = random.new(1)
  List.filled_by(shape.rows, _ => {
    if rng.below(25) == 0 {
      [1, 2] + List.filled(shape.columns - 2, 0)
    } else {
      List.filled_by(shape.columns, _ => rng.below(shape.largest + 1))
    }
  })
}

fn check(shape: Shape, percentages: Percentages, time: Duration) {
  insist_in_time("{shape}: percentages", time, 60s)
  insist(
    percentages.column_totals.sum(given => given else 0) == 100,
    "the column totals of {shape} to come to 100 percent",
  )
}

fn main() {
  for shape in shapes {
    rows = shape.draw()
    start = time_used()
    (_, percentages) = suppress.protect_with_percentages(rows, rules)
    check(shape, percentages, time_used() - start)
  }

  shape = Shape { rows: 10_000, columns: 10, largest: 200 }
  rows = with_villages(shape)
  start = time_used()
  (_, percentages) = with_totals.protect_with_percentages(rows, rules)
  check(shape, percentages, time_used() - start)
}
