// Times `protect` on made-up tables of several shapes.
import random
import suppress { Goal, Rules, protect }

data Shape { rows: Size, columns: Size, largest: Int, margin: Int }

const shapes = [
  Shape { rows: 20, columns: 10, largest: 200, margin: 4 },
  Shape { rows: 100, columns: 100, largest: 5_000, margin: 4 },
  Shape { rows: 100, columns: 100, largest: 5_000, margin: 500 },
  Shape { rows: 100, columns: 100, largest: 15, margin: 4 },
  Shape { rows: 3_000, columns: 20, largest: 200, margin: 4 },
  Shape { rows: 20, columns: 3_000, largest: 200, margin: 20 },
  Shape { rows: 100_000, columns: 10, largest: 200, margin: 4 },
  Shape { rows: 300, columns: 300, largest: 15, margin: 4 },
  Shape { rows: 1_000, columns: 1_000, largest: 10_000, margin: 4 },
]

fn main() {
  for shape in shapes {
    var rng = random.new(1)
    rows = List.filled_by(shape.rows, _ => {
      List.filled_by(shape.columns, _ => rng.below(shape.largest + 1))
    })

    for goal in Goal.all {
      start = Clock.monotonic()
      blanks = protect(rows, Rules { threshold: 5, margin: shape.margin, goal }).private_audit
      extras = blanks.filter(blank => not blank.is_sensitive)
      Console.print(
        "{shape.rows} x {shape.columns}, margin {shape.margin}, {goal.name}: "
          + "{blanks.size - extras.size} sensitive, {extras.size} extra "
          + "with {extras.sum(blank => blank.count)} people, in {Clock.monotonic() - start}"
      )
    }
  }
}
