// Times `protect` on made-up tables of several shapes.
import suppress { Goal, Rules, protect }
import ../test/trials { Shape }

// Each shape with its margin.
const tables = [
  (Shape { rows: 20, columns: 10, largest: 200 }, 4),
  (Shape { rows: 100, columns: 100, largest: 5_000 }, 4),
  (Shape { rows: 100, columns: 100, largest: 5_000 }, 500),
  (Shape { rows: 100, columns: 100, largest: 15 }, 4),
  (Shape { rows: 3_000, columns: 20, largest: 200 }, 4),
  (Shape { rows: 20, columns: 3_000, largest: 200 }, 20),
  (Shape { rows: 100_000, columns: 10, largest: 200 }, 4),
  (Shape { rows: 300, columns: 300, largest: 15 }, 4),
  (Shape { rows: 1_000, columns: 1_000, largest: 10_000 }, 4),
]

fn main() {
  for (shape, margin) in tables {
    rows = shape.draw()
    for goal in Goal.all {
      start = Clock.monotonic()
      blanks = protect(rows, Rules { threshold: 5, margin, goal }).private_audit
      extras = blanks.filter(blank => not blank.is_sensitive)
      Console.print(
        "{shape}, margin {margin}, {goal.name}: "
          + "{blanks.size - extras.size} sensitive, {extras.size} extra "
          + "with {extras.sum(blank => blank.count)} people, in {Clock.monotonic() - start}"
      )
    }
  }
}
