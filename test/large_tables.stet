// `protect` is proved to end, but not to end soon. This runs it on large and awkward tables, with
// a time limit that's far above what they take, and far below what a runaway search would.
import suppress { Rules, protect }
import ./trials { Shape, insist_in_time, time_used }

const usual = Rules { threshold: 5, margin: 4, goal: :fewest_people }
const trillion = 1_000_000_000_000

fn check(shape: Shape, rules: Rules) {
  rows = shape.draw()
  start = time_used()
  blanks = protect(rows, rules).private_audit
  insist_in_time("{shape}: {blanks.size} blanks", time_used() - start, 60s)
}

fn main() {
  check(Shape { rows: 1_000, columns: 1_000, largest: 10_000 }, usual)
  check(Shape { rows: 300, columns: 300, largest: 15 }, usual)
  check(Shape { rows: 3_000, columns: 20, largest: 200 }, usual)
  check(Shape { rows: 100_000, columns: 10, largest: 200 }, usual)
  check(Shape { rows: 2, columns: 20_000, largest: 2_000 }, Rules { ..usual, margin: 1 })

  // These margins take many cycles for each cell.
  check(Shape { rows: 60, columns: 60, largest: 200 }, Rules { ..usual, margin: 3_000 })
  check(
    Shape { rows: 50, columns: 50, largest: 1_000 * trillion },
    Rules { ..usual, threshold: 30 * trillion, margin: 3_000 * trillion },
  )
}
