// Chooses the extra blanks. Finding the very cheapest choice is NP-hard, so this is a heuristic.
import ./counts { Counts }
import ./draft { Draft }
import ./offers { best_offer }
import ./prices { Prices }
import ./published { Cell }
import ./rules { Role, Rules }

// Returns a flag for each cell, which is set if it should be blank. The table has to be one that
// can be protected.
pub fn choose_blanks(counts: Counts, roles: [List<Role>], rules: Rules) -> List<List<Bool>> {
  var plan = Plan {
    draft: Draft(counts, roles, [:sensitive]),
    prices: Prices(counts, rules.goal),
    margin: rules.margin,
  }

  for cell in plan.draft.cells_with(:sensitive) {
    if not plan.cover(cell) {
      panic("no blanks were found for a cell that can be protected")
    }
  }

  plan.draft.is_blank
}

type Plan { draft: Draft, prices: Prices, margin: Int }

// Adds blanks until a sensitive cell has its margin. Returns false if there are none left to try.
fn Plan.cover(edit self, cell: Cell) -> Bool {
  loop {
    slack = @draft.slack(cell, @margin)
    if slack.width() >= @margin { return true }
    offer = best_offer(edit @draft, @prices, cell, slack.width(), @margin) else return false
    for extra in offer { @draft.set_blank(extra, true) }
  }
}
