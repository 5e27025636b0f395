// Chooses the extra blanks. Finding the very cheapest choice is NP-hard, so this is a heuristic.
import ./counts { Counts }
import ./draft { Draft }
import ./offers { best_offer }
import ./prices { Prices }
import ./published { Cell }
import ./rules { Role, Rules }

// Returns a flag for each cell, which is set if it should be blank. The table has to be one that
// can be protected.
pub fn choose_blanks(counts: Counts, roles: [List<Role>], rules: Rules) -> List<List<Bool>> {
  var plan = Plan {
    draft: Draft(counts, roles, [:sensitive]),
    prices: Prices(counts, rules.goal),
    margin: rules.margin,
  }

  for cell in plan.draft.cells_with(:sensitive) {
    if not plan.cover(cell) {
      panic("no blanks were found for a cell that can be protected")
    }
  }

  plan.prune(plan.dependents.keys())
  plan.draft.is_blank
}

type Plan {
  draft: Draft,
  prices: Prices,
  margin: Int,
  // For each sensitive cell, some extra blanks that are enough to give it its margin.
  supports: Map<Cell, List<Cell>> = Map(),
  // For each extra blank, the sensitive cells that it supports. Only those can miss it.
  dependents: Map<Cell, Set<Cell>> = Map(),
}

// Adds blanks until a sensitive cell has its margin. Returns false if there are none left to try.
fn Plan.cover(edit self, cell: Cell) -> Bool {
  while @shortage(cell) is some(width) {
    offer = best_offer(edit @draft, @prices, cell, width, @margin) else return false
    for extra in offer { @blank(extra) }
  }

  true
}

// Shows each of these extra blanks that isn't needed, trying the dearest first. One pass is enough,
// since showing a cell never makes another less needed.
fn Plan.prune(edit self, take extras: List<Cell>) {
  extras.sort_by(extra => -@prices.of(extra, @draft.counts))
  for extra in extras {
    @draft.set_blank(extra, false)
    if @dependents[extra].keys().all(cell => @shortage(cell) is none) {
      _ = @dependents.swap_remove(extra)
    } else {
      @draft.set_blank(extra, true)
    }
  }
}

// Returns the width of a sensitive cell's range if that's short of the margin. Otherwise it records
// the cell's supports.
fn Plan.shortage(edit self, cell: Cell) -> Int? {
  slack = @draft.slack(cell, @margin)
  if slack.width() < @margin { return slack.width() }
  @set_supports(cell, slack.supports)
  none
}

fn Plan.blank(edit self, extra: Cell) {
  @draft.set_blank(extra, true)
  @dependents[extra] = Set()
}

fn Plan.set_supports(edit self, cell: Cell, take supports: List<Cell>) {
  edit current = @supports.get_or_insert(cell, [])
  for extra in current { _ = @dependents[extra].swap_remove(cell) }
  for extra in supports { @dependents[extra].add(cell) }
  current = supports
}
