// Chooses the extra blanks. Finding the very cheapest choice is NP-hard, so this is a heuristic.
import ./counts { Counts }
import ./draft { Draft }
import ./ledger { Ledger }
import ./offers { best_offer }
import ./prices { Prices }
import ./published { Cell, is_grid }
import ./rules { Role, Rules }

// Returns a flag for each cell, which is set if it should be blank. The table has to be one that
// can be protected.
pub fn choose_blanks(counts: Counts, roles: [List<Role>], rules: Rules) -> List<List<Bool>> {
  proved require is_grid(roles, counts.rows.size, counts.column_count)
  claim is_grid(result, counts.rows.size, counts.column_count)

  var plan = Plan {
    draft: Draft(counts, roles, [:sensitive]),
    prices: Prices(counts, rules.goal),
    margin: rules.margin,
    ledger: Ledger(roles),
  }

  for cell in plan.draft.cells_with(:sensitive) {
    if not plan.cover(cell) {
      panic("no blanks were found for a cell that can be protected")
    }
  }

  plan.prune(plan.ledger.links.extras())
  work_limit = plan.work() + rules.effort
  while plan.trade_each(work_limit) { plan.prune(plan.ledger.links.extras()) }
  plan.draft.is_blank
}

type Plan {
  draft: Draft,
  prices: Prices,
  margin: Int,
  ledger: Ledger,
  // The price of all the extra blanks.
  cost: i128 = 0,
  offer_count: Int = 0,
}

// Adds blanks until a sensitive cell has its margin. Returns false if there are none left to try.
fn Plan.cover(edit self, cell: Cell) -> Bool {
  while @shortage(cell) is some(width) {
    @offer_count += 1
    offer = best_offer(edit @draft, @prices, cell, width, @margin) else return false
    for extra in offer { @blank(extra) }
  }

  true
}

// Shows each of these extra blanks that isn't needed, trying the dearest first. One pass is enough,
// since showing a cell never makes another less needed.
fn Plan.prune(edit self, take extras: List<Cell>) {
  extras.sort_by(extra => -@prices.of(extra, @draft.counts))
  for extra in extras {
    @draft.set_blank(extra, false)
    if @ledger.links.dependents_of(extra).all(cell => @shortage(cell) is none) {
      @forget(extra)
    } else {
      @draft.set_blank(extra, true)
    }
  }
}

// About how many cells have been looked at. An offer may look at the whole table. Counting these,
// and not seconds, keeps the result the same on every machine.
fn Plan.work(self) -> i128 {
  row_count = @draft.counts.size
  i128(@offer_count) * row_count * (@draft.line_count() - row_count) + @draft.finder.work
}

// Tries to trade away each extra blank, dearest first. Returns true if that saved anything.
fn Plan.trade_each(edit self, work_limit: i128) -> Bool {
  before = @cost
  for extra in @ledger.links.extras().sorted_by(extra => -@prices.of(extra, @draft.counts)) {
    if @work() >= work_limit { break }
    if @ledger.links.has(extra) { @trade(extra) }
  }

  @cost < before
}

// Shows an extra blank, protects its dependents some other way, and keeps the result if it's
// cheaper. Cells are first covered one at a time, so this is how they come to share their blanks.
fn Plan.trade(edit self, extra: Cell) {
  @ledger.begin()
  before = @cost
  dependents = @ledger.links.dependents_of(extra)
  var suspects = Set.of(dependents.flat_map(cell => @ledger.links.supports_of(cell)))

  @draft.set_blank(extra, false)
  @draft.set_mandatory(extra, true)
  is_covered = dependents.all(cell => @cover(cell))
  @draft.set_mandatory(extra, false)
  if not is_covered {
    @draft.set_blank(extra, true)
    @roll_back()
    return
  }

  // The blanks that may now be needless are the old one's partners and the new ones' neighbors.
  @forget(extra)
  _ = suspects.swap_remove(extra)
  for change in @ledger.journal {
    if change is :blanked(cell) { suspects.extend(@draft.extras_in_line_with(cell)) }
  }

  @prune(suspects.keys())
  if @cost >= before { @roll_back() }
}

fn Plan.roll_back(edit self) {
  while @ledger.undo() is some(change) {
    match change {
      :blanked(extra) => {
        @draft.set_blank(extra, false)
        @cost -= @prices.of(extra, @draft.counts)
      }
      :shown(extra) => {
        @draft.set_blank(extra, true)
        @cost += @prices.of(extra, @draft.counts)
      }
      :replaced(_, _) => {}
    }
  }
}

// Returns the width of a sensitive cell's range if that's short of the margin. Otherwise it records
// the cell's supports.
fn Plan.shortage(edit self, cell: Cell) -> Int? {
  slack = @draft.slack(cell, @margin)
  if slack.width() < @margin { return slack.width() }
  @ledger.set_supports(cell, slack.supports)
  none
}

fn Plan.blank(edit self, extra: Cell) {
  @draft.set_blank(extra, true)
  @ledger.add(extra)
  @cost += @prices.of(extra, @draft.counts)
}

// Drops an extra that's been shown, once nothing depends on it.
fn Plan.forget(edit self, extra: Cell) {
  @ledger.remove(extra)
  @cost -= @prices.of(extra, @draft.counts)
}
