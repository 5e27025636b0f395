// Chooses the extra blanks. Finding the very cheapest choice is NP-hard, so this is a heuristic.
import ./counts { Counts }
import ./draft { Draft }
import ./offers { best_offer }
import ./prices { Prices }
import ./published { Cell, is_grid }
import ./rules { Role, Rules }

// Returns a flag for each cell, which is set if it should be blank. The table has to be one that
// can be protected.
pub fn choose_blanks(counts: Counts, roles: [List<Role>], rules: Rules) -> List<List<Bool>> {
  proved require is_grid(roles, counts.rows.size, counts.column_count)
  claim is_grid(result, counts.rows.size, counts.column_count)

  var plan = Plan {
    draft: Draft(counts, roles, [:sensitive]),
    prices: Prices(counts, rules.goal),
    margin: rules.margin,
  }

  for cell in plan.draft.cells_with(:sensitive) {
    if not plan.cover(cell) {
      panic("no blanks were found for a cell that can be protected")
    }
  }

  plan.prune(plan.dependents.keys())
  work_limit = plan.work() + rules.effort
  while plan.trade_each(work_limit) { plan.prune(plan.dependents.keys()) }
  plan.draft.is_blank
}

type Plan {
  draft: Draft,
  prices: Prices,
  margin: Int,
  // For each sensitive cell, some extra blanks that are enough to give it its margin.
  supports: Map<Cell, List<Cell>> = Map(),
  // For each extra blank, the sensitive cells that it supports. Only those can miss it.
  dependents: Map<Cell, Set<Cell>> = Map(),
  // The price of all the extra blanks.
  cost: i128 = 0,
  // What has changed since the current trade began.
  journal: List<Change> = [],
  offer_count: Int = 0,
}

// A cell was blanked or shown, or a sensitive cell's supports replaced the ones given here.
type Change = blanked(Cell) | shown(Cell) | replaced(Cell, List<Cell>)

// Adds blanks until a sensitive cell has its margin. Returns false if there are none left to try.
fn Plan.cover(edit self, cell: Cell) -> Bool {
  while @shortage(cell) is some(width) {
    @offer_count += 1
    offer = best_offer(edit @draft, @prices, cell, width, @margin) else return false
    for extra in offer { @blank(extra) }
  }

  true
}

// Shows each of these extra blanks that isn't needed, trying the dearest first. One pass is enough,
// since showing a cell never makes another less needed.
fn Plan.prune(edit self, take extras: List<Cell>) {
  extras.sort_by(extra => -@prices.of(extra, @draft.counts))
  for extra in extras {
    @draft.set_blank(extra, false)
    if @dependents[extra].keys().all(cell => @shortage(cell) is none) {
      @forget(extra)
    } else {
      @draft.set_blank(extra, true)
    }
  }
}

// About how many cells have been looked at. An offer may look at the whole table. Counting these,
// and not seconds, keeps the result the same on every machine.
fn Plan.work(self) -> i128 {
  row_count = @draft.counts.size
  i128(@offer_count) * row_count * (@draft.line_count() - row_count) + @draft.finder.work
}

// Tries to trade away each extra blank, dearest first. Returns true if that saved anything.
fn Plan.trade_each(edit self, work_limit: i128) -> Bool {
  before = @cost
  for extra in @dependents.keys().sorted_by(extra => -@prices.of(extra, @draft.counts)) {
    if @work() >= work_limit { break }
    if @dependents.has(extra) { @trade(extra) }
  }

  @cost < before
}

// Shows an extra blank, protects its dependents some other way, and keeps the result if it's
// cheaper. Cells are first covered one at a time, so this is how they come to share their blanks.
fn Plan.trade(edit self, extra: Cell) {
  @journal.clear()
  before = @cost
  dependents = @dependents[extra].keys()
  var suspects = Set.of(dependents.flat_map(cell => @supports[cell]))

  @draft.set_blank(extra, false)
  @draft.set_mandatory(extra, true)
  is_covered = dependents.all(cell => @cover(cell))
  @draft.set_mandatory(extra, false)
  if not is_covered {
    @draft.set_blank(extra, true)
    @roll_back()
    return
  }

  // The blanks that may now be needless are the old one's partners and the new ones' neighbors.
  @forget(extra)
  _ = suspects.swap_remove(extra)
  for change in @journal {
    if change is :blanked(cell) { suspects.extend(@draft.extras_in_line_with(cell)) }
  }

  @prune(suspects.keys())
  if @cost >= before { @roll_back() }
}

fn Plan.roll_back(edit self) {
  for change in replace(edit @journal, []).reversed() {
    match change {
      :blanked(extra) => {
        @draft.set_blank(extra, false)
        @forget(extra)
      }
      :shown(extra) => @blank(extra)
      :replaced(cell, supports) => @set_supports(cell, supports)
    }
  }
}

// Returns the width of a sensitive cell's range if that's short of the margin. Otherwise it records
// the cell's supports.
fn Plan.shortage(edit self, cell: Cell) -> Int? {
  slack = @draft.slack(cell, @margin)
  if slack.width() < @margin { return slack.width() }
  @set_supports(cell, slack.supports)
  none
}

fn Plan.blank(edit self, extra: Cell) {
  @draft.set_blank(extra, true)
  @dependents[extra] = Set()
  @cost += @prices.of(extra, @draft.counts)
  @journal.push(:blanked(extra))
}

// Drops an extra that's been shown, once nothing depends on it.
fn Plan.forget(edit self, extra: Cell) {
  require @dependents[extra].is_empty()

  _ = @dependents.swap_remove(extra)
  @cost -= @prices.of(extra, @draft.counts)
  @journal.push(:shown(extra))
}

fn Plan.set_supports(edit self, cell: Cell, take supports: List<Cell>) {
  edit current = @supports.get_or_insert(cell, [])
  for extra in current { _ = @dependents[extra].swap_remove(cell) }
  for extra in supports { @dependents[extra].add(cell) }
  @journal.push(:replaced(cell, replace(edit current, supports)))
}
