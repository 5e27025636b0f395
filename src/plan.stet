// Chooses the extra blanks. Finding the very cheapest choice is NP-hard, so this is a heuristic.
part proofs/plan

import ./boards { Board, Grid }
import ./draft { Draft }
import ./effort { Budget, Effort }
import ./ledger { Ledger }
import ./neighbors { Neighbors }
import ./offers { best_offer }
import ./prices { Price, Prices, highest_price }
import ./published { Cell, is_grid }
import ./routes { Router }
import ./rules { Role, Rules, can_protect, cells_with, has_role, may_move, stays_blank }
import ./safety { Task }

// Returns a flag for each cell, which is set if it should be blank. The table has to be one that
// can be protected.
pub fn choose_blanks(
  grid: Grid,
  roles: [List<Role>],
  take prices: Prices,
  rules: Rules,
) -> List<List<Bool>> {
  spec task = Task { rows: grid.rows, roles, margin: rules.margin }

  proved require is_grid(roles, grid.rows.size, grid.column_count), rules.margin >= 1
  proved require prices.rows == grid.rows, may_move(grid.rows, roles)
  proved require every cell: Cell {
    if task.is_sensitive(cell) { can_protect(cell, grid.rows, roles, rules.margin) }
  }

  claim terminates
  claim is_grid(result, grid.rows.size, grid.column_count)
  claim every table: Board {
    if table.allows(grid.rows) and follows(table, roles, result) {
      task.is_met_by(table) and task.needs_each_extra(table)
    }
  }

  var plan = Plan(grid, roles, prices, rules.margin)
  plan.cover_each()

  // A tangled plan asks a blank's neighbors before its dependents, here and in each step below. In
  // any other, the dependents are as quick to ask.
  var neighbors = Neighbors.empty(proof_only(roles))
  if plan.is_tangled() {
    neighbors = Neighbors(roles)
    plan.thin(neighbors)
    plan.cover_each()
  }

  plan.prune(neighbors)
  budget = Budget(plan.spent(), rules.effort)
  while plan.trade_each(neighbors, budget) {
    invariant plan.is_sound() and plan.is_minimal()
    decreases plan.cost

    plan.prune(neighbors)
  }

  prove every table: Board {
    if table.allows(grid.rows) and follows(table, roles, plan.draft.is_blank) {
      task.is_met_by(table) and task.needs_each_extra(table)
    }
  } by {
    prove every cell: Cell { table.is_blank(cell) == plan.draft.table().is_blank(cell) }
    prove every cell: Cell { table.hides(plan.ledger.links.supports_of(cell)) }
    safety.still_needed(task, plan.draft.table(), table)
  }

  plan.draft.is_blank
}

// How many rows and columns around a sensitive cell to search first for its extra blanks. Searching
// them all for each of very many cells would take minutes, and with so many, there are others
// nearby to share blanks with.
fn span_for(sensitive_count: Size) -> Size {
  // It only falls short of a table's side if there are very many. The figures are written out, so
  // that a slip in a constant is caught too.
  claim every side: Size {
    if sensitive_count >= 1 {
      (result < side) == (side > 1_000 and sensitive_count * side > 50_000_000)
    }
  }

  max(lines_to_search / max(sensitive_count, 1), least_span)
}

// For all the sensitive cells together. This many take a few seconds.
const lines_to_search = 50_000_000
const least_span = 1_000

// Whether the table hides just the cells that stay blank, and the optional ones that are chosen.
pub spec fn follows(table: Board, roles: [List<Role>], is_chosen: [List<Bool>]) -> Bool {
  every cell: Cell {
    table.is_blank(cell)
      == (stays_blank(roles, cell)
        or has_role(roles, cell, :optional)
          and cell.is_in(is_chosen)
          and is_chosen[cell.row][cell.column])
  }
}

type Plan {
  draft: Draft,
  sensitive: List<Cell>,
  router: Router,
  span: Size,
  prices: Prices,
  margin: Int,
  ledger: Ledger,
  // The price of all the extra blanks.
  cost: Price = 0,
  supports_recorded: Int = 0,
  task: ProofOnly<Task>,
}
  claim @draft.counts == @task.rows
    and @prices.rows == @task.rows
    and @ledger.roles == @task.roles
    and @margin == @task.margin
    and @margin >= 1
  claim is_grid(@task.roles, @task.rows.size, @draft.table().column_totals.size)
  claim @router.line_count() == @draft.table().line_count() and @span >= 1
  claim @cost == @prices.of_cells(@ledger.links.extra_list())
  claim every cell: Cell { @sensitive.has(cell) == @task.is_sensitive(cell) }
  claim every cell: Cell {
    has_role(@draft.roles, cell, :sensitive) == @task.is_sensitive(cell)
      and stays_blank(@draft.roles, cell) == stays_blank(@task.roles, cell)
      and (not has_role(@draft.roles, cell, :optional) or has_role(@task.roles, cell, :optional))
      and (not @draft.is_extra(cell) or @ledger.links.has(cell))
  }

// Begins with no extra blanks.
fn Plan.new(grid: Grid, roles: [List<Role>], take prices: Prices, margin: Int) -> Plan {
  spec task = Task { rows: grid.rows, roles, margin }

  proved require is_grid(roles, grid.rows.size, grid.column_count), margin >= 1
  proved require prices.rows == grid.rows, may_move(grid.rows, roles)
  claim result.task == task and result.draft.roles == roles and result.is_settled()

  draft = Draft(grid, roles, [:sensitive, :settled])
  sensitive = cells_with(roles, :sensitive)
  Plan {
    router: Router(draft.line_count()),
    span: span_for(sensitive.size),
    draft,
    sensitive,
    prices,
    margin,
    ledger: Ledger(roles),
    task: proof_only(task),
  }
}

fn Plan.cover_each(edit self) {
  proved require @is_settled(), @is_open(), @draft.roles == @task.roles
  proved require every cell in @sensitive { can_protect(cell, @task.rows, @task.roles, @margin) }
  claim terminates
  claim @is_sound()

  for at in 0..@sensitive.size {
    invariant @is_settled() and every done in @sensitive[..at] { @covers(done) }

    @ledger.begin()
    if not @cover(@sensitive[at]) {
      panic("no blanks were found for a cell that can be protected")
    }
  }
}

// Adds blanks until a sensitive cell has its margin. Returns false if there are none left to try.
fn Plan.cover(edit self, cell: Cell) -> Bool {
  proved require @task.is_sensitive(cell)
  proved require every extra: Cell {
    not (@is_on_trial(extra) and has_role(@draft.roles, extra, :optional))
  }

  claim terminates
  claim @extends(old self) and @has_resupported(cell, result, old self)
  claim result or not can_protect(cell, @task.rows, @draft.roles, @margin)

  while @shortage(cell) is some(width) {
    invariant @extends(old self) and @has_resupported(cell, false, old self)
    decreases highest_price - @cost

    offer =
      best_offer(edit @draft, edit @router, @prices, cell, @span, width, @margin) else return false
    spec cost_before = @cost
    for at, extra in offer {
      invariant every later in offer[at..] { not @ledger.links.has(later) }
      invariant @cost >= cost_before + at

      @blank(extra)
    }
  }

  true
}

// Whether the sensitive cells rely on so many blanks that pruning could take over a few seconds. A
// cell's supports are all sought afresh whenever one of them is shown.
fn Plan.is_tangled(self) -> Bool {
  var cost: i128 = 0
  for cell in @sensitive {
    count = i128(@ledger.links.supports_of(cell).size)
    cost += count * count
    if cost > most_supports_to_seek { return true }
  }

  false
}

const most_supports_to_seek = 10_000_000

// Shows each extra blank that its neighbors can spare, without asking any other cell. That leaves
// little to prune, but all the sensitive cells have to be covered again.
fn Plan.thin(edit self, neighbors: Neighbors) {
  proved require @is_settled(), neighbors.roles == @task.roles
  claim @is_settled()

  for at in 0..@sensitive.size {
    invariant every done in @sensitive[..at] { @ledger.links.supports_of(done).size == 0 }

    @ledger.begin()
    @ledger.set_supports(@sensitive[at], [])
  }

  order = @dearest_first(@ledger.links.extras()).filter(extra => not neighbors.of(extra).is_empty())
  for at, extra in order {
    invariant @is_settled() and every later in order[at..] { @ledger.links.has(later) }

    @draft.set_blank(extra, false)
    if @short_neighbor(extra, neighbors) is none {
      @forget(extra)
    } else {
      @draft.set_blank(extra, true)
    }
  }
}

// One of a cell's neighbors that's short of its margin.
fn Plan.short_neighbor(edit self, extra: Cell, neighbors: Neighbors) -> Cell? {
  proved require neighbors.roles == @task.roles
  claim @draft.is_like(old @draft)
  claim if result is some(cell) {
    @task.is_sensitive(cell) and not @draft.table().leaves_doubt(cell, @margin)
  }

  for cell in neighbors.of(extra) {
    if @draft.slack(cell, @margin).width() < @margin { return cell }
  }

  none
}

// Shows each extra blank that isn't needed, trying the dearest first. One pass is enough, since
// showing a cell never makes another less needed.
fn Plan.prune(edit self, neighbors: Neighbors) {
  proved require @is_sound(), neighbors.roles == @task.roles
  claim @is_sound() and @is_minimal() and @cost <= old @cost

  order = @dearest_first(@ledger.links.extras())
  for at, extra in order {
    invariant every later in order[at..] { @ledger.links.has(later) }
    invariant every other: Cell {
      if @ledger.links.has(other) { order[at..].has(other) or @task.needs(other, @draft.table()) }
    }

    // Those that were kept earlier are still needed afterward.
    spec before = @draft.table()
    @ledger.begin()
    @show_unless_needed(extra, neighbors)
    proof safety.still_needed(@task, before, @draft.table())
  }
}

fn Plan.show_unless_needed(edit self, extra: Cell, neighbors: Neighbors) {
  proved require @is_sound(), @ledger.links.has(extra), neighbors.roles == @task.roles
  claim @is_sound() and @cost <= old @cost and @draft.table().is_within((old @draft).table())
  claim every other: Cell {
    other == extra or @ledger.links.has(other) == (old @ledger).links.has(other)
  }

  claim if @ledger.links.has(extra) { @task.needs(extra, @draft.table()) }

  @draft.set_blank(extra, false)
  if (@short_neighbor(extra, neighbors) else @short_dependent(extra)) is some(cell) {
    spec without = @draft.table()
    @draft.set_blank(extra, true)
    proof safety.shortage_shows_need(@task, extra, @draft.table(), without, cell)
  } else {
    @forget(extra)
  }
}

// Finds other supports for the dependents of a blank on trial, up to the first that has none.
fn Plan.short_dependent(edit self, extra: Cell) -> Cell? {
  proved require @covers_all(), every cell: Cell { @is_on_trial(cell) == (cell == extra) }
  claim @covers_all() and @draft.is_like(old @draft)
  claim every other: Cell { @ledger.links.has(other) == (old @ledger).links.has(other) }
  claim if result is some(cell) {
    @task.is_sensitive(cell) and not @draft.table().leaves_doubt(cell, @margin)
  } else {
    @ledger.links.is_unused(extra)
  }

  dependents = @ledger.links.dependents_of(extra)
  for at, cell in dependents {
    invariant @covers_all() and @is_awaited_only_by(extra, dependents[at..])

    if @shortage(cell) is not none { return cell }
  }

  none
}

fn Plan.dearest_first(self, extras: [Cell]) -> List<Cell> {
  proved require every extra in extras { @ledger.links.has(extra) }
  claim every extra: Cell { result.has(extra) == extras.has(extra) }
  claim if extras.all_distinct(extra => extra) { result.all_distinct(extra => extra) }

  priced = extras.map(extra => (extra, @prices.of(extra, @draft.counts)))
  priced.sorted_by(((_, price)) => -price).map(((extra, _)) => extra)
}

fn Plan.spent(self) -> Effort {
  Effort { looks: @router.work.saturating_add(@draft.work()), supports: @supports_recorded }
}

// Tries to trade away each extra blank, dearest first. Returns true if that saved anything.
fn Plan.trade_each(edit self, neighbors: Neighbors, budget: Budget) -> Bool {
  proved require @is_sound(), neighbors.roles == @task.roles
  claim @is_sound() and if result { @cost < old @cost } else { @draft.is_like(old @draft) }

  before = @cost
  for extra in @dearest_first(@ledger.links.extras()) {
    invariant @is_sound() and (@cost < before or @cost == before and @draft.is_like(old @draft))

    if not budget.lets_trade_begin(@spent()) { break }
    if @ledger.links.has(extra) { @trade(extra, neighbors, budget) }
  }

  @cost < before
}

// Shows an extra blank, protects its dependents some other way, and keeps the result if it's
// cheaper. Cells are first covered one at a time, so this is how they come to share their blanks.
fn Plan.trade(edit self, extra: Cell, neighbors: Neighbors, budget: Budget) {
  proved require @is_sound(), @ledger.links.has(extra), neighbors.roles == @task.roles
  claim @is_sound() and (@cost < old @cost or @cost == old @cost and @draft.is_like(old @draft))

  @ledger.begin()
  before = @cost
  partners = @ledger.links.partners_of(extra)
  if not @replace(extra, budget) {
    @roll_back()
    return
  }

  suspects = @dearest_first(@suspects(partners))
  for at, suspect in suspects {
    invariant @is_sound() and every later in suspects[at..] { @ledger.links.has(later) }

    if not budget.lets_trade_go_on(@spent()) { break }
    @show_unless_needed(suspect, neighbors)
  }

  if @cost >= before { @roll_back() }
}

// Covers an extra blank's dependents without it, and shows it. Returns false if that can't be done
// within the budget.
fn Plan.replace(edit self, extra: Cell, budget: Budget) -> Bool {
  proved require @is_sound(), @ledger.links.has(extra)
  claim @is_sound()
  claim every other: Cell {
    if other != extra and (old @ledger).links.has(other) { @ledger.links.has(other) }
  }

  @draft.set_blank(extra, false)
  @draft.set_mandatory(extra, true)
  dependents = @ledger.links.dependents_of(extra)
  var is_covered = true
  for at, cell in dependents {
    invariant @covers_all() and @is_awaited_only_by(extra, dependents[at..]) and is_covered

    is_covered = budget.lets_trade_go_on(@spent()) and @cover(cell)
    if not is_covered { break }
  }

  @draft.set_mandatory(extra, false)
  if is_covered { @forget(extra) } else { @draft.set_blank(extra, true) }
  is_covered
}

// The blanks that may now be needless are the old one's partners and the new ones' neighbors.
fn Plan.suspects(self, take partners: Set<Cell>) -> List<Cell> {
  proved require every extra in partners { @ledger.links.has(extra) }
  claim result.all_distinct(extra => extra), every extra in result { @ledger.links.has(extra) }

  for change in @ledger.journal {
    invariant every extra in partners { @ledger.links.has(extra) }

    if change is :blanked(cell) { partners.extend(@draft.extras_in_line_with(cell)) }
  }

  partners.keys()
}

fn Plan.roll_back(edit self) {
  proved require @is_settled(), @is_open()
  claim terminates
  claim @is_settled() and @ledger.links.is_like(@ledger.start)
  claim @cost == @prices.of_cells(@ledger.start.extra_list())

  while @undo() { decreases @ledger.journal.size }

  proof prices.same_cells(@prices, @ledger.links.extra_list(), @ledger.start.extra_list())
}

// Undoes the latest change. Returns false if there's none left.
fn Plan.undo(edit self) -> Bool {
  proved require @is_settled(), @is_open()
  claim @is_settled()
  claim if result {
    @ledger.journal.size < old @ledger.journal.size
  } else {
    @ledger.links.is_like(@ledger.start)
  }

  spec before = @ledger.links.extra_list()
  change = @ledger.undo() else return false
  spec after = @ledger.links.extra_list()
  match change {
    :blanked(extra) => {
      proof prices.one_more(@prices, after, before, extra)
      @draft.set_blank(extra, false)
      @cost -= @prices.of(extra, @draft.counts)
    }
    :shown(extra) => {
      proof prices.one_more(@prices, before, after, extra)
      @draft.set_blank(extra, true)
      @cost += @prices.of(extra, @draft.counts)
    }
    :replaced(_, _) => {
      proof prices.same_cells(@prices, before, after)
    }
  }

  true
}

// Returns the width of a sensitive cell's range if that's short of the margin. Otherwise it records
// the cell's supports.
fn Plan.shortage(edit self, cell: Cell) -> Int? {
  proved require @task.is_sensitive(cell)
  claim @has_resupported(cell, result is none, old self)
  claim @ledger.links.differs_only_at(cell, old @ledger.links)
  claim if result is some(width) {
    0 <= width < @margin and not @draft.table().leaves_doubt(cell, @margin)
  }

  slack = @draft.slack(cell, @margin)
  if slack.width() < @margin { return slack.width() }
  prove @task.is_enough(slack.supports, cell)
  @supports_recorded = @supports_recorded.saturating_add(slack.supports.size)

  // The copy has no spare room. The list that was gathered may have several times what it needs.
  @ledger.set_supports(cell, copy slack.supports[..])
  none
}

fn Plan.blank(edit self, extra: Cell) {
  proved require has_role(@draft.roles, extra, :optional), not @ledger.links.has(extra)
  claim @ledger.links.adds(extra, old @ledger.links) and @extends(old self) and @cost > old @cost

  spec before = @ledger.links.extra_list()
  @draft.set_blank(extra, true)
  @ledger.add(extra)
  proof prices.one_more(@prices, before, @ledger.links.extra_list(), extra)
  @cost += @prices.of(extra, @draft.counts)
}

// Drops an extra that's been shown, once nothing depends on it.
fn Plan.forget(edit self, extra: Cell) {
  proved require @is_on_trial(extra), @ledger.links.is_unused(extra)
  claim (old @ledger.links).adds(extra, @ledger.links) and @cost < old @cost

  spec before = @ledger.links.extra_list()
  @ledger.remove(extra)
  proof prices.one_more(@prices, @ledger.links.extra_list(), before, extra)
  @cost -= @prices.of(extra, @draft.counts)
}
