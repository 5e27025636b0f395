// Chooses the extra blanks. Finding the very cheapest choice is NP-hard, so this is a heuristic.
//
// This file has the order of the steps, the plan that they share, and the changes that they make to
// it. Each step is in a part of its own.
part plan/covering, plan/thinning, plan/pruning, plan/trading, plan/undoing
part proofs/plan

import ./boards { Board, Grid }
import ./draft { Draft }
import ./effort { Budget, Effort }
import ./ledger { Ledger }
import ./neighbors { Neighbors }
import ./offers { best_offer }
import ./prices { Price, Prices, highest_price }
import ./published { Cell, is_grid }
import ./routes { Router }
import ./rules { Role, Rules, can_protect, cells_with, has_role, may_move, stays_blank }
import ./proofs/safety { Task }

// Returns a flag for each cell, which is set if it should be blank. The table has to be one that
// can be protected.
pub fn choose_blanks(
  grid: Grid,
  roles: [List<Role>],
  take prices: Prices,
  rules: Rules,
) -> List<List<Bool>> {
  spec task = Task { rows: grid.rows, roles, margin: rules.margin }

  proved require is_grid(roles, grid.rows.size, grid.column_count), rules.margin >= 1
  proved require prices.rows == grid.rows, may_move(grid.rows, roles)
  proved require every cell: Cell {
    if task.is_sensitive(cell) { can_protect(cell, grid.rows, roles, rules.margin) }
  }

  claim terminates
  claim is_grid(result, grid.rows.size, grid.column_count)
  claim every table: Board {
    if table.allows(grid.rows) and follows(table, roles, result) {
      task.is_met_by(table) and task.needs_each_extra(table)
    }
  }

  var plan = Plan(grid, roles, prices, rules.margin)
  plan.cover_each()

  // A tangled plan asks a blank's neighbors before its dependents, here and in each step below. In
  // any other, the dependents are as quick to ask.
  var neighbors = Neighbors.empty(proof_only(roles))
  if plan.is_tangled() {
    neighbors = Neighbors(roles)
    plan.thin(neighbors)
    plan.cover_each()
  }

  plan.prune(neighbors)
  budget = Budget(plan.spent(), rules.effort)
  while plan.trade_each(neighbors, budget) {
    invariant plan.is_sound() and plan.is_minimal()
    decreases plan.cost

    plan.prune(neighbors)
  }

  prove every table: Board {
    if table.allows(grid.rows) and follows(table, roles, plan.draft.is_blank) {
      task.is_met_by(table) and task.needs_each_extra(table)
    }
  } by {
    sound_plan_is_safe(plan, table)
  }

  plan.draft.is_blank
}

// Whether the table hides just the cells that stay blank, and the optional ones that are chosen.
pub spec fn follows(table: Board, roles: [List<Role>], is_chosen: [List<Bool>]) -> Bool {
  every cell: Cell {
    table.is_blank(cell)
      == (stays_blank(roles, cell)
        or has_role(roles, cell, :optional)
          and cell.is_in(is_chosen)
          and is_chosen[cell.row][cell.column])
  }
}

type Plan {
  draft: Draft,
  sensitive: List<Cell>,
  router: Router,
  span: Size,
  prices: Prices,
  margin: Int,
  ledger: Ledger,
  // The price of all the extra blanks.
  cost: Price = 0,
  supports_recorded: Int = 0,
  task: ProofOnly<Task>,
}
  claim @draft.counts == @task.rows
    and @prices.rows == @task.rows
    and @ledger.roles == @task.roles
    and @margin == @task.margin
    and @margin >= 1
  claim is_grid(@task.roles, @task.rows.size, @draft.table().column_totals.size)
  claim @router.line_count() == @draft.table().line_count() and @span >= 1
  claim @cost == @prices.of_cells(@ledger.links.extra_list())
  claim every cell: Cell { @sensitive.has(cell) == @task.is_sensitive(cell) }
  claim every cell: Cell {
    has_role(@draft.roles, cell, :sensitive) == @task.is_sensitive(cell)
      and stays_blank(@draft.roles, cell) == stays_blank(@task.roles, cell)
      and (not has_role(@draft.roles, cell, :optional) or has_role(@task.roles, cell, :optional))
      and (not @draft.is_extra(cell) or @ledger.links.has(cell))
  }

// Begins with no extra blanks.
fn Plan.new(grid: Grid, roles: [List<Role>], take prices: Prices, margin: Int) -> Plan {
  spec task = Task { rows: grid.rows, roles, margin }

  proved require is_grid(roles, grid.rows.size, grid.column_count), margin >= 1
  proved require prices.rows == grid.rows, may_move(grid.rows, roles)
  claim result.task == task and result.draft.roles == roles and result.is_settled()

  draft = Draft(grid, roles, [:sensitive, :settled])
  sensitive = cells_with(roles, :sensitive)
  Plan {
    router: Router(draft.line_count()),
    span: span_for(sensitive.size),
    draft,
    sensitive,
    prices,
    margin,
    ledger: Ledger(roles),
    task: proof_only(task),
  }
}

fn Plan.dearest_first(self, extras: [Cell]) -> List<Cell> {
  proved require every extra in extras { @ledger.links.has(extra) }
  claim every extra: Cell { result.has(extra) == extras.has(extra) }
  claim if extras.all_distinct(extra => extra) { result.all_distinct(extra => extra) }

  priced = extras.map(extra => (extra, @prices.of(extra, @draft.counts)))
  priced.sorted_by(((_, price)) => -price).map(((extra, _)) => extra)
}

// Returns the width of a sensitive cell's range if that's short of the margin. Otherwise it records
// the cell's supports.
fn Plan.shortage(edit self, cell: Cell) -> Int? {
  proved require @task.is_sensitive(cell)
  claim @has_resupported(cell, result is none, old self)
  claim @ledger.links.differs_only_at(cell, old @ledger.links)
  claim if result is some(width) {
    0 <= width < @margin and not @draft.table().leaves_doubt(cell, @margin)
  }

  slack = @draft.slack(cell, @margin)
  if slack.width() < @margin { return slack.width() }
  prove @task.is_enough(slack.supports, cell)
  @supports_recorded = @supports_recorded.saturating_add(slack.supports.size)

  // The copy has no spare room. The list that was gathered may have several times what it needs.
  @ledger.set_supports(cell, copy slack.supports[..])
  none
}

fn Plan.blank(edit self, extra: Cell) {
  proved require has_role(@draft.roles, extra, :optional), not @ledger.links.has(extra)
  claim @ledger.links.adds(extra, old @ledger.links) and @extends(old self) and @cost > old @cost

  spec before = @ledger.links.extra_list()
  @draft.set_blank(extra, true)
  @ledger.add(extra)
  proof prices.one_more(@prices, before, @ledger.links.extra_list(), extra)
  @cost += @prices.of(extra, @draft.counts)
}

// Drops an extra that's been shown, once nothing depends on it.
fn Plan.forget(edit self, extra: Cell) {
  proved require @is_on_trial(extra), @ledger.links.is_unused(extra)
  claim (old @ledger.links).adds(extra, @ledger.links) and @cost < old @cost

  spec before = @ledger.links.extra_list()
  @ledger.remove(extra)
  proof prices.one_more(@prices, @ledger.links.extra_list(), before, extra)
  @cost -= @prices.of(extra, @draft.counts)
}
