// Trades extra blanks for cheaper ones, for as long as the budget lasts.
part of plan

// Tries to trade away each extra blank, dearest first. Returns true if that saved anything.
fn Plan.trade_each(edit self, neighbors: Neighbors, budget: Budget) -> Bool {
  proved require @is_sound(), neighbors.roles == @task.roles
  claim @is_sound() and if result { @cost < old @cost } else { @draft.is_like(old @draft) }
  claim if not result and (old self).is_minimal() { @is_minimal() }

  before = @cost
  for extra in @dearest_first(@ledger.links.extras()) {
    invariant @is_sound() and (@cost < before or @cost == before and @draft.is_like(old @draft))

    if not budget.lets_trade_begin(@spent()) { break }
    if @ledger.links.has(extra) { @trade(extra, neighbors, budget) }
  }

  proof if @cost == before { same_blanks_are_needed(old self, self) }
  @cost < before
}

// Shows an extra blank, protects its dependents some other way, and keeps the result if it's
// cheaper. Cells are first covered one at a time, so this is how they come to share their blanks.
fn Plan.trade(edit self, extra: Cell, neighbors: Neighbors, budget: Budget) {
  proved require @is_sound(), @ledger.links.has(extra), neighbors.roles == @task.roles
  claim @is_sound() and (@cost < old @cost or @cost == old @cost and @draft.is_like(old @draft))

  @ledger.begin()
  before = @cost
  partners = @ledger.links.partners_of(extra)
  if not @replace(extra, budget) {
    @roll_back()
    return
  }

  suspects = @dearest_first(@suspects(partners))
  for at, suspect in suspects {
    invariant @is_sound() and every later in suspects[at..] { @ledger.links.has(later) }

    if not budget.lets_trade_go_on(@spent()) { break }
    @show_unless_needed(suspect, neighbors)
  }

  if @cost >= before { @roll_back() }
}

// Covers an extra blank's dependents without it, and shows it. Returns false if that can't be done
// within the budget.
fn Plan.replace(edit self, extra: Cell, budget: Budget) -> Bool {
  proved require @is_sound(), @ledger.links.has(extra)
  claim @is_sound()
  claim every other: Cell {
    if other != extra and (old @ledger).links.has(other) { @ledger.links.has(other) }
  }

  @draft.set_blank(extra, false)
  @draft.set_mandatory(extra, true)
  dependents = @ledger.links.dependents_of(extra)
  var is_covered = true
  for at, cell in dependents {
    invariant @covers_all() and @is_awaited_only_by(extra, dependents[at..]) and is_covered

    is_covered = budget.lets_trade_go_on(@spent()) and @cover(cell)
    if not is_covered { break }
  }

  @draft.set_mandatory(extra, false)
  if is_covered { @forget(extra) } else { @draft.set_blank(extra, true) }
  is_covered
}

// The blanks that may now be needless are the old one's partners and the new ones' neighbors.
fn Plan.suspects(self, take partners: Set<Cell>) -> List<Cell> {
  proved require every extra in partners { @ledger.links.has(extra) }
  claim result.all_distinct(extra => extra), every extra in result { @ledger.links.has(extra) }

  for change in @ledger.journal {
    invariant every extra in partners { @ledger.links.has(extra) }

    if change is :blanked(cell) { partners.extend(@draft.extras_in_line_with(cell)) }
  }

  partners.keys()
}

fn Plan.spent(self) -> Effort {
  Effort { looks: @router.work.saturating_add(@draft.work()), supports: @supports_recorded }
}
