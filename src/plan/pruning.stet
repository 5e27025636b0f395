// Shows each extra blank that no sensitive cell needs.
part of plan

// Shows each extra blank that isn't needed, trying the dearest first. One pass is enough, since
// showing a cell never makes another less needed.
fn Plan.prune(edit self, neighbors: Neighbors) {
  proved require @is_sound(), neighbors.roles == @task.roles
  claim @is_sound() and @is_minimal() and @cost <= old @cost

  order = @dearest_first(@ledger.links.extras())
  for at, extra in order {
    invariant every later in order[at..] { @ledger.links.has(later) }
    invariant every other: Cell {
      if @ledger.links.has(other) { order[at..].has(other) or @task.needs(other, @draft.table()) }
    }

    // Those that were kept earlier are still needed afterward.
    spec before = @draft.table()
    @ledger.begin()
    @show_unless_needed(extra, neighbors)
    proof safety.still_needed(@task, before, @draft.table())
  }
}

fn Plan.show_unless_needed(edit self, extra: Cell, neighbors: Neighbors) {
  proved require @is_sound(), @ledger.links.has(extra), neighbors.roles == @task.roles
  claim @is_sound() and @cost <= old @cost and @draft.table().is_within((old @draft).table())
  claim every other: Cell {
    other == extra or @ledger.links.has(other) == (old @ledger).links.has(other)
  }

  claim if @ledger.links.has(extra) { @task.needs(extra, @draft.table()) }

  @draft.set_blank(extra, false)
  if (@short_neighbor(extra, neighbors) else @short_dependent(extra)) is some(cell) {
    spec without = @draft.table()
    @draft.set_blank(extra, true)
    proof safety.shortage_shows_need(@task, extra, @draft.table(), without, cell)
  } else {
    @forget(extra)
  }
}

// Finds other supports for the dependents of a blank on trial, up to the first that has none.
fn Plan.short_dependent(edit self, extra: Cell) -> Cell? {
  proved require @covers_all(), every cell: Cell { @is_on_trial(cell) == (cell == extra) }
  claim @covers_all() and @draft.is_like(old @draft)
  claim every other: Cell { @ledger.links.has(other) == (old @ledger).links.has(other) }
  claim if result is some(cell) {
    @task.is_sensitive(cell) and not @draft.table().leaves_doubt(cell, @margin)
  } else {
    @ledger.links.is_unused(extra)
  }

  dependents = @ledger.links.dependents_of(extra)
  for at, cell in dependents {
    invariant @covers_all() and @is_awaited_only_by(extra, dependents[at..])

    if @shortage(cell) is not none { return cell }
  }

  none
}
