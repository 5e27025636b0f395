// The terms that a Plan's claims use.
part of plan

// Whether the ledger has this extra blank, but the draft shows it, to see if it can be spared.
spec fn Plan.is_on_trial(self, extra: Cell) -> Bool {
  @ledger.links.has(extra) and not @draft.table().is_blank(extra)
}

spec fn Plan.is_settled(self) -> Bool {
  every cell: Cell { not @is_on_trial(cell) }
}

// Whether the supports that are recorded for a cell would give it its margin.
spec fn Plan.covers(self, cell: Cell) -> Bool {
  @task.is_enough(@ledger.links.supports_of(cell), cell)
}

spec fn Plan.covers_all(self) -> Bool {
  every cell: Cell {
    if @task.is_sensitive(cell) { @covers(cell) }
  }
}

// Whether the draft has the caller's roles, and no cell is held visible for a trade.
spec fn Plan.is_open(self) -> Bool {
  every cell: Cell {
    has_role(@draft.roles, cell, :optional) == has_role(@task.roles, cell, :optional)
  }
}

// This holds between one prune or trade and the next.
spec fn Plan.is_sound(self) -> Bool { @is_settled() and @covers_all() and @is_open() }

spec fn Plan.is_minimal(self) -> Bool {
  every extra: Cell {
    if @ledger.links.has(extra) { @task.needs(extra, @draft.table()) }
  }
}

// Whether only this cell's supports have changed, and if they have, they're enough and are blank.
spec fn Plan.has_resupported(self, cell: Cell, is_done: Bool, before: Plan) -> Bool {
  (every other: Cell {
    other == cell and is_done
      or @ledger.links.supports_of(other) == before.ledger.links.supports_of(other)
  }) and (not is_done or @covers(cell) and @draft.table().hides(@ledger.links.supports_of(cell)))
}

// Whether it has kept each extra blank, and has the same ones on trial.
spec fn Plan.extends(self, before: Plan) -> Bool {
  every cell: Cell {
    @is_on_trial(cell) == before.is_on_trial(cell)
      and (@ledger.links.has(cell) or not before.ledger.links.has(cell))
  }
}

// Whether this is the one blank on trial, and only these cells still rely on it.
spec fn Plan.is_awaited_only_by(self, extra: Cell, cells: [Cell]) -> Bool {
  every cell: Cell {
    @is_on_trial(cell) == (cell == extra)
      and (cells.has(cell) or not @ledger.links.supports_of(cell).has(extra))
  }
}

proof fn same_blanks_are_needed(before: Plan, after: Plan) {
  require before.task == after.task, after.is_sound(), before.is_open()
  require after.draft.is_like(before.draft)
  claim if before.is_minimal() { after.is_minimal() }

  safety.still_needed(after.task, before.draft.table(), after.draft.table())
}

// What a finished plan shows of its draft holds of any true table with the blanks that it chose.
proof fn sound_plan_is_safe(plan: Plan, table: Board) {
  spec task = plan.task

  require plan.is_sound(), plan.is_minimal()
  require table.allows(task.rows), follows(table, task.roles, plan.draft.is_blank)

  claim task.is_met_by(table) and task.needs_each_extra(table)

  prove every cell: Cell { table.is_blank(cell) == plan.draft.table().is_blank(cell) }
  prove every cell: Cell { table.hides(plan.ledger.links.supports_of(cell)) }

  // Each of its extra blanks is in the ledger, so it's needed.
  prove every blank: Cell {
    if table.is_blank(blank) and not stays_blank(task.roles, blank) { plan.ledger.links.has(blank) }
  }

  safety.still_needed(task, plan.draft.table(), table)
}
