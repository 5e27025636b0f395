// Adds blanks until each sensitive cell has its margin.
part of plan

fn Plan.cover_each(edit self) {
  proved require @is_settled(), @is_open(), @draft.roles == @task.roles
  proved require every cell in @sensitive { can_protect(cell, @task.rows, @task.roles, @margin) }
  claim terminates
  claim @is_sound()

  for at in 0..@sensitive.size {
    invariant @is_settled() and every done in @sensitive[..at] { @covers(done) }

    @ledger.begin()
    if not @cover(@sensitive[at]) {
      panic("no blanks were found for a cell that can be protected")
    }
  }
}

// Adds blanks until a sensitive cell has its margin. Returns false if there are none left to try.
fn Plan.cover(edit self, cell: Cell) -> Bool {
  proved require @task.is_sensitive(cell)
  proved require every extra: Cell {
    not (@is_on_trial(extra) and has_role(@draft.roles, extra, :optional))
  }

  claim terminates
  claim @extends(old self) and @has_resupported(cell, result, old self)
  claim result or not can_protect(cell, @task.rows, @draft.roles, @margin)

  while @shortage(cell) is some(width) {
    invariant @extends(old self) and @has_resupported(cell, false, old self)
    decreases highest_price - @cost

    offer =
      best_offer(edit @draft, edit @router, @prices, cell, @span, width, @margin) else return false
    spec cost_before = @cost
    for at, extra in offer {
      invariant every later in offer[at..] { not @ledger.links.has(later) }
      invariant @cost >= cost_before + at

      @blank(extra)
    }
  }

  true
}

// How many rows and columns around a sensitive cell to search first for its extra blanks. Searching
// them all for each of very many cells would take minutes, and with so many, there are others
// nearby to share blanks with.
fn span_for(sensitive_count: Size) -> Size {
  // It only falls short of a table's side if there are very many. The figures are written out, so
  // that a slip in a constant is caught too.
  claim every side: Size {
    if sensitive_count >= 1 {
      (result < side) == (side > 1_000 and sensitive_count * side > 50_000_000)
    }
  }

  max(lines_to_search / max(sensitive_count, 1), least_span)
}

// For all the sensitive cells together. This many take a few seconds.
const lines_to_search = 50_000_000
const least_span = 1_000
