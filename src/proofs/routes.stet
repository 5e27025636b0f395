// What stays true during a search for the cheapest cycle, and why it ends.
part of routes

// Whether it began at its own end of the first step, and has taken only steps that are allowed.
spec fn Side.is_sound(self, draft: Draft, request: Request) -> Bool {
  @costs.size == draft.table().line_count()
    and @tree.root == @tree.direction.far(request.first)
    and @tree.reaches(@tree.root)
    and every step: Step {
      if @tree.took(step) { request.allows(step, draft) }
    }
}

// Whether its costs are within the price of some different cells, which keeps them from
// overflowing.
spec fn Side.is_paid_for(self, draft: Draft, prices: Prices) -> Bool {
  draft.table().allows(prices.rows)
    and are_different_cells(@paid, prices.rows)
    and @paid.size + @costs.count(cost => cost is none) <= @costs.size
    and (every cell in @paid {
      @tree.reaches(cell.row) and @tree.reaches(draft.counts.size + cell.column)
    })
    and every cost in @costs { (cost else 0) <= prices.of_cells(@paid) }
}

// Whether each line that it has reached, apart from the current one, is queued or has been
// explored. This says nothing of a search that leaves out some lines.
spec fn Side.is_thorough(self, current: Int, draft: Draft, request: Request) -> Bool {
  not request.is_exhaustive(draft) or every line in 0..@costs.size {
    not @tree.reaches(line) or line == current or @is_queued(line) or every other: Int {
      if request.allows(@tree.direction.step(line, other), draft) { @tree.reaches(other) }
    }
  }
}

spec fn Side.is_queued(self, line: Int) -> Bool {
  @costs.get(line) is some(some(cost)) and @queue.items().has(Visit { line, cost })
}

// Whether both sides have reached the line, or if there's none, they have no line in common.
spec fn is_meeting(best: Meeting?, a: Side, b: Side) -> Bool {
  if best is some(meeting) {
    a.tree.reaches(meeting.line) and b.tree.reaches(meeting.line)
  } else {
    every line: Int { not (a.tree.reaches(line) and b.tree.reaches(line)) }
  }
}

// This falls with each visit, since a line is only queued when its cost falls.
spec fn Side.potential(self) -> Int {
  claim result >= 0

  @queue.size + @costs.sum(cost => if cost is some(known) { known } else { highest_price + 1 })
}

// The lines that a side has reached when its queue runs out are a cut.
proof fn dead_end_is_hopeless(side: Side, draft: Draft, request: Request) {
  require is_at_blank(draft.table(), request.first),
    request.is_exhaustive(draft),
    side.queue.size == 0
  require side.is_sound(draft, request), side.is_thorough(-1, draft, request)
  require not side.tree.reaches(side.tree.direction.near(request.first))
  claim is_hopeless(request.first, draft.counts, draft.roles)

  lines = range_list(0, side.costs.size).filter(line => side.tree.reaches(line))
  prove every line: Int { lines.has(line) == side.tree.reaches(line) }
  cut = Cut { lines, direction: side.tree.direction }
  prove every table: Board {
    if table.allows(draft.counts) and hides_all_it_may(table, draft.roles) {
      is_at_limit(table, draft.counts, request.first)
    }
  } by {
    prove every step: Step {
      if blanks.is_open(step, request.first, table, draft.counts) { request.allows(step, draft) }
    }

    cuts.cut_shows_limit(table, draft.counts, cut, request.first)
  }
}
