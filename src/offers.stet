// Picks the next few cells to blank for a sensitive cell that's short of its margin.
import ./blanks { Step, is_at_blank, is_open, room_around, room_of }
import ./boards { Board }
import ./proofs/cuts { is_stuck }
import ./draft { Draft }
import ./prices { Prices }
import ./published { Cell }
import ./routes { Request, Router, is_hopeless }
import ./rules { can_protect, has_role, hides_all_it_may }

// Whether these are some different cells that are visible, and may be blanked.
pub spec fn is_offer(cells: [Cell], draft: Draft) -> Bool {
  cells.size > 0 and cells.all_distinct(cell => cell) and every cell in cells {
    has_role(draft.roles, cell, :optional) and not draft.table().is_blank(cell)
  }
}

// Returns the cells that cost the least for the width that they add to the cell's range, or none
// if nothing would widen it. `width` is what it has now. It searches `first_span` rows and
// columns around the cell, and only goes further if they have nothing to offer.
pub fn best_offer(
  edit draft: Draft,
  edit router: Router,
  prices: Prices,
  cell: Cell,
  first_span: Size,
  width: Int,
  margin: Int,
) -> List<Cell>? {
  proved require draft.table().is_blank(cell), not draft.table().leaves_doubt(cell, margin)
  proved require 0 <= width < margin,
    first_span >= 1,
    prices.rows == draft.counts,
    router.line_count() == draft.table().line_count()
  claim terminates
  claim draft.is_like(old draft), router.line_count() == old router.line_count()
  claim if result is some(offer) {
    is_offer(offer, draft)
  } else {
    not can_protect(cell, draft.counts, draft.roles, margin)
  }

  (down, up) = (Step.lowering(cell, draft.counts.size), Step.raising(cell, draft.counts.size))
  var offers = List<List<Cell>>(), span: Size = first_span
  loop {
    invariant draft.is_like(old draft) and offers.size == 0 and span >= 1
    decreases max(draft.line_count() - span, 0)

    add_offers(edit offers, edit draft, edit router, prices, down, span, width, margin)
    add_offers(edit offers, edit draft, edit router, prices, up, span, width, margin)
    if offers.size > 0 or span >= draft.line_count() { break }
    span = min(span * 2, draft.line_count())
  }

  proof if offers.size == 0 { limits_leave_no_doubt(draft, cell, margin) }

  // A cycle that was found for one direction usually helps in the other too, so it's measured.
  rates = offers.map(offer => {
    gain = width_with(edit draft, offer, cell, margin) - width
    F64(prices.of_all(offer, draft.counts)) / F64(gain)
  })

  offers[try rates.find_min_by(rate => rate)]
}

// The width that a cell's range would have, up to the margin, if an offer were taken.
fn width_with(edit draft: Draft, offer: [Cell], cell: Cell, margin: Int) -> Int {
  proved require is_offer(offer, draft), draft.table().is_blank(cell), margin >= 1
  claim draft.is_like(old draft) and result >= 0

  for at, extra in offer {
    invariant every other: Cell {
      draft.table().is_blank(other)
        == ((old draft).table().is_blank(other) or offer[..at].has(other))
    }

    draft.set_blank(extra, true)
  }

  width = draft.slack(cell, margin).width()
  for at, extra in offer {
    invariant every other: Cell {
      draft.table().is_blank(other)
        == ((old draft).table().is_blank(other) or offer[at..].has(other))
    }

    draft.set_blank(extra, false)
  }

  width
}

// The cheapest cycle may have little room, so this also offers dearer ones with at least twice as
// much each time, until one has all that's wanted.
fn add_offers(
  edit offers: List<List<Cell>>,
  edit draft: Draft,
  edit router: Router,
  prices: Prices,
  first: Step,
  span: Size,
  width: Int,
  margin: Int,
) {
  proved require is_at_blank(draft.table(), first), 0 <= width < margin
  proved require not draft.table().leaves_doubt(first.cell(draft.counts.size), margin)
  proved require every offer in offers { is_offer(offer, draft) }
  proved require router.line_count() == draft.table().line_count(), prices.rows == draft.counts
  claim router.line_count() == old router.line_count()
  claim draft.counts == old draft.counts, every offer in offers { is_offer(offer, draft) }
  claim offers.size > 0
    or old offers.size == 0 and (span < draft.line_count() or has_hopeless_end(draft, first))

  stretch = draft.stretch(first, margin)
  spec moved = draft.counts
  prove stretch.distance < margin
  wanted = min(margin - width, first.room(draft.counts))
  var room = 0
  while room < wanted {
    invariant every offer in offers { is_offer(offer, draft) }
    invariant room >= 0 and offers.size >= old offers.size and (room == 0 or offers.size > 0)
    decreases max(wanted - room, 0)

    request = Request { first, room: room + min(max(room, 1), wanted - room), span }
    cycle = router.cheapest_cycle(draft, prices, request) else break
    offers.push_unique(visible_cells(cycle, draft, proof_only(request)))
    prove every step in cycle { room_of(step, draft.counts) >= request.room }
    room = room_around(cycle, draft.counts)
    prove room >= request.room
  }

  prove offers.size > 0 or span < draft.line_count() or is_hopeless(first, moved, draft.roles)
  draft.release(stretch)
}

// There's always at least one, since the blanks alone have no more room.
fn visible_cells(cycle: [Step], draft: Draft, request: ProofOnly<Request>) -> List<Cell> {
  proved require request.is_met_by(cycle, draft), is_at_blank(draft.table(), request.first)
  proved require is_stuck(request.first, draft.table(), draft.counts)
  proved require 1 <= request.room <= room_of(request.first, draft.counts)
  claim is_offer(result, draft)

  var cells = List<Cell>()
  for at, step in cycle {
    invariant if cells.size == 0 {
      every i in 1..at {
        is_open(cycle[i], request.first, draft.table(), draft.counts)
      }
    } else {
      is_offer(cells, draft)
    }

    cell = step.cell(draft.counts.size)
    if not draft.is_blank[cell.row][cell.column] { cells.push_unique(cell) }
  }

  proof cuts.stuck_has_no_cycle(draft.table(), draft.counts, cycle)
  cells.sort()
  cells
}

// Whether the blanks let the step's cell go as far as it could with any others.
spec fn has_hopeless_end(draft: Draft, first: Step) -> Bool {
  any moved: List<List<Int>> {
    draft.table().allows(moved) and is_hopeless(first, moved, draft.roles)
  }
}

proof fn limits_leave_no_doubt(draft: Draft, cell: Cell, margin: Int) {
  require draft.table().is_blank(cell), not draft.table().leaves_doubt(cell, margin)
  require has_hopeless_end(draft, Step.lowering(cell, draft.counts.size))
  require has_hopeless_end(draft, Step.raising(cell, draft.counts.size))
  claim not can_protect(cell, draft.counts, draft.roles, margin)

  prove every table: Board {
    if table.allows(draft.counts) and hides_all_it_may(table, draft.roles) {
      not table.leaves_doubt(cell, margin)
    }
  } by {
    boards.more_blanks_allow_more(draft.table(), table, draft.counts)
  }
}
