// Picks the next few cells to blank for a sensitive cell that's short of its margin.
import ./blanks { Step, room_around }
import ./draft { Draft }
import ./prices { Prices }
import ./published { Cell }
import ./routes { Request, cheapest_cycle }

// Returns the cells that cost the least for the width that they add to the cell's range, or none
// if nothing would widen it. `width` is what it has now.
pub fn best_offer(
  edit draft: Draft,
  prices: Prices,
  cell: Cell,
  width: Int,
  margin: Int,
) -> List<Cell>? {
  require width < margin

  var offers = List<List<Cell>>()
  for first in [Step.lowering(cell, draft.counts.size), Step.raising(cell, draft.counts.size)] {
    stretch = draft.stretch(first, margin)
    add_offers(edit offers, draft, prices, first, min(margin - width, first.room(draft.counts)))
    draft.release(stretch)
  }

  // A cycle that was found for one direction usually helps in the other too, so it's measured.
  rates = offers.map(offer => {
    for extra in offer { draft.set_blank(extra, true) }
    gain = draft.slack(cell, margin).width() - width
    for extra in offer { draft.set_blank(extra, false) }
    F64(prices.of_all(offer, draft.counts)) / F64(gain)
  })

  offers[try rates.find_min_by(rate => rate)]
}

// The cheapest cycle may have little room, so this also offers dearer ones with at least twice as
// much each time, until one has all that's wanted.
fn add_offers(
  edit offers: List<List<Cell>>,
  draft: Draft,
  prices: Prices,
  first: Step,
  wanted: Int,
) {
  var room = 0
  while room < wanted {
    request = Request { first, room: room + min(max(room, 1), wanted - room) }
    cycle = cheapest_cycle(draft, prices, request) else return
    var offer = List<Cell>()
    for step in cycle {
      cell = step.cell(draft.counts.size)
      if not draft.is_blank[cell.row][cell.column] { offer.push_unique(cell) }
    }

    offer.sort()
    offers.push_unique(offer)
    room = room_around(cycle, draft.counts)
  }
}
