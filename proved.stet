// The rule for releasing the same counts again. It's about two calls, so it's claimed here.
//
// Each lemma is given a first release, and terms for a second. Those have the same counts in any
// order, ask for the same protection, and mark just what the first showed. The second release then
// succeeds, and has the first's blanks and ranges.
import ./src/orders { Order, ask_the_same }
import ./src/proofs/releases
import ./src/published { Cell }
import ./src/totals/tables { Place }
import ./src/totals/terms { Terms }
import ./suppress
import ./with_totals

pub proof fn plain_release_repeats(
  earlier: Terms,
  first: suppress.Protected,
  later: Terms,
  order: Order,
) {
  require suppress.protect(earlier.rows, earlier.rules) returns found and found == first
  require order.rearranges(earlier.rows, later.rows), ask_the_same(earlier.rules, later.rules)
  require every cell: Cell {
    later.rules.mandatory.has(cell)
      == (cell.is_in(later.rows) and not first.table.is_blank(order.cell_before(cell)))
  }

  claim suppress.protect(later.rows, later.rules) returns second
    and (every cell: Cell {
      second.table.is_blank(cell) == first.table.is_blank(order.cell_before(cell))
    })
    and every blank in second.private_audit {
      every before in first.private_audit {
        if before.cell == order.cell_before(blank.cell) { blank.range == before.range }
      }
    }

  releases.plain_can_repeat(earlier, first.table, later, order)
  if suppress.protect(later.rows, later.rules) returns second {
    releases.plain_must_repeat(earlier, first.table, later, second.table, order)
  }
}

pub proof fn release_with_totals_repeats(
  earlier: Terms,
  first: with_totals.Protected,
  later: Terms,
  order: Order,
) {
  require with_totals.protect(earlier.rows, earlier.rules, earlier.mandatory_totals) returns found
    and found == first
  require order.rearranges(earlier.rows, later.rows), ask_the_same(earlier.rules, later.rules)
  require every place: Place {
    later.is_mandatory(place)
      == (place.is_in(later.rows) and not first.table.is_blank(order.place_before(place)))
  }

  claim with_totals.protect(later.rows, later.rules, later.mandatory_totals) returns second
    and (every place: Place {
      second.table.is_blank(place) == first.table.is_blank(order.place_before(place))
    })
    and every blank in second.private_audit {
      every before in first.private_audit {
        if before.place == order.place_before(blank.place) { blank.range == before.range }
      }
    }

  releases.can_repeat(earlier, first.table, later, order)
  if with_totals.protect(later.rows, later.rules, later.mandatory_totals) returns second {
    releases.must_repeat(earlier, first.table, later, second.table, order)
  }
}
