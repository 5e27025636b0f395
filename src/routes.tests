import ./counts { Counts }
import ./rules { Goal, Rules, roles_of }

const usual = Rules { threshold: 5, margin: 1 }

// The counts around the cheapest cycle that raises the top left cell.
fn route(rows: [List<Int>], rules: Rules, room: Int = 1, span: Size = 100) -> List<Int>? {
  counts = Counts(rows)
  draft = Draft(counts.grid(), roles_of(counts, rules), [:sensitive, :settled])
  request = Request { first: Step.raising(Cell { row: 0, column: 0 }, rows.size), room, span }
  var router = Router(draft.line_count())
  cycle = try router.cheapest_cycle(draft, Prices(counts, rules.goal), request)
  cycle.map(step => step.cell(rows.size)).map(cell => rows[cell.row][cell.column])
}

const staircase: List<List<Int>> = [[1, 5, 90], [91, 6, 7], [9, 92, 8]]

test "the goal decides between few cells and small ones" {
  expect route(staircase, usual) == [1, 91, 6, 5]
  expect route(staircase, Rules { ..usual, goal: :fewest_people }) == [1, 9, 8, 7, 6, 5]
}

test "cells that are blank already are free" {
  expect route([[1, 2, 90], [91, 3, 4], [99, 92, 1]], usual) == [1, 91, 3, 2]
}

test "a cycle avoids mandatory cells, and those with too little room" {
  expect route(staircase, Rules { ..usual, mandatory: [Cell { row: 1, column: 1 }] })
    == [1, 9, 92, 5]
  expect route(staircase, usual, room: 6) == [1, 9, 8, 90]
  expect route(staircase, usual, room: 91) is none
}

test "a cycle keeps to the rows and columns within its span" {
  rules = Rules { ..usual, goal: :fewest_people }
  expect route(staircase, rules, span: 3) == [1, 9, 8, 7, 6, 5]
  expect route(staircase, rules, span: 2) == [1, 91, 6, 5]
  expect route(staircase, rules, span: 1) is none
}

test "a router gives the same cycle, for the same work, whatever it searched before" {
  counts = Counts(staircase)
  draft = Draft(counts.grid(), roles_of(counts, usual), [:sensitive, :settled])
  prices = Prices(counts, :fewest_people)
  corner = Cell { row: 0, column: 0 }
  request = Request { first: Step.raising(corner, 3), room: 1, span: 3 }
  var fresh = Router(6), used = Router(6)
  earlier = Request { first: Step.lowering(corner, 3), room: each(1, 6, 91), span: 3 }
  _ = used.cheapest_cycle(draft, prices, earlier)
  spent = used.work
  expect used.cheapest_cycle(draft, prices, request) == fresh.cheapest_cycle(draft, prices, request)
  expect used.work - spent == fresh.work
}
