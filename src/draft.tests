import ./counts { Counts }
import ./rules { Rules, roles_of }

const corner = Cell { row: 0, column: 0 }
const others = [Cell { row: 0, column: 1 }, Cell { row: 1, column: 0 }, Cell { row: 1, column: 1 }]

fn rectangle() -> Draft {
  counts = Counts([[2, 10], [7, 30]])
  Draft(counts.grid(), roles_of(counts, Rules { threshold: 5, margin: 1 }), [
    :sensitive,
    :settled,
    :optional,
  ])
}

test "slack is measured up to the margin, and leaves the counts as they were" {
  var draft = rectangle()
  expect draft.slack(corner, 1) == Slack { down: 1, up: 0, supports: others }
  expect draft.slack(corner, 5) == Slack { down: 2, up: 3, supports: others }
  expect draft.slack(corner, Int.max_value()) == Slack { down: 2, up: 7, supports: others }
  expect draft.counts == [[2, 10], [7, 30]]
}

test "showing a support takes the slack away, and blanking it brings it back" {
  var draft = rectangle()
  support = others[each(0..3)]
  draft.set_blank(support, false)
  expect draft.slack(corner, 5) == Slack { down: 0, up: 0, supports: [] }
  draft.set_blank(support, true)
  expect draft.slack(corner, 5).width() == 5
}

test "showing a blank counts the others that are looked through to find it" {
  var draft = rectangle()
  draft.set_blank(Cell { row: 0, column: 1 }, false)

  // It's the last blank in its row, and the last but one in its column.
  expect draft.work() == 1 + 2
}
