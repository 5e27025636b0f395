const small = Cell { row: 0, column: 0 }
const first = Cell { row: 0, column: 1 }
const second = Cell { row: 0, column: 2 }

test "undoing a trade brings back the old blank and who relied on it, and no more" {
  var ledger = Ledger([[:sensitive, :optional, :optional]])
  ledger.add(first)
  ledger.set_supports(small, [first])

  ledger.begin()
  ledger.add(second)
  ledger.set_supports(small, [second])
  ledger.remove(first)
  expect ledger.links.extras() == [second] and ledger.links.dependents_of(second) == [small]

  expect ledger.undo() == :shown(first)
  expect ledger.undo() == :replaced(small, [first])
  expect ledger.undo() == :blanked(second)
  expect ledger.undo() is none
  expect ledger.links.extras() == [first] and ledger.links.dependents_of(first) == [small]
}
