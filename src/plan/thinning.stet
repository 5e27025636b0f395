// Quickly drops most of the needless blanks from a plan that would be slow to prune.
part of plan

// Whether the sensitive cells rely on so many blanks that pruning could take over a few seconds. A
// cell's supports are all sought afresh whenever one of them is shown.
fn Plan.is_tangled(self) -> Bool {
  var cost: i128 = 0
  for cell in @sensitive {
    count = i128(@ledger.links.supports_of(cell).size)
    cost += count * count
    if cost > most_supports_to_seek { return true }
  }

  false
}

const most_supports_to_seek = 10_000_000

// Shows each extra blank that its neighbors can spare, without asking any other cell. That leaves
// little to prune, but all the sensitive cells have to be covered again.
fn Plan.thin(edit self, neighbors: Neighbors) {
  proved require @is_settled(), neighbors.roles == @task.roles
  claim @is_settled()

  for at in 0..@sensitive.size {
    invariant every done in @sensitive[..at] { @ledger.links.supports_of(done).size == 0 }

    @ledger.begin()
    @ledger.set_supports(@sensitive[at], [])
  }

  order = @dearest_first(@ledger.links.extras()).filter(extra => not neighbors.of(extra).is_empty())
  for at, extra in order {
    invariant @is_settled() and every later in order[at..] { @ledger.links.has(later) }

    @draft.set_blank(extra, false)
    if @short_neighbor(extra, neighbors) is none {
      @forget(extra)
    } else {
      @draft.set_blank(extra, true)
    }
  }
}

// One of a cell's neighbors that's short of its margin.
fn Plan.short_neighbor(edit self, extra: Cell, neighbors: Neighbors) -> Cell? {
  proved require neighbors.roles == @task.roles
  claim @draft.is_like(old @draft)
  claim if result is some(cell) {
    @task.is_sensitive(cell) and not @draft.table().leaves_doubt(cell, @margin)
  }

  for cell in neighbors.of(extra) {
    if @draft.slack(cell, @margin).width() < @margin { return cell }
  }

  none
}
