// Takes back a trade that saved nothing, by the ledger's journal.
part of plan

fn Plan.roll_back(edit self) {
  proved require @is_settled(), @is_open()
  claim terminates
  claim @is_settled() and @ledger.links.is_like(@ledger.start)
  claim @cost == @prices.of_cells(@ledger.start.extra_list())

  while @undo() { decreases @ledger.journal.size }

  proof prices.same_cells(@prices, @ledger.links.extra_list(), @ledger.start.extra_list())
}

// Undoes the latest change. Returns false if there's none left.
fn Plan.undo(edit self) -> Bool {
  proved require @is_settled(), @is_open()
  claim @is_settled()
  claim if result {
    @ledger.journal.size < old @ledger.journal.size
  } else {
    @ledger.links.is_like(@ledger.start)
  }

  spec before = @ledger.links.extra_list()
  change = @ledger.undo() else return false
  spec after = @ledger.links.extra_list()
  match change {
    :blanked(extra) => {
      proof prices.one_more(@prices, after, before, extra)
      @draft.set_blank(extra, false)
      @cost -= @prices.of(extra, @draft.counts)
    }
    :shown(extra) => {
      proof prices.one_more(@prices, before, after, extra)
      @draft.set_blank(extra, true)
      @cost += @prices.of(extra, @draft.counts)
    }
    :replaced(_, _) => {
      proof prices.same_cells(@prices, before, after)
    }
  }

  true
}
