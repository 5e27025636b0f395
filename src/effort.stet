// Measures what a plan has spent, and decides when its trades have to stop. It counts steps and not
// seconds, so that the blanks are the same on every machine.

pub data Effort {
  // About how many cells the searches have looked at.
  looks: Int,
  // How many supports have been recorded.
  supports: Int,
}

// All that's been spent, as a number of looks that would take as long.
pub fn Effort.total(self) -> Int {
  @looks.saturating_add(@supports.saturating_mul(looks_per_support))
}

const looks_per_support = 16

// A caller's effort sets two limits, because one would be either too lax or too strict.
//
// The limit on looks is only tested between trades, so that even a small effort finishes the trade
// that it begins. But where each cell relies on hundreds of blanks, recording them takes far longer
// than finding them, and one trade could take minutes. So the limit on the total counts that too,
// and can stop a trade midway. It's a little higher, so that it doesn't cut a small table's short.
pub data Budget { most_looks: Int, most_in_total: Int }

// Allows this much more than has been spent.
pub fn Budget.new(spent: Effort, allowed: Size) -> Budget {
  Budget {
    most_looks: spent.looks.saturating_add(allowed),
    most_in_total: spent.total().saturating_add(allowed + looks_to_finish),
  }
}

// About a tenth of a second, which is enough for any trade in a small table to finish.
const looks_to_finish = 10_000_000

pub fn Budget.lets_trade_begin(self, spent: Effort) -> Bool {
  spent.looks < @most_looks and @lets_trade_go_on(spent)
}

pub fn Budget.lets_trade_go_on(self, spent: Effort) -> Bool { spent.total() < @most_in_total }
