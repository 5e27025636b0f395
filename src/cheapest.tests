// Finds the very cheapest safe blanks by trying every choice, to judge the ones that are chosen.
import ./draft { Draft }
import ./published { Cell }
import ./rules { Goal, cells_with }

// How many totals a choice of extra blanks has, and then what the goal counts.
pub data Loss { totals: Int = 0, by_goal: Int = 0 }

pub Loss is Ordered

// The loss from blanking one cell or total that has so many people.
pub fn Loss.of_blank(people: Int, goal: Goal, is_total: Bool = false) -> Loss {
  by_goal = match goal {
    :fewest_cells => 1
    :fewest_people => people
  }

  Loss { totals: if is_total { 1 } else { 0 }, by_goal }
}

pub fn total_loss(losses: [Loss]) -> Loss {
  Loss { totals: losses.sum(loss => loss.totals), by_goal: losses.sum(loss => loss.by_goal) }
}

pub fn keeps_margins(edit draft: Draft, margin: Int) -> Bool {
  cells_with(draft.roles, :sensitive).all(cell => draft.slack(cell, margin).width() >= margin)
}

// Tries every way to show some of the undecided cells, which are blank to begin with, and each have
// a loss if they stay so. Returns the least loss that's safe, or `best` if that's less.
pub fn least_loss(
  edit draft: Draft,
  margin: Int,
  undecided: [(Cell, Loss)],
  best: Loss,
  spent: Loss = Loss {},
) -> Loss {
  if spent >= best { return best }
  (cell, loss) = undecided.first() else return spent
  var least = best
  draft.set_blank(cell, false)
  if keeps_margins(edit draft, margin) {
    least = least_loss(edit draft, margin, undecided[1..], least, spent)
  }

  draft.set_blank(cell, true)
  least_loss(edit draft, margin, undecided[1..], least, total_loss([spent, loss]))
}
