import random
import ./cheapest { Loss, keeps_margins, least_loss, total_loss }
import ./counts { Counts }
import ./feasibility { shortfall }
import ./rules { Goal, roles_of }

fn loss_at(cell: Cell, counts: Counts, goal: Goal) -> Loss {
  Loss.of_blank(counts.rows[cell.row][cell.column], goal)
}

fn loss_of(cells: [Cell], counts: Counts, goal: Goal) -> Loss {
  total_loss(cells.map(cell => loss_at(cell, counts, goal)))
}

test "the blanks cost little more than the best that there are" {
  set_time_limit(120s)
  rules = Rules { threshold: 5, margin: each(4, 15), goal: each(Goal.all) }
  var rng = random.new(1), chosen_total = 0, best_total = 0, best_count = 0
  for _ in 0..100 {
    counts = Counts(List.filled_by(5, _ => List.filled_by(5, _ => rng.below(40))))
    roles = roles_of(counts, rules)
    var draft = Draft(counts.grid(), roles, [:sensitive, :settled, :optional])
    optional = cells_with(draft.roles, :optional)
    is_blank = choose_blanks(counts.grid(), roles, Prices(counts, rules.goal), rules)
    chosen = loss_of(optional.filter(cell => is_blank[cell.row][cell.column]), counts, rules.goal)
    undecided = optional.map(cell => (cell, loss_at(cell, counts, rules.goal)))
    best = least_loss(edit draft, rules.margin, undecided, chosen)
    chosen_total += chosen.by_goal
    best_total += best.by_goal
    if chosen == best { best_count += 1 }
  }

  expect chosen_total * 100 <= best_total * 102
  expect best_count >= 85
}

test "a trade finds what the first choice missed, unless no effort is allowed" {
  var rng = random.new(1)
  counts = Counts(List.filled_by(12, _ => List.filled_by(12, _ => rng.below(60))))
  people = [0, 1_000_000].map(effort => {
    rules = Rules { threshold: 5, margin: 10, goal: :fewest_people, effort }
    is_blank =
      choose_blanks(counts.grid(), roles_of(counts, rules), Prices(counts, rules.goal), rules)
    loss_of(counts.publish(is_blank).blank_cells(), counts, rules.goal).by_goal
  })

  expect people[1] < people[0]
}

test "a settled cell is free to lean on, and stays blank even if nothing needs it" {
  counts = Counts([[1, 5, 50, 9], [6, 7, 60, 9]])
  rules = Rules { threshold: 5, margin: 3 }
  var roles = roles_of(counts, rules)
  for (row, column) in [(0, 2), (1, 2), (1, 3)] { roles[row][column] = :settled }
  expect choose_blanks(counts.grid(), roles, Prices(counts, rules.goal), rules)
    == [[true, false, true, false], [true, false, true, true]]
}

// A plan that has covered each small count. By default there's one, and it takes a rectangle.
fn covered_plan(
  rows: List<List<Int>> = [[1, 6, 50], [7, 5, 60]],
  rules: Rules = Rules { threshold: 5, margin: 3 },
) -> Plan {
  counts = Counts(rows)
  var plan = Plan(counts.grid(), roles_of(counts, rules), Prices(counts, rules.goal), rules.margin)
  plan.cover_each()
  plan
}

// What a plan that isn't tangled is given.
fn Plan.no_neighbors(self) -> Neighbors { Neighbors.empty(proof_only(@draft.roles)) }

test "the dearest blank is the first that's tried" {
  plan = covered_plan()
  order = plan.dearest_first(plan.ledger.links.extras())
  expect order.map(cell => plan.draft.counts[cell.row][cell.column]) == [7, 6, 5]
}

// Only large tables are tangled, so this takes their steps on small ones.
test "a plan that's been thinned ends up safe, with no needless blank" (seed: u64) {
  set_time_limit(120s)
  var rng = random.new(seed)
  (height, width) = (3 + rng.below(10), 3 + rng.below(10))
  rows = List.filled_by(height, _ => List.filled_by(width, _ => rng.below(30)))
  rules = Rules { threshold: 5, margin: 1 + rng.below(40), goal: Goal.all[rng.below(2)] }
  roles = roles_of(Counts(rows), rules)
  if shortfall(Counts(rows), roles, rules) is not none { return }

  var plan = covered_plan(rows, rules)
  neighbors = Neighbors(roles)
  plan.thin(neighbors)
  plan.cover_each()
  plan.prune(neighbors)
  expect keeps_margins(edit plan.draft, rules.margin)
  for extra in plan.ledger.links.extras() {
    plan.draft.set_blank(extra, false)
    expect not keeps_margins(edit plan.draft, rules.margin)
    plan.draft.set_blank(extra, true)
  }
}

test "thinning shows a blank that the small count in its row can spare" {
  var plan = covered_plan([[1, 5, 6, 7], [50, 8, 9, 10]], Rules { threshold: 5, margin: 14 })
  spare = Cell { row: 0, column: 1 }
  expect plan.ledger.links.has(spare)
  plan.thin(Neighbors(plan.draft.roles))
  expect not plan.ledger.links.has(spare) and keeps_margins(edit plan.draft, 14)
}

test "outside a trade, the journal only holds the latest step" {
  var rng = random.new(1)
  var plan = covered_plan(List.filled_by(40, _ => [1] + List.filled_by(3, _ => 5 + rng.below(40))))
  expect plan.ledger.journal.count(change => change is :replaced(_, _)) == 1
  plan.prune(plan.no_neighbors())
  expect plan.ledger.journal.count(change => change is :shown(_)) <= 1
  expect plan.ledger.journal.size <= 40 + 1
}

test "effort is spent by both kinds of search" {
  plan = covered_plan()
  expect plan.router.work > 0 and plan.draft.work() > 0
  expect plan.spent().looks == plan.router.work + plan.draft.work()
}

// Pads a table with mandatory zeros to several times its height and width, covers it, and tries
// each trade once.
fn padded_plan(rows: [List<Int>], margin: Int, times: Int) -> Plan {
  var padded = List.filled(rows.size * times, List.filled(rows[0].size * times, 0))
  var mandatory = List<Cell>()
  for row, edit counts in padded {
    for column, edit count in counts {
      if rows.get(row)?.get(column) is some(own) {
        count = own
      } else {
        mandatory.push(Cell { row, column })
      }
    }
  }

  var plan = covered_plan(padded, Rules { threshold: 5, margin, mandatory })
  _ = plan.trade_each(plan.no_neighbors(), Budget(plan.spent(), 1 << 56))
  plan
}

// The padding makes each line longer, but a search never gets to the lines that it adds.
test "effort is only spent on the lines that are looked along" (seed: u64) {
  set_time_limit(120s)
  var rng = random.new(seed)
  (height, width, times) = (3 + rng.below(5), 3 + rng.below(5), 2 + rng.below(6))
  var rows = List.filled_by(height, _ => List.filled_by(width, _ => 5 + rng.below(40)))
  for _ in 0..=rng.below(4) { rows[rng.below(height)][rng.below(width)] = 1 + rng.below(4) }
  margin = 1 + rng.below(4)
  rules = Rules { threshold: 5, margin }

  // `protect` refuses such a table before it makes a plan.
  if shortfall(Counts(rows), roles_of(Counts(rows), rules), rules) is not none { return }
  (plain, padded) = (padded_plan(rows, margin, 1), padded_plan(rows, margin, times))
  expect plain.spent().looks <= padded.spent().looks <= plain.spent().looks * times

  // Small counts that hide each other need no search for extra blanks.
  expect (padded.spent().looks == plain.spent().looks) == (plain.cost == 0)
}

test "no trade begins once the effort is spent" {
  var plan = covered_plan()
  spent = plan.spent().looks
  expect not plan.trade_each(plan.no_neighbors(), Budget(plan.spent(), 0))
    and plan.spent().looks == spent
  expect not plan.trade_each(plan.no_neighbors(), Budget(plan.spent(), 1))
    and plan.spent().looks > spent
}

// Each small count relies on dozens of other rows, so a whole trade covers dozens of cells again.
test "a trade stops soon after its total effort reaches the limit, and leaves the table safe" {
  set_time_limit(120s)
  var rng = random.new(1)
  rows = List.filled_by(100, _ => [1] + List.filled_by(3, _ => 100 + rng.below(900)))
  var plan = covered_plan(rows, Rules { threshold: 5, margin: 50 })
  plan.prune(plan.no_neighbors())
  extra = plan.ledger.links.extras().max_by(each => plan.ledger.links.dependents_of(each).size)
    else panic("there are no extra blanks")
  var unhurried = copy plan
  unhurried.trade(extra, plan.no_neighbors(), Budget(plan.spent(), 1 << 56))
  whole = unhurried.spent().total() - plan.spent().total()
  expect whole > unhurried.spent().looks - plan.spent().looks

  limit = plan.spent().total() + whole * each(1..9) / 10
  plan.trade(extra, plan.no_neighbors(), Budget {
    most_looks: Int.max_value(),
    most_in_total: limit,
  })

  expect limit <= plan.spent().total() <= limit + whole / 10
  expect keeps_margins(edit plan.draft, 50)
}
