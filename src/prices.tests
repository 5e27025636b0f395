import random
import ./totals/tables { Place }

const rows: List<List<Int>> = [[0, 1, 90], [5, 60, 7], [8, 9, 9]]

fn all_places(bordered: Bordered) -> List<Place> {
  bordered.publish(bordered.grid.rows.map(row => row.map(_ => true))).blank_places()
}

// How many totals a choice has, then what the goal counts, and then what the other goal does.
fn loss(places: [Place], bordered: Bordered, goal: Goal) -> (Int, Int, Int) {
  totals = places.count(place => place is :total(_))
  people = places.sum(place => bordered.count_at(place))
  match goal {
    :fewest_cells => (totals, places.size, people)
    :fewest_people => (totals, people, places.size)
  }
}

test "fewer totals cost less, and then a total counts like a cell of its size" (seed: u64) {
  var rng = random.new(seed)
  scale = each(1, 1 << 53)
  bordered = Bordered(Counts(rows.map(row => row.map(count => count * scale))))
  goal = each(Goal.all)
  prices = Prices.with_totals(bordered, goal)
  choices = List.filled_by(20, _ => all_places(bordered).filter(_ => rng.below(2) == 0))
  by_price = choices.sorted_by(places => {
    prices.of_all(places.map(place => bordered.cell_of(place)), bordered.grid.rows)
  })

  expect by_price == choices.sorted_by(places => loss(places, bordered, goal))
}
