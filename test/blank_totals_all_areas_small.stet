// A blank total should cost about what any other blank does, however many there are. This draws
// tables of areas with few people each, where thousands of totals are small or have to be blank for
// the margin, and gives each a time limit that's several times what it takes.
import random
import suppress { Goal, Rules }
import suppress/with_totals { protect }
import ./trials { insist, insist_in_time, time_used, transposed }

const cell_count = 150_000

// Some groups are commoner than others.
fn counts_by_area(edit rng: random.Rng, group_count: Int, most_people: Int) -> List<List<Int>> {
  least_people = rng.below(4)
  var rows = List.filled(cell_count / group_count, List.filled(group_count, 0))
  for edit row in rows {
    for _ in 0..least_people + rng.below(most_people - least_people) {
      row[rng.below(group_count / 2 + rng.below(group_count / 2) + 1)] += 1
    }
  }

  rows
}

fn main() {
  var rng = random.new(1)
  for at, group_count in [4, 8, 30, 50] {
    most_people = 10 + rng.below(15)
    tall = counts_by_area(edit rng, group_count, most_people)
    rows = if at % 2 == 0 { tall } else { transposed(tall) }
    rules = Rules {
      threshold: 5,
      margin: most_people / 2,
      is_zero_sensitive: group_count > 10,
      goal: Goal.all[rng.below(2)],
    }

    start = time_used()
    total_count = protect(rows, rules).private_audit.count(blank => blank.place is :total(_))
    name = "{rows.size} x {rows[0].size}"
    insist_in_time("{name}: {total_count} blank totals", time_used() - start, 40s)
    insist(total_count >= 1_000, "{name} to have thousands of blank totals")
  }
}
