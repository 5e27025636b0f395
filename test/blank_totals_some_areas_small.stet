// Tables of 10,000 areas by 10 groups with hundreds of small totals should take seconds. This draws
// several kinds, and gives each a time limit that's far above what it takes.
import random
import suppress { Cell, Goal, Rules }
import suppress/with_totals { Total, protect }
import ./trials { insist, insist_in_time, time_used, transposed }

const area_count = 10_000
const group_count = 10

// Each kind has villages, whose totals are small.
type Kind =
  // One area in 25 is a village.
  | villages
  // Nine times as many are, so thousands of totals are blank.
  | many_villages
  // Zeros are sensitive, and one group is so rare that its total is small too.
  | rare_group
  // Half of the larger areas have mandatory totals, and the margin is wide.
  | wide_margin
  // One area in 25 has a small count and all its others mandatory, so its total has to go.
  | pinned_areas

fn draw_area(edit rng: random.Rng, kind: Kind) -> List<Int> {
  if rng.below(25) >= if kind is :many_villages { 9 } else { 1 } {
    size = 1 + rng.below(10)
    return List.filled_by(group_count, group => rng.below((5 + 10 * group) * size))
  }

  var counts = List.filled(group_count, 0)
  for _ in 0..=rng.below(4) { counts[rng.below(group_count)] += 1 }
  counts
}

fn check(kind: Kind, is_wide: Bool, goal: Goal) {
  var rng = random.new(1), rules = Rules { threshold: 5, margin: 4, goal }, totals = List<Total>()
  var areas = List.filled_by(area_count, _ => draw_area(edit rng, kind))
  for area, edit counts in areas {
    match kind {
      :villages | :many_villages => {}
      :rare_group => {
        rules.is_zero_sensitive = true
        counts[0] = if area % 5_000 == 0 { 1 } else { 0 }
      }
      :wide_margin => {
        rules.margin = 50
        if area % 2 == 0 and counts.sum() > 500 {
          totals.push(if is_wide { :column(area) } else { :row(area) })
        }
      }
      :pinned_areas => if area % 25 == 0 {
        for group, edit count in counts {
          count = if group == 0 { 2 } else { count + 5 }
          cell = if is_wide {
            Cell { row: group, column: area }
          } else {
            Cell { row: area, column: group }
          }

          if group > 0 { rules.mandatory.push(cell) }
        }
      }
    }
  }

  rows = if is_wide { transposed(areas) } else { areas }
  start = time_used()
  blanks = protect(rows, rules, totals).private_audit
  time = time_used() - start
  blank_totals = blanks.filter(blank => blank.place is :total(_))
  small_count = blank_totals.count(blank => blank.is_sensitive)
  name = "{kind.name}, {rows.size} x {rows[0].size}"
  counts =
    "{blanks.size} blanks, {small_count} small totals and {blank_totals.size - small_count} extra"
  insist_in_time("{name}: {counts}", time, 60s)
  insist(small_count >= 200, "{name} to have hundreds of small totals")
}

fn main() {
  for kind in Kind.all { check(kind, is_wide: false, goal: :fewest_cells) }
  check(:many_villages, is_wide: true, goal: :fewest_people)
}
