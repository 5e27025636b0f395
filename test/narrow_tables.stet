// A table of many small areas by a few groups has tens of thousands of blanks, and a few very long
// lines. If anything looks along one of those for each blank, it takes minutes. This draws such
// tables both ways up, and gives each a time limit that's far above what it takes.
import random
import suppress { Goal, Rules, protect }
import ./trials { insist_in_time, time_used, transposed }

const cell_count = 800_000

// Areas and groups both vary in size, so some groups are rare, and many of their counts are 0.
fn counts_by_area(edit rng: random.Rng) -> List<List<Int>> {
  group_count = 4 + rng.below(12)
  usual_counts = List.filled_by(group_count, group => 4 + rng.below(10 + 30 * group))
  List.filled_by(cell_count / group_count, _ => {
    size = 1 + rng.below(10)

    // The last group is large everywhere, so that each area's total leaves room for the margin.
    usual_counts.map(usual => rng.below(usual * size)) + [20 + rng.below(500)]
  })
}

fn main() {
  for seed in 0..4 {
    var rng = random.new(u64(seed))
    tall = counts_by_area(edit rng)
    rows = if seed % 2 == 0 { tall } else { transposed(tall) }
    rules = Rules {
      threshold: 3 + rng.below(9),
      margin: 1 + rng.below(10),
      is_zero_sensitive: seed / 2 == 1,
      goal: Goal.all[rng.below(2)],
    }

    start = time_used()
    blanks = protect(rows, rules).private_audit
    insist_in_time("{rows.size} x {rows[0].size}: {blanks.size} blanks", time_used() - start, 60s)
  }
}
