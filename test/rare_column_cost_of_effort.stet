// The more rows that each small count relies on, the more small counts share each extra blank, and
// the more there is to keep track of. This draws tables with some rare groups, and asks for margins
// that take from a few other rows to hundreds. Each limit is several times what they take.
import random
import suppress { Goal, Rules }
import suppress/with_totals
import ./trials { insist_in_memory, insist_in_time, time_used, transposed }

fn counts_by_area(edit rng: random.Rng) -> List<List<Int>> {
  (group_count, rare_count) = (7 + rng.below(4), 1 + rng.below(2))
  (rare_limit, usual_limit) = (2 + rng.below(3), 1_000 + rng.below(2_000))
  List.filled_by(1_500 + rng.below(1_000), _ => List.filled_by(group_count, group => {
    if group < rare_count { rng.below(rare_limit) } else { 100 + rng.below(usual_limit) }
  }))
}

fn time_of(rows: [List<Int>], rules: Rules) -> Duration {
  start = time_used()
  _ = with_totals.protect(rows, rules)
  time_used() - start
}

fn main() {
  var rng = random.new(1)
  for at, margin in [400, 150, 40, 10] {
    tall = counts_by_area(edit rng)
    rows = if at % 2 == 0 { tall } else { transposed(tall) }
    rules = Rules { threshold: 5, margin, is_zero_sensitive: at == 1, goal: Goal.all[rng.below(2)] }
    first_choice = time_of(rows, Rules { ..rules, effort: 0 })
    insist_in_time("margin {margin}: the first choice", first_choice, 15s)
    insist_in_memory("margin {margin}: the first choice", limit_mib: 400)

    trading = time_of(rows, rules) - first_choice
    insist_in_time("margin {margin}: the default effort's trades", trading, 15s)
    insist_in_memory("margin {margin}: the default effort's trades", limit_mib: 400)
  }
}
