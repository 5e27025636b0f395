// Rounds the shares of a total to whole percentages that add up to 100.

// What a count's share exceeds the percentage by, times the total.
spec fn loss(percentage: Int, count: Int, total: Int) -> Int { 100 * count - percentage * total }

// Whether it's the exact share, rounded down or up. Nothing is, of a total of 0.
pub spec fn is_rounded(percentage: Int, count: Int, total: Int) -> Bool {
  -total < loss(percentage, count, total) < total
}

// Whether they add up to 100, and the shares that were rounded up would have lost the most by being
// rounded down. A tie goes to the left.
pub spec fn are_apportioned(percentages: [Int], counts: [Int]) -> Bool {
  total = counts.sum()
  percentages.size == counts.size
    and percentages.sum() == 100
    and (every at, count in counts { is_rounded(percentages[at], count, total) })
    and every up, up_count in counts {
      every down, down_count in counts {
        spared = loss(percentages[up] - 1, up_count, total)
        lost = loss(percentages[down], down_count, total)
        if spared < total and lost >= 0 { spared > lost or spared == lost and up < down }
      }
    }
}

// Rounds each share down, and gives the points that are left over to those that lost the most.
pub fn percentages_of(counts: [Int], total: Int) -> List<Int> {
  proved require total > 0, counts.sum() == total, every count in counts { 0 <= count <= total }
  claim are_apportioned(result, counts)
  claim every percentage in result { 0 <= percentage <= 100 }

  var percentages = List<Int>(), losses = List<Int>(), left_over = 100
  for at, count in counts {
    invariant percentages.size == at and losses.size == at and left_over == 100 - percentages.sum()
    invariant losses.sum() == 100 * counts[..at].sum() - percentages.sum() * total
    invariant every i in 0..at {
      losses[i] == loss(percentages[i], counts[i], total) and 0 <= losses[i] < total
    }

    invariant 0 <= left_over <= 100

    scaled = i128(count) * 100
    percentage = Int(scaled / total)
    percentages.push(percentage)
    losses.push(Int(scaled % total))
    left_over -= percentage
  }

  for given in 0..left_over {
    invariant percentages.size == counts.size and losses.size == counts.size
    invariant percentages.sum() == 100 - left_over + given
    invariant losses.sum() == (left_over - given) * total
    invariant every i, count in counts {
      losses[i] == loss(percentages[i], count, total) and -total < losses[i] < total
    }

    // Each share that has had a point came ahead of each that is still waiting.
    invariant every up, gained in losses {
      every down, lost in losses {
        if gained < 0 and lost >= 0 {
          gained + total > lost or gained + total == lost and up < down
        }
      }
    }

    // Of equal losses, this finds the first.
    at = losses.find_max_by(loss => loss) else panic("a total above 0 has no counts")
    percentages[at] += 1
    losses[at] -= total
  }

  percentages
}
