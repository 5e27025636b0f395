// Rounds the shares of a total to whole percentages that add up to 100.

// Rounds each share down, and gives the points that are left over to those that lost the most.
pub fn percentages_of(counts: [Int], total: Int) -> List<Int> {
  proved require total > 0, counts.sum() == total, every count in counts { 0 <= count <= total }

  // A loss is what a share exceeds its percentage by, times the total.
  var percentages = List<Int>(), losses = List<Int>(), left_over = 100
  for count in counts {
    scaled = i128(count) * 100
    percentage = Int(scaled / total)
    percentages.push(percentage)
    losses.push(Int(scaled % total))
    left_over -= percentage
  }

  for _ in 0..left_over {
    // Of equal losses, this finds the first.
    at = losses.find_max_by(loss => loss) else panic("a total above 0 has no counts")
    percentages[at] += 1
    losses[at] -= total
  }

  percentages
}
