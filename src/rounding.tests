import random
import ./model { percentages_by_rank }

fn rounded(counts: [Int]) -> List<Int> { percentages_of(counts, counts.sum()) }

test "the points that are left over go to the shares that lost the most" {
  expect rounded([20, 30, 50]) == [20, 30, 50]
  expect rounded([30, 40, 60]) == [23, 31, 46]
  expect rounded([0, 7]) == [0, 100]
}

test "a tie goes to the left" {
  expect rounded([10, 10, 10]) == [34, 33, 33]
  expect rounded([5, 995]) == [1, 99]
  expect rounded([995, 5]) == [100, 0]
  expect rounded(List.filled(250, 7)) == List.filled(100, 1) + List.filled(150, 0)
}

test "one person in the largest total can decide who gets a point" {
  third = Int.max_value() / 3
  expect rounded([third, third, third + 1]) == [33, 33, 34]
  expect rounded([1, Int.max_value() - 1]) == [0, 100]
}

test "drawn rows are rounded as the slow model rounds them" (seed: u64) {
  var rng = random.new(seed)
  width = Size(1 + rng.below([4, 12, 150][rng.below(3)]))
  largest = [3, 40, 100_000, Int.max_value() / width][rng.below(4)]
  counts = List.filled_by(width, _ => rng.below(largest))
  if counts.sum() == 0 { return }
  expect rounded(counts).map(percentage => some(percentage)) == percentages_by_rank(counts)
}
