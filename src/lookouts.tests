test "it looks along a line that's far shorter than its own" {
  lookout = Lookout(100, 0, 0, has_other_begun: each(false, true))
  expect lookout.should_look(24, 0) and not lookout.should_look(25, 0)
}

test "from a very long line it looks along any, once the other side has begun" {
  expect Lookout(201, 0, 0, has_other_begun: true).should_look(5_000, 0)
  expect not Lookout(201, 0, 0, has_other_begun: false).should_look(5_000, 0)
  expect not Lookout(200, 0, 0, has_other_begun: true).should_look(5_000, 0)
}

test "it stops once it has cost as much as the other side's next advance, unless that's tiny" {
  (other_advance_work, allowed) = each((3_000, 3_000), (10, 1_000))
  lookout = Lookout(100, 50, other_advance_work, has_other_begun: true)
  expect lookout.should_look(2, 50 + allowed - 1) and not lookout.should_look(2, 50 + allowed)
}
