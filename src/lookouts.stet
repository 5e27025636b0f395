// Decides when a search that's going along one line should look ahead along a line that crosses it,
// in the hope of meeting the search from the other end. These rules only change how long it takes,
// and which of the shortest cycles it finds.

pub type Lookout {
  // How many blanks the line has.
  line_length: Size,
  // Whether the other side has gone beyond the line that it began at.
  has_other_begun: Bool,
  // It stops looking ahead once its own side's work reaches this.
  work_limit: Int,
}

// Looking ahead is futile while the other side has hardly begun, so it may only cost as much as
// that side's next advance would.
pub fn Lookout.new(
  line_length: Size,
  work_so_far: Int,
  other_advance_work: Int,
  has_other_begun: Bool,
) -> Lookout {
  work_limit = work_so_far.saturating_add(max(other_advance_work, negligible_work))
  Lookout { line_length, has_other_begun, work_limit }
}

// Looking at this many blanks takes too little time to be worth stopping.
const negligible_work = 1_000

// Looking ahead along lines that are about as long as this one costs far more than it saves, unless
// this is very long and the other side has lines to be met at.
pub fn Lookout.should_look(self, crossing_length: Size, work_so_far: Int) -> Bool {
  is_far_shorter = crossing_length * times_shorter < @line_length
  is_long_and_awaited = @line_length > long_line and @has_other_begun
  (is_far_shorter or is_long_and_awaited) and work_so_far < @work_limit
}

// A line is cheap to look along if the one that it crosses is more than this many times as long.
const times_shorter = 4

// Going to the end of a line with more blanks than this takes longer than most searches need.
const long_line = 200
