// Works out the percentages of one line of a table, from only what a reader knows of it.
import ./published { Range }
import ./rounding { are_apportioned, is_rounded }
import ./sums

// A row and its total, or the column totals and the grand total. It holds no hidden count, since a
// percentage that depended on one could give it away.
pub data Line { entries: List<Entry>, total: Range }

// A count that's shown has just itself in its range.
pub data Entry { is_shown: Bool, range: Range }

// Whether these could be its counts.
pub spec fn Line.allows(self, counts: [Int]) -> Bool {
  counts.size == @entries.size
    and (every at, entry in @entries { entry.range.low <= counts[at] <= entry.range.high })
    and @total.low <= counts.sum() <= @total.high
}

// Whether the entries can add up to each end of the total's range.
pub spec fn Line.adds_up(self) -> Bool {
  (every entry in @entries { not entry.is_shown or entry.range.low == entry.range.high })
    and @reaches(@total.low)
    and @reaches(@total.high)
}

pub spec fn Line.reaches(self, total: Int) -> Bool {
  @entries.sum(entry => entry.range.low) <= total <= @entries.sum(entry => entry.range.high)
}

// The entries reach any total that some counts do.
pub proof fn within_reach(line: Line, counts: [Int]) {
  require line.allows(counts)
  claim line.reaches(counts.sum())
}

// Whether each one that's given is its count's exact share, rounded down or up.
pub spec fn are_shares(percentages: [Int?], counts: [Int]) -> Bool {
  percentages.size == counts.size and every at, given in percentages {
    given is not some(percentage) or is_rounded(percentage, counts[at], counts.sum())
  }
}

// Whether all of them are given, and add up to 100 by the rule for the points that are left over.
pub spec fn are_complete(percentages: [Int?], counts: [Int]) -> Bool {
  (every given in percentages { given is not none })
    and are_apportioned(percentages.map(given => given else 0), counts)
}

pub fn Line.percentages(self) -> List<Int?> {
  proved require @adds_up()
  claim result.size == @entries.size
  claim every at, entry in @entries {
    if not entry.is_shown {
      result[at] is none
    } else if @total.low > 0 and (@total.low == @total.high or entry.range.high == 0) {
      result[at] is not none
    }
  }

  claim every counts: List<Int> {
    if @allows(counts) { are_shares(result, counts) }
  }

  claim every counts: List<Int> {
    if @allows(counts) and counts.sum() > 0 and every entry in @entries { entry.is_shown } {
      are_complete(result, counts)
    }
  }

  // If the total could be 0, any percentage would tell a reader that it isn't.
  if @total.low == 0 { return @entries.map(_ => none) }

  counts = @stand_ins()
  rounded = rounding.percentages_of(counts, @total.low)
  List.filled_by(@entries.size, at => {
    // A count and its percentage narrow a blank total, unless they fit the whole of its range. The
    // percentage is for the lowest total, so this tries the highest.
    is_safe = i128(rounded[at] - 1) * @total.high < i128(counts[at]) * 100
    if @entries[at].is_shown and is_safe { rounded[at] } else { none }
  })
}

// The counts that the rounding goes by. They add up to the lowest total, and the blanks are as high
// as they can be from the left. Being at the ends of their ranges, they round a line with two
// blanks as the true counts would, whenever that wouldn't narrow those ranges.
fn Line.stand_ins(self) -> List<Int> {
  proved require @adds_up()
  claim @allows(result) and result.sum() == @total.low

  var spare = @total.low - sums.add_up(@entries.map(entry => entry.range.low))
  var counts = List<Int>()
  for at, entry in @entries {
    invariant counts.size == at and spare >= 0
    invariant every i, count in counts { @entries[i].range.low <= count <= @entries[i].range.high }
    invariant counts.sum() + spare + @entries[at..].sum(later => later.range.low) == @total.low
    invariant spare == 0 or counts.sum() == @entries[..at].sum(earlier => earlier.range.high)

    extra = min(spare, entry.range.width())
    counts.push(entry.range.low + extra)
    spare -= extra
  }

  counts
}
