// Works out the percentages of one line of a table, from only what a reader knows of it.
import ./published { Range }
import ./rounding
import ./sums

// A row and its total, or the column totals and the grand total. It holds no hidden count, since a
// percentage that depended on one could give it away.
pub data Line { entries: List<Entry>, total: Range }

// A count that's shown has just itself in its range.
pub data Entry { is_shown: Bool, range: Range }

pub fn Line.percentages(self) -> List<Int?> {
  // If the total could be 0, any percentage would tell a reader that it isn't.
  if @total.low == 0 { return @entries.map(_ => none) }

  counts = @stand_ins()
  rounded = rounding.percentages_of(counts, @total.low)
  List.filled_by(@entries.size, at => {
    // A count and its percentage narrow a blank total, unless they fit the whole of its range. The
    // percentage is for the lowest total, so this tries the highest.
    is_safe = i128(rounded[at] - 1) * @total.high < i128(counts[at]) * 100
    if @entries[at].is_shown and is_safe { rounded[at] } else { none }
  })
}

// The counts that the rounding goes by. They add up to the lowest total, and the blanks are as high
// as they can be from the left. Being at the ends of their ranges, they round a line with two
// blanks as the true counts would, whenever that wouldn't narrow those ranges.
fn Line.stand_ins(self) -> List<Int> {
  var spare = @total.low - sums.add_up(@entries.map(entry => entry.range.low))
  var counts = List<Int>()
  for entry in @entries {
    extra = min(spare, entry.range.width())
    counts.push(entry.range.low + extra)
    spare -= extra
  }

  counts
}
