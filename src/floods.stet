// Finds many cycles through one cell, for the price of one search over all the blanks.
//
// This is a phase of Dinic's algorithm. It needn't find them all, since a Finder has the last word.
import ./blanks { Blanks, Step, is_at_blank, is_open, is_open_cycle }
import ./boards { Board }

pub type Flood {
  pub readonly first: Step,
  // For each line, the fewest open steps that led from it to the cycles' end, as the flood began.
  distances: List<Size>,
  // For each line, how many of its blanks are still worth trying.
  untried: List<Size>,
}
  claim @distances.size == @untried.size

// The distance of a line that has no way to the end.
const far: Size = 1 << 56

pub spec fn Flood.suits(self, blanks: Blanks) -> Bool {
  is_at_blank(blanks.table, @first)
    and @untried.size == blanks.crossings.size
    and every line, count in @untried { count <= blanks.crossings[line].size }
}

pub fn Flood.new(blanks: Blanks, counts: [List<Int>], first: Step) -> Flood {
  proved require blanks.table.matches_cells(counts), is_at_blank(blanks.table, first)
  claim result.first == first and result.suits(blanks)

  // The cycles' start is left far off, so that they may set out by any step, and not just the best.
  var distances = List<Size>.filled(blanks.crossings.size, far), lines: List<Int> = [first.from]
  distances[first.from] = 0
  for distance in 1..distances.size {
    invariant every line in lines { 0 <= line < distances.size }

    var further = List<Int>()
    for to in lines {
      for from in blanks.crossings[to] {
        if distances[from] == far and from != first.to and Step { from, to }.room(counts) > 0 {
          distances[from] = distance
          further.push(from)
        }
      }
    }

    if further.is_empty() { break }
    lines = further
  }

  Flood { first, distances, untried: blanks.crossings.map(others => others.size) }
}

// Whether the steps begin with the first, and go on by open steps that each get nearer to the end.
spec fn Flood.is_descent(self, steps: [Step], table: Board, counts: [List<Int>]) -> Bool {
  steps.size >= 1
    and steps[0] == @first
    and (every step in steps { is_at_blank(table, step) })
    and (every i in 1..steps.size {
      steps[i].from == steps[i - 1].to
        and steps[i].from != @first.from
        and @untried[steps[i].from] > 0
        and is_open(steps[i], @first, table, counts)
    })
    and every j in 0..steps.size {
      every i in 0..j { @distances[steps[j].to] < @distances[steps[i].to] }
    }
}

// Finds another cycle whose steps each get nearer to the end. The counts may have moved meanwhile.
pub fn Flood.next_cycle(edit self, blanks: Blanks, counts: [List<Int>]) -> List<Step>? {
  proved require blanks.table.matches_cells(counts), @suits(blanks)
  claim terminates
  claim @suits(blanks)
  claim if result is some(cycle) {
    is_open_cycle(cycle, blanks.table, counts) and cycle[0] == @first
  }

  var steps: List<Step> = [@first]
  loop {
    invariant @suits(blanks) and @is_descent(steps, blanks.table, counts)
    decreases (@untried.sum(), @distances[steps[steps.size - 1].to])

    last = steps[steps.size - 1]
    line = last.to
    if line == @first.from { return steps }
    if @untried[line] == 0 {
      // This is a dead end, so the line before gives up on it.
      if steps.size == 1 { return none }
      _ = steps.pop()
      @untried[last.from] -= 1
      continue
    }

    step = Step { from: line, to: blanks.crossings[line][@untried[line] - 1] }
    if @distances[step.to] < @distances[line]
        and step != @first.reversed()
        and step.room(counts) > 0 {
      steps.push(step)
    } else {
      @untried[line] -= 1
    }
  }
}
