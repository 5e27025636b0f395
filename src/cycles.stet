// Searches the blanks for a cycle that can move a cell without changing any total.
import ./blanks { Blanks, Step }
import ./trees { Direction, Tree }

// The evidence that there's no cycle: some lines that a search in this direction can't leave.
pub data Cut { lines: List<Int>, direction: Direction }

pub type Outcome = cycle(List<Step>) | cut(Cut)

// Searches breadth first from both ends, so that a cell in a sparse row is quick to settle even if
// its column is full of blanks. It keeps its memory from one search to the next.
pub type Finder {
  ahead: Side,
  behind: Side,
  // About how many blanks all its searches have looked at.
  pub readonly work: Int = 0,
}

pub fn Finder.new(line_count: Size) -> Finder {
  Finder { ahead: Side(:forward, line_count), behind: Side(:backward, line_count) }
}

// Finds a shortest cycle that begins with `first`, and whose other steps all have room. Taking the
// shortest keeps the number of cycles that a cell needs from growing with the size of the counts.
pub fn Finder.find(edit self, blanks: Blanks, counts: [List<Int>], first: Step) -> Outcome {
  @ahead.restart(first.to, blanks)
  @behind.restart(first.from, blanks)
  loop {
    if @ahead.is_exhausted() { return :cut(@ahead.cut()) }
    if @behind.is_exhausted() { return :cut(@behind.cut()) }
    @work += min(@ahead.frontier_work, @behind.frontier_work)
    meeting = if @ahead.frontier_work <= @behind.frontier_work {
      @ahead.advance(@behind, blanks, counts, first)
    } else {
      @behind.advance(@ahead, blanks, counts, first)
    }

    if meeting is some(line) {
      return :cycle(trees.join(first, @ahead.tree, @behind.tree, line))
    }
  }
}

// The search from one end.
type Side {
  tree: Tree,
  reached: List<Int> = [],
  // Where in `reached` the lines that haven't been explored begin, and how many blanks they have.
  frontier: Size = 0,
  frontier_work: Int = 0,
}

fn Side.new(direction: Direction, line_count: Size) -> Side {
  Side { tree: Tree(direction, line_count) }
}

fn Side.restart(edit self, start: Int, blanks: Blanks) {
  @tree.restart(start, @reached)
  @reached.clear()
  @frontier = 0
  @frontier_work = 0
  @reach(start, blanks)
}

fn Side.reach(edit self, line: Int, blanks: Blanks) {
  @reached.push(line)
  @frontier_work += blanks.crossings[line].size
}

fn Side.is_exhausted(self) -> Bool { @frontier == @reached.size }

fn Side.cut(self) -> Cut { Cut { lines: @reached, direction: @tree.direction } }

// Explores the whole frontier, unless it meets the other side. Then it returns the line where.
fn Side.advance(edit self, other: Side, blanks: Blanks, counts: [List<Int>], first: Step) -> Int? {
  start = replace(edit @frontier, @reached.size)
  @frontier_work = 0
  for at in start..@frontier {
    line = @reached[at]
    for next in blanks.crossings[line] {
      if @tree.parents[next] is not none { continue }
      step = @tree.direction.step(line, next)
      if step == first.reversed() or step.room(counts) == 0 { continue }
      @tree.attach(next, line, proof_only(0))
      @reach(next, blanks)
      if other.tree.parents[next] is not none { return next }
    }
  }

  none
}
