// Searches the blanks for a cycle that can move a cell without changing any total.
import ./blanks { Blanks, Step, is_at_blank, is_open, is_open_cycle }
import ./boards { Board }
import ./lookouts { Lookout }
import ./trees { Direction, Tree }

// The evidence that there's no cycle: some lines that a search in this direction can't leave.
pub data Cut { lines: List<Int>, direction: Direction }

// Whether `first` leads into the cut's lines, and no open step leads out again. For a backward cut,
// swap in and out.
pub spec fn Cut.blocks(self, first: Step, table: Board, counts: [List<Int>]) -> Bool {
  @lines.has(@direction.far(first))
    and not @lines.has(@direction.near(first))
    and every line in @lines {
      0 <= line < table.line_count() and every other: Int {
        if is_open(@direction.step(line, other), first, table, counts) { @lines.has(other) }
      }
    }
}

pub type Outcome = cycle(List<Step>) | cut(Cut)

// Searches breadth first from both ends, so that a cell in a sparse row is quick to settle even if
// its column is full of blanks. It keeps its memory from one search to the next.
pub type Finder { ahead: Side, behind: Side }
  claim @ahead.tree.direction is :forward and @behind.tree.direction is :backward
  claim @ahead.tree.parents.size == @behind.tree.parents.size

pub spec fn Finder.line_count(self) -> Int { @ahead.tree.parents.size }

pub fn Finder.new(line_count: Size) -> Finder {
  claim result.line_count() == line_count

  Finder { ahead: Side(:forward, line_count), behind: Side(:backward, line_count) }
}

// How many blanks all its searches have looked at.
pub fn Finder.work(self) -> Int { @ahead.work.saturating_add(@behind.work) }

// Finds a shortest cycle that begins with `first`, and whose other steps all have room. Taking the
// shortest keeps the number of cycles that a cell needs from growing with the size of the counts.
pub fn Finder.find(edit self, blanks: Blanks, counts: [List<Int>], first: Step) -> Outcome {
  proved require blanks.table.matches_cells(counts), is_at_blank(blanks.table, first)
  proved require @line_count() == blanks.crossings.size
  claim terminates
  claim @line_count() == old @line_count()
  claim match result {
    :cycle(cycle) => is_open_cycle(cycle, blanks.table, counts) and cycle[0] == first
    :cut(cut) => cut.blocks(first, blanks.table, counts)
  }

  @ahead.restart(first.to, blanks)
  @behind.restart(first.from, blanks)
  loop {
    invariant @ahead.tree.direction is :forward and @behind.tree.direction is :backward
    invariant @ahead.is_sound(first, blanks.table, counts)
      and @behind.is_sound(first, blanks.table, counts)
    invariant every line in @ahead.reached { not @behind.tree.reaches(line) }
    decreases 2 * blanks.crossings.size - @ahead.frontier - @behind.frontier

    if @ahead.is_exhausted() { return :cut(@ahead.cut()) }
    if @behind.is_exhausted() { return :cut(@behind.cut()) }
    meeting = if @ahead.frontier_work <= @behind.frontier_work {
      @ahead.advance(@behind, blanks, counts, first)
    } else {
      @behind.advance(@ahead, blanks, counts, first)
    }

    if meeting is some(line) {
      return :cycle(trees.join(first, @ahead.tree, @behind.tree, line))
    }
  }
}

// The search from one end.
type Side {
  tree: Tree,
  reached: List<Int> = [],
  // Where in `reached` the lines that haven't been explored begin, and how many blanks they have.
  frontier: Size = 0,
  frontier_work: Int = 0,
  // How many blanks it has looked at, over all its searches.
  work: Int = 0,
  // For each line, the blank that last led to a cycle, which is where the next look along it
  // starts. Cycles use up the room that they find, so the blanks just before it seldom have any.
  bookmarks: List<Size>,
}
  claim @bookmarks.size == @tree.parents.size
  claim every line: Int { @reached.has(line) == @tree.reaches(line) }
  claim @reached.all_distinct(line => line) and @frontier <= @reached.size <= @tree.parents.size

// Whether it began at its own end of `first`, and has taken only open steps.
spec fn Side.is_sound(self, first: Step, table: Board, counts: [List<Int>]) -> Bool {
  @tree.parents.size == table.line_count()
    and @tree.root == @tree.direction.far(first)
    and @tree.reaches(@tree.root)
    and every step: Step {
      if @tree.took(step) { is_open(step, first, table, counts) }
    }
}

// Whether it has followed each open step from the lines before this position in `reached`.
spec fn Side.has_explored(self, end: Int, first: Step, table: Board, counts: [List<Int>]) -> Bool {
  0 <= end <= @reached.size and every at in 0..end {
    every other: Int {
      if is_open(@tree.direction.step(@reached[at], other), first, table, counts) {
        @tree.reaches(other)
      }
    }
  }
}

// Whether this is the only line that both sides have reached, or if it's none, there's no such
// line.
spec fn Side.meets(self, other: Side, meeting: Int?) -> Bool {
  (every line in @reached { other.tree.reaches(line) == (meeting == line) })
    and (meeting is not some(line) or @reached.has(line))
}

// Whether it has only reached more lines since.
spec fn Side.extends(self, before: Side) -> Bool {
  @frontier == before.frontier
    and @reached.size >= before.reached.size
    and every at, line in before.reached { @reached[at] == line }
}

fn Side.new(direction: Direction, line_count: Size) -> Side {
  claim result.tree.direction == direction and result.tree.parents.size == line_count

  Side { tree: Tree(direction, line_count), bookmarks: List<Size>.filled(line_count, 0) }
}

fn Side.restart(edit self, start: Int, blanks: Blanks) {
  proved require 0 <= start < blanks.crossings.size, blanks.crossings.size == @tree.parents.size
  claim @tree.root == start and @reached == [start] and @frontier == 0
  claim @tree.parents.size == old @tree.parents.size

  @tree.restart(start, @reached)
  @reached.clear()
  @reached.push(start)
  @frontier = 0
  @frontier_work = blanks.crossings[start].size
}

fn Side.reach(edit self, line: Int, parent: Int, blanks: Blanks) {
  proved require 0 <= line < blanks.crossings.size, blanks.crossings.size == @tree.parents.size
  proved require @tree.reaches(@tree.root), @tree.reaches(parent), not @tree.reaches(line)
  claim @tree.parents.size == old @tree.parents.size
  claim @reached == old @reached + [line]
  claim every each: Int {
    @tree.reaches(each) == ((old @tree).reaches(each) or each == line)
  }

  claim every step: Step {
    @tree.took(step) == ((old @tree).took(step) or step == @tree.direction.step(parent, line))
  }

  @tree.attach(line, parent, proof_only(0))
  @reached.push(line)
  proof pigeonhole_in_range(@reached, each => each, 0, @tree.parents.size)
  @frontier_work = @frontier_work.saturating_add(blanks.crossings[line].size)
}

fn Side.is_exhausted(self) -> Bool { @frontier == @reached.size }

fn Side.cut(self) -> Cut { Cut { lines: @reached, direction: @tree.direction } }

// Explores the whole frontier, unless it meets the other side. Then it returns the line where.
fn Side.advance(edit self, other: Side, blanks: Blanks, counts: [List<Int>], first: Step) -> Int? {
  spec table = blanks.table

  proved require table.matches_cells(counts), other.tree.parents.size == table.line_count()
  proved require @is_sound(first, table, counts), @has_explored(@frontier, first, table, counts)
  proved require @meets(other, none)
  claim @is_sound(first, table, counts) and @frontier == old @reached.size and @meets(other, result)
  claim result is not none or @has_explored(@frontier, first, table, counts)

  start = replace(edit @frontier, @reached.size)
  @frontier_work = 0
  for at in start..@frontier {
    invariant @is_sound(first, table, counts) and @has_explored(at, first, table, counts)

    if @explore(@reached[at], other, blanks, counts, first) is some(line) { return line }
  }

  none
}

// Takes each open step from a line, unless it meets the other side. Then it returns the line where.
fn Side.explore(
  edit self,
  line: Int,
  other: Side,
  blanks: Blanks,
  counts: [List<Int>],
  first: Step,
) -> Int? {
  spec table = blanks.table

  proved require table.matches_cells(counts), other.tree.parents.size == table.line_count()
  proved require @is_sound(first, table, counts), @tree.reaches(line), @meets(other, none)
  claim @is_sound(first, table, counts) and @meets(other, result) and @extends(old self)
  claim result is not none or every next: Int {
    if is_open(@tree.direction.step(line, next), first, table, counts) { @tree.reaches(next) }
  }

  crossings = blanks.crossings[line]
  start = min(@bookmarks[line], crossings.size)
  lookout =
    Lookout(crossings.size, @work, other.frontier_work, has_other_begun: other.reached.size > 1)
  for done in 0..crossings.size {
    invariant @is_sound(first, table, counts) and @meets(other, none) and @extends(old self)
    invariant every i, each in crossings {
      if (start <= i < start + done or i < start + done - crossings.size)
          and is_open(@tree.direction.step(line, each), first, table, counts) {
        @tree.reaches(each)
      }
    }

    at = if start + done < crossings.size { start + done } else { start + done - crossings.size }
    next = crossings[at]
    @work = @work.saturating_add(1)
    if @tree.parents[next] is not none or not @may_step(line, next, counts, first) { continue }
    @reach(next, line, blanks)
    meeting = if other.tree.parents[next] is not none {
      next
    } else if lookout.should_look(blanks.crossings[next].size, @work) {
      @look_ahead(next, other, blanks, counts, first) else continue
    } else {
      continue
    }

    @bookmarks[line] = at
    return meeting
  }

  none
}

// Steps from a line that's just been reached to the other side, if it can. That saves going on
// along a long line. The cycle is still a shortest one: rows and columns alternate, so if the
// sides can meet here, they couldn't have met a step sooner.
fn Side.look_ahead(
  edit self,
  line: Int,
  other: Side,
  blanks: Blanks,
  counts: [List<Int>],
  first: Step,
) -> Int? {
  spec table = blanks.table

  proved require table.matches_cells(counts), other.tree.parents.size == table.line_count()
  proved require @is_sound(first, table, counts), @tree.reaches(line), @meets(other, none)
  claim @is_sound(first, table, counts) and @meets(other, result) and @extends(old self)

  crossings = blanks.crossings[line]
  @work = @work.saturating_add(crossings.size)
  next = try crossings.first_where(each => {
    other.tree.parents[each] is not none and @may_step(line, each, counts, first)
  })

  @reach(next, line, blanks)
  next
}

fn Side.may_step(self, line: Int, next: Int, counts: [List<Int>], first: Step) -> Bool {
  proved require max(line, next) >= 0, Step { from: line, to: next }.cell(counts.size).is_in(counts)

  step = @tree.direction.step(line, next)
  step != first.reversed() and step.room(counts) != 0
}
