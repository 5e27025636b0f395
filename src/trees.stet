// The record that a search keeps of how it reached each line, and the cycle that two of them make.
import ./blanks { Step, is_cycle }

// Whether a search follows steps, or traces them back.
pub type Direction = forward | backward

// The step between a line that a search has reached and another that crosses it.
pub fn Direction.step(self, reached: Int, other: Int) -> Step {
  match self {
    :forward => Step { from: reached, to: other }
    :backward => Step { from: other, to: reached }
  }
}

// The end of a step that a search comes to first, and the end that it comes to next.
pub spec fn Direction.near(self, step: Step) -> Int {
  if self is :forward { step.from } else { step.to }
}

pub spec fn Direction.far(self, step: Step) -> Int {
  if self is :forward { step.to } else { step.from }
}

// A line's cost and depth when it was last reached. These fall along a trail, so it can't loop.
pub spec data Rank { cost: Int, depth: Int }

spec fn Rank.is_below(self, other: Rank) -> Bool {
  @cost < other.cost or @cost == other.cost and @depth < other.depth
}

pub type Tree {
  pub readonly direction: Direction,
  // For each line that's been reached, the one before it. The root has itself.
  pub readonly parents: List<Int?>,
  pub readonly root: ProofOnly<Int>,
  pub readonly ranks: ProofOnly<List<Rank>>,
}
  claim @ranks.size == @parents.size
  claim every rank in @ranks { rank.cost >= 0 and rank.depth >= 0 }
  claim every line in 0..@parents.size {
    if @parents[line] is some(parent) {
      0 <= parent < @parents.size
        and @parents[parent] is not none
        and (parent == line) == (line == @root)
        and if line == @root {
          @ranks[line].cost == 0
        } else {
          @ranks[parent].is_below(@ranks[line])
        }
    }
  }

pub spec fn Tree.reaches(self, line: Int) -> Bool {
  0 <= line < @parents.size and @parents[line] is not none
}

// Whether this is the step by which the search reached some line.
pub spec fn Tree.took(self, step: Step) -> Bool {
  far = @direction.far(step)
  @reaches(far) and far != @root and @parents[far] == @direction.near(step)
}

pub fn Tree.new(direction: Direction, line_count: Size) -> Tree {
  claim result.direction == direction and result.parents.size == line_count
  claim every parent in result.parents { parent is none }

  Tree {
    direction,
    parents: List.filled(line_count, none),
    root: proof_only(0),
    ranks: proof_only(range_list(0, line_count).map(_ => Rank { cost: 0, depth: 0 })),
  }
}

// Forgets the lines that have been reached, which the caller lists, and starts again from a root.
pub fn Tree.restart(edit self, root: Int, reached: [Int]) {
  proved require 0 <= root < @parents.size, every line in reached { 0 <= line < @parents.size }
  proved require every line in 0..@parents.size {
    if @parents[line] is not none { reached.has(line) }
  }

  claim @root == root and @parents.size == old @parents.size and @parents[root] == root
  claim every line in 0..@parents.size { line == root or @parents[line] is none }

  for line in reached { @parents[line] = none }
  @parents[root] = root
  @root = proof_only(root)
  @ranks = proof_only(@ranks.with_item_at(root, Rank { cost: 0, depth: 0 }))
}

// Reaches a line from its parent. If it's been reached before, this way has to be cheaper.
pub fn Tree.attach(edit self, line: Int, parent: Int, price: ProofOnly<i128>) {
  proved require 0 <= line < @parents.size, @reaches(parent), price >= 0
  proved require not @reaches(line) or @ranks[parent].cost + price < @ranks[line].cost
  proved require @reaches(@root)
  claim @parents == (old @parents).with_item_at(line, some(parent))
  claim @ranks[line].cost == (old @ranks)[parent].cost + price
  claim every other in 0..@parents.size { other == line or @ranks[other] == (old @ranks)[other] }

  spec rank = Rank { cost: @ranks[parent].cost + price, depth: @ranks[parent].depth + 1 }
  @parents[line] = parent
  @ranks = proof_only(@ranks.with_item_at(line, rank))
}

// The steps between a line and the root, with those nearest the line first.
fn Tree.trail(self, end: Int) -> List<Step> {
  proved require @reaches(end)
  claim terminates
  claim @leads(result, end, @root)

  var steps = List<Step>(), line = end
  while @parents[line] is some(parent) and parent != line {
    invariant @reaches(line) and @leads(steps, end, line)
    invariant every step in steps { @ranks[line].is_below(@ranks[@direction.far(step)]) }
    decreases (@ranks[line].cost, @ranks[line].depth)

    steps.push(@direction.step(parent, line))
    line = parent
  }

  steps
}

// Whether the steps go back from one line to another, and visit none twice.
spec fn Tree.leads(self, steps: [Step], end: Int, start: Int) -> Bool {
  (if steps.size == 0 {
    end == start
  } else {
    @direction.far(steps[0]) == end and @direction.near(steps[steps.size - 1]) == start
  })
    and (every i in 1..steps.size { @direction.far(steps[i]) == @direction.near(steps[i - 1]) })
    and (every step in steps { @took(step) })
    and steps.all_distinct(step => @direction.far(step))
}

// The cycle that takes `first`, follows one search to where they meet, and follows the other back.
pub fn join(first: Step, ahead: Tree, behind: Tree, meeting: Int) -> List<Step> {
  proved require ahead.direction is :forward, ahead.root == first.to, ahead.reaches(meeting)
  proved require behind.direction is :backward, behind.root == first.from, behind.reaches(meeting)
  proved require first.from != first.to
  claim is_cycle(result) and result[0] == first
  claim every i in 1..result.size { ahead.took(result[i]) or behind.took(result[i]) }
  claim if meet_only_at(ahead, behind, meeting) { result.all_distinct(step => step.from) }

  (out, home) = (ahead.trail(meeting), behind.trail(meeting))
  prove every step in out { ahead.reaches(step.from) and step.from != meeting }
  prove out.all_distinct(step => step.from)
  prove every step in home { behind.reaches(step.from) and step.from != first.from }
  [first] + out.reversed() + home
}

pub spec fn meet_only_at(ahead: Tree, behind: Tree, meeting: Int) -> Bool {
  every line in 0..ahead.parents.size {
    if ahead.reaches(line) and behind.reaches(line) { line == meeting }
  }
}
