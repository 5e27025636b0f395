// Finds the cheapest cells to blank so that a cell can move further.
part proofs/routes

import ./blanks { Step, is_at_blank, is_cycle, room_of }
import ./boards { Board }
import ./proofs/cuts { is_at_limit }
import ./cycles { Cut }
import ./draft { Draft }
import ./prices { Price, Prices, another_fits, are_different_cells, highest_price }
import ./published { Cell }
import ./rules { Role, has_role, hides_all_it_may }
import ./trees { Direction, Tree }

pub data Request {
  // The cycle has to begin with this step.
  first: Step,
  // Each of its other steps has to have this much room.
  room: Int,
  // How many rows, and how many columns, to search around the first step's cell.
  span: Size,
}

// The range of lines to search that cross a line.
fn Request.lines_across(self, line: Int, draft: Draft) -> (Int, Int) {
  proved require @first.is_in(draft.table())
  spec all = draft.lines_across(line)
  claim all.0 <= result.0 <= result.1 <= all.1 and result.1 - result.0 == min(@span, all.1 - all.0)

  (start, end) = draft.lines_across(line)
  if @span >= end - start { return (start, end) }
  middle = if start <= @first.from < end { @first.from } else { @first.to }
  nearest = (middle - @span / 2).clamp(start, end - @span)
  (nearest, nearest + @span)
}

// Whether it lets a search take any step that has room, anywhere in the table.
pub spec fn Request.is_exhaustive(self, draft: Draft) -> Bool {
  @room == 1 and @span >= draft.table().line_count()
}

pub spec fn Request.allows(self, step: Step, draft: Draft) -> Bool {
  opaque

  step.is_in(draft.table())
    and step != @first.reversed()
    and room_of(step, draft.counts) >= @room
    and not has_role(draft.roles, step.cell(draft.counts.size), :mandatory)
}

pub spec fn Request.is_met_by(self, cycle: [Step], draft: Draft) -> Bool {
  is_cycle(cycle) and cycle[0] == @first and every i in 1..cycle.size { @allows(cycle[i], draft) }
}

// Whether the step's cell would be at its limit even if all but the mandatory cells were blank.
pub spec fn is_hopeless(first: Step, counts: [List<Int>], roles: [List<Role>]) -> Bool {
  every table: Board {
    if table.allows(counts) and hides_all_it_may(table, roles) { is_at_limit(table, counts, first) }
  }
}

// Uses Dijkstra's algorithm from both ends. It keeps its memory from one search to the next, so
// that a search takes no time for the lines that it doesn't reach.
pub type Router {
  ahead: Side,
  behind: Side,
  // About how many cells all its searches have looked at.
  pub readonly work: Int = 0,
}
  claim @ahead.tree.direction is :forward and @behind.tree.direction is :backward
  claim @ahead.costs.size == @behind.costs.size

pub spec fn Router.line_count(self) -> Int { @ahead.costs.size }

pub fn Router.new(line_count: Size) -> Router {
  claim result.line_count() == line_count

  Router { ahead: Side(:forward, line_count), behind: Side(:backward, line_count) }
}

// Returns the cheapest cycle within the span, where cells that are blank already are free.
pub fn Router.cheapest_cycle(
  edit self,
  draft: Draft,
  prices: Prices,
  request: Request,
) -> List<Step>? {
  proved require is_at_blank(draft.table(), request.first)
  proved require @line_count() == draft.table().line_count(), draft.table().allows(prices.rows)
  claim terminates
  claim @line_count() == old @line_count()
  claim if result is some(cycle) { request.is_met_by(cycle, draft) }
  claim if result is none and request.is_exhaustive(draft) {
    is_hopeless(request.first, draft.counts, draft.roles)
  }

  @ahead.restart(request.first.to)
  @behind.restart(request.first.from)
  var best: Meeting? = none
  while @ahead.queue.peek() is some(a) and @behind.queue.peek() is some(b) {
    // Each side takes only steps that are allowed, and passes none over until the two have met.
    invariant @ahead.is_sound(draft, request) and @ahead.is_paid_for(draft, prices)
    invariant @behind.is_sound(draft, request) and @behind.is_paid_for(draft, prices)
    invariant is_meeting(best, @ahead, @behind)
    invariant best is not none
      or @ahead.is_thorough(-1, draft, request) and @behind.is_thorough(-1, draft, request)
    decreases @ahead.potential() + @behind.potential()

    if not beats(a.cost + b.cost, best) { break }
    if @ahead.work_after(a, draft, request) <= @behind.work_after(b, draft, request) {
      @ahead.advance(@behind, edit best, draft, prices, request)
    } else {
      @behind.advance(@ahead, edit best, draft, prices, request)
    }
  }

  @work = @work.saturating_add(@ahead.work).saturating_add(@behind.work)
  proof if best is none and request.is_exhaustive(draft) {
    dead_end_is_hopeless(if @ahead.queue.size == 0 { @ahead } else { @behind }, draft, request)
  }

  trees.join(request.first, @ahead.tree, @behind.tree, (try best).line)
}

data Visit { line: Int, cost: Price }

// A line that both sides have reached, and the sum of their costs.
data Meeting { line: Int, cost: i128 }

fn is_cheaper(a: Visit, b: Visit) -> Bool { a.cost < b.cost }

fn beats(cost: i128, best: Meeting?) -> Bool { best is not some(meeting) or cost < meeting.cost }

// The search from one end.
type Side {
  tree: Tree,
  costs: List<Price?>,
  reached: List<Int> = [],
  queue: Heap<Visit> = Heap(),
  // How many cells it has looked at.
  work: Int = 0,
  // The cell by which each line was first reached. No cost is more than the price of them all.
  paid: ProofOnly<List<Cell>> = proof_only([]),
}
  claim @costs.size == @tree.parents.size
  claim every line: Int { @reached.has(line) == @tree.reaches(line) }
  claim every line, cost in @costs {
    if cost is some(known) {
      @tree.reaches(line) and known == @tree.ranks[line].cost
    } else {
      not @tree.reaches(line)
    }
  }

  claim every visit in @queue.items() { @tree.reaches(visit.line) }

fn Side.new(direction: Direction, line_count: Size) -> Side {
  claim result.tree.direction == direction and result.costs.size == line_count

  Side { tree: Tree(direction, line_count), costs: List<Price?>.filled(line_count, none) }
}

fn Side.restart(edit self, start: Int) {
  proved require 0 <= start < @costs.size
  claim @tree.root == start and @paid == [] and @costs.size == old @costs.size
  claim every line, cost in @costs {
    cost == if line == start { some(0) } else { none }
  }

  claim @is_queued(start)

  for at, line in @reached {
    invariant every each, cost in @costs { cost is none or @reached[at..].has(each) }

    @costs[line] = none
  }

  @tree.restart(start, @reached)
  @costs[start] = 0
  @reached.clear()
  @reached.push(start)
  @queue.clear()
  @queue.push(Visit { line: start, cost: 0 }, is_cheaper)
  (@work, @paid) = (0, proof_only([]))
}

fn Side.work_after(self, visit: Visit, draft: Draft, request: Request) -> Int {
  proved require request.first.is_in(draft.table())

  (start, end) = request.lines_across(visit.line, draft)
  @work.saturating_add(end - start)
}

// Explores from the cheapest line in the queue. `best` is where the two sides meet most cheaply.
fn Side.advance(
  edit self,
  other: Side,
  edit best: Meeting?,
  draft: Draft,
  prices: Prices,
  request: Request,
) {
  proved require @is_sound(draft, request), @is_paid_for(draft, prices), @queue.size > 0
  proved require other.costs.size == @costs.size, is_meeting(best, self, other)
  proved require request.first.is_in(draft.table())
  proved require best is not none or @is_thorough(-1, draft, request)
  claim @is_sound(draft, request), @is_paid_for(draft, prices), is_meeting(best, self, other)
  claim best is not none or (old best) is none and @is_thorough(-1, draft, request)
  claim @potential() < (old self).potential()

  visit = @queue.pop(is_cheaper) else panic("the search has already ended")
  if @costs[visit.line] != visit.cost { return }  // A cheaper way here was found after this one.
  @work = @work_after(visit, draft, request)
  (start, end) = request.lines_across(visit.line, draft)
  for line in start..end {
    invariant @is_sound(draft, request), @is_paid_for(draft, prices), is_meeting(best, self, other)
    invariant @costs[visit.line] == visit.cost and @potential() < (old self).potential()
    invariant best is not none or (old best) is none and @is_thorough(visit.line, draft, request)
    invariant best is not none or every done in start..line {
      if request.allows(@tree.direction.step(visit.line, done), draft) { @tree.reaches(done) }
    }

    if @costs[line] is some(known) and known <= visit.cost { continue }
    price = price_of(@tree.direction.step(visit.line, line), draft, prices, request) else continue
    cost = visit.cost + price
    if @costs[line] is some(known) and known <= cost or not beats(cost, best) { continue }
    @reach(line, visit, price, draft, prices, request)
    if other.costs[line] is some(rest) and beats(cost + rest, best) {
      best = Meeting { line, cost: cost + rest }
    }
  }
}

// Records the first way to a line, or a cheaper one.
fn Side.reach(
  edit self,
  line: Int,
  from: Visit,
  price: Price,
  draft: Draft,
  prices: Prices,
  request: Request,
) {
  spec step = (old @tree).direction.step(from.line, line)

  proved require @is_sound(draft, request), @is_paid_for(draft, prices), request.allows(step, draft)
  proved require @tree.reaches(from.line), @costs[from.line] == from.cost, 0 <= line < @costs.size
  proved require price <= prices.of_cells([step.cell(draft.counts.size)])
  proved require @costs[line] is not some(known) or from.cost + price < known
  claim @is_sound(draft, request), @is_paid_for(draft, prices)
  claim @potential() <= (old self).potential() and @costs[from.line] == from.cost
  claim every each: Int {
    @tree.reaches(each) == ((old @tree).reaches(each) or each == line)
  }

  claim if (old self).is_thorough(from.line, draft, request) {
    @is_thorough(from.line, draft, request)
  }

  spec cell = step.cell(draft.counts.size)
  is_new = @costs[line] is none
  proof if is_new { another_fits(prices, @paid, cell) }
  cost: Price = from.cost + price
  if is_new { @reached.push(line) }
  @costs[line] = cost
  @tree.attach(line, from.line, proof_only(price))
  @queue.push(Visit { line, cost }, is_cheaper)
  @paid = proof_only(if is_new { @paid + [cell] } else { @paid })
}

// Returns none for a step that the cycle can't take.
fn price_of(step: Step, draft: Draft, prices: Prices, request: Request) -> Price? {
  proved require step.is_in(draft.table()), draft.table().allows(prices.rows)
  claim (result is not none) == request.allows(step, draft)
  claim if result is some(price) { price <= prices.of_cells([step.cell(draft.counts.size)]) }

  if step == request.first.reversed() or step.room(draft.counts) < request.room { return none }
  cell = step.cell(draft.counts.size)
  if draft.is_blank[cell.row][cell.column] { return 0 }
  if draft.roles[cell.row][cell.column] is :mandatory { return none }
  prices.of(cell, draft.counts)
}
