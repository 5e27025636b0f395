// Finds the cheapest cells to blank so that a cell can move further.
import ./blanks { Step }
import ./draft { Draft }
import ./prices { Prices }
import ./published { Cell }
import ./trees { Direction, Tree }

pub data Request {
  // The cycle has to begin with this step.
  first: Step,
  // Each of its other steps has to have this much room.
  room: Int,
}

// Returns the cheapest cycle, where cells that are blank already are free. It uses Dijkstra's
// algorithm from both ends.
pub fn cheapest_cycle(draft: Draft, prices: Prices, request: Request) -> List<Step>? {
  var ahead = Side(:forward, request.first.to, draft)
  var behind = Side(:backward, request.first.from, draft)
  var best: Visit? = none
  while ahead.queue.peek() is some(a) and behind.queue.peek() is some(b) {
    if not beats(a.cost + b.cost, best) { break }
    if ahead.work_after(a, draft) <= behind.work_after(b, draft) {
      ahead.advance(behind, edit best, draft, prices, request)
    } else {
      behind.advance(ahead, edit best, draft, prices, request)
    }
  }

  trees.join(request.first, ahead.tree, behind.tree, (try best).line)
}

data Visit { line: Int, cost: i128 }

fn is_cheaper(a: Visit, b: Visit) -> Bool { a.cost < b.cost }

fn beats(cost: i128, best: Visit?) -> Bool { best is not some(visit) or cost < visit.cost }

// The search from one end.
type Side {
  tree: Tree,
  costs: List<i128?>,
  queue: Heap<Visit>,
  // How many cells it has looked at.
  work: Int = 0,
}

fn Side.new(direction: Direction, start: Int, draft: Draft) -> Side {
  var side = Side {
    tree: Tree(direction, draft.line_count()),
    costs: List.filled(draft.line_count(), none),
    queue: Heap(),
  }

  side.tree.restart(start, [])
  side.costs[start] = 0
  side.queue.push(Visit { line: start, cost: 0 }, is_cheaper)
  side
}

fn Side.work_after(self, visit: Visit, draft: Draft) -> Int {
  (start, end) = draft.lines_across(visit.line)
  @work + end - start
}

// Explores from the cheapest line in the queue. `best` is where the two sides meet most cheaply.
fn Side.advance(
  edit self,
  other: Side,
  edit best: Visit?,
  draft: Draft,
  prices: Prices,
  request: Request,
) {
  visit = @queue.pop(is_cheaper) else panic("the search has already ended")
  if @costs[visit.line] != visit.cost { return }  // A cheaper way here was found after this one.
  @work = @work_after(visit, draft)
  (start, end) = draft.lines_across(visit.line)
  for line in start..end {
    if @costs[line] is some(known) and known <= visit.cost { continue }
    price = price_of(@tree.direction.step(visit.line, line), draft, prices, request) else continue
    cost = visit.cost + price
    if @costs[line] is some(known) and known <= cost or not beats(cost, best) { continue }
    @costs[line] = cost
    @tree.attach(line, visit.line, proof_only(price))
    @queue.push(Visit { line, cost }, is_cheaper)
    if other.costs[line] is some(rest) and beats(cost + rest, best) {
      best = Visit { line, cost: cost + rest }
    }
  }
}

// Returns none for a step that the cycle can't take.
fn price_of(step: Step, draft: Draft, prices: Prices, request: Request) -> i128? {
  if step == request.first.reversed() or step.room(draft.counts) < request.room { return none }
  cell = step.cell(draft.counts.size)
  if draft.is_blank[cell.row][cell.column] { return 0 }
  if draft.roles[cell.row][cell.column] is :mandatory { return none }
  prices.of(cell, draft.counts)
}
