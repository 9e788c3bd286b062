// Improves an order by moving its tasks. It finds good orders quickly, but never shows that one is
// the best.
import random
import ../budget { Budget }
import ../problem { Problem }

// A task that moves takes along those that precedence ties to it, which together are its convoy.
// Longer convoys seldom gain enough to pay for the time that they take to price.
const longest_convoy = 8

// A task's moves are kept short enough for the budget to cover about this many passes.
const wanted_passes = 12

// Returns an order that costs no more than `start`. It moves tasks until no move helps, then shakes
// the order up and does that again, for as long as the budget lasts.
pub fn improve(problem: Problem, start: [Int], edit budget: Budget) -> List<Int> {
  claim budget.left <= old budget.left

  // Each fresh start pays for its copy of the order.
  claim (Line.descend.calls.size - 1) * start.size <= old budget.left - budget.left

  if start.size < 2 { return start }
  reach = max(budget.left / start.size / wanted_passes / 2, 1)
  var rng = random.new(budget.left)
  var best = Line(problem, start)
  best.descend(problem, reach, edit budget)
  while budget.spend(start.size) {
    var trial = copy best
    for _ in 0..rng.between(1, 6) { trial.shake(problem, reach, edit rng, edit budget) }
    trial.descend(problem, reach, edit budget)
    if trial.cost <= best.cost { best = trial }
  }

  best.order
}

// An order, with the finish time at each position. While a move is being priced, a task is tied to
// its convoy if tied_in has that move's number.
type Line {
  order: List<Int>,
  finishes: List<Int>,
  cost: Int,
  tied_in: List<Int>,
  has_firm: Bool,
  moves: Int = 0,
}

// Takes the tasks at the convoy's positions, nearest first, just past the position `to`.
data Move { convoy: List<Int>, to: Int, change: Int }

fn Line.new(problem: Problem, order: [Int]) -> Line {
  zeros = List.filled(order.size, 0)
  var line = Line {
    order,
    finishes: zeros,
    cost: problem.cost(order),
    tied_in: zeros,
    has_firm: problem.has_firm(),
  }

  line.retime(problem, 0, order.size - 1)
  line
}

fn Line.descend(edit self, problem: Problem, reach: Int, edit budget: Budget) {
  claim budget.left <= old budget.left

  loop {
    cost_before = @cost
    for from in reverse 0..@order.size {
      if budget.left == 0 { return }
      for direction in [1, -1] {
        move = @best_move(problem, from, direction, reach, edit budget) else continue

        // Putting off a late task for nothing leaves room for later moves.
        is_put_off = direction == 1 and problem.penalty(@order[from], @finishes[from]) > 0
        if move.change < 0 or (move.change == 0 and is_put_off) { @apply(problem, move) }
      }
    }

    if @cost == cost_before { return }
  }
}

// Makes a move whether or not it helps.
fn Line.shake(edit self, problem: Problem, reach: Int, edit rng: random.Rng, edit budget: Budget) {
  claim budget.left <= old budget.left

  from = rng.below(@order.size)
  direction = if rng.chance(0.5) { 1 } else { -1 }
  distance = rng.between(1, min(reach, @order.size))
  move =
    @best_move(problem, from, direction, distance, edit budget, is_farthest_best: true) else return
  @apply(problem, move)
}

// Slides a task later (1) or earlier (-1), and returns the cheapest place to stop. The farthest
// place wins a tie. It stops short of making a firm task late.
fn Line.best_move(
  edit self,
  problem: Problem,
  from: Int,
  direction: Int,
  reach: Int,
  edit budget: Budget,
  is_farthest_best: Bool = false,
) -> Move? {
  claim budget.left <= old budget.left

  // Passing a task prices it twice and each of the convoy once, and that's paid for.
  claim Problem.penalty.calls.size <= 3 * (old budget.left - budget.left) + 1

  @moves += 1
  links = if direction == 1 { problem.successors[..] } else { problem.predecessors[..] }
  room = if direction == 1 { @order.size - 1 - from } else { from }
  var convoy = List<Int>(), convoy_duration = 0, cost_before = 0, passed_change = 0
  var best_to: Int? = none, best_change = Int.max_value(), best_size = 0
  var slack = Int.max_value()  // How much later the convoy's firm tasks could finish.
  for distance in 0..=min(room, reach) {
    invariant distance == 0 or convoy.size > 0
    invariant Problem.penalty.calls.size <= 3 * (old budget.left - budget.left)

    at = from + direction * distance
    task = @order[at]
    penalty = problem.penalty(task, @finishes[at])
    if distance == 0 or @tied_in[task] == @moves {
      if convoy.size == longest_convoy or not budget.spend(1 + links[task].size) { break }
      for other in links[task] { @tied_in[other] = @moves }
      convoy.push(at)
      convoy_duration += problem.tasks[task].duration
      cost_before += penalty
      if @has_firm and problem.tasks[task].firm {
        slack = min(slack, problem.tasks[task].due - @finishes[at])
      }

      continue
    }

    if not budget.spend(convoy.size) { break }
    finish = @finishes[at] - direction * convoy_duration
    if @has_firm {  // This is the hottest loop, so other lists skip the test.
      if direction == 1 { slack -= problem.tasks[task].duration }
      if slack < 0 or not problem.tasks[task].may_finish_at(finish) { break }
    }

    passed_change += problem.penalty(task, finish) - penalty
    change = passed_change + (@convoy_cost(problem, convoy, at) - cost_before)
    if change <= best_change or is_farthest_best {
      (best_to, best_change, best_size) = (at, change, convoy.size)
    }
  }

  convoy.truncate(best_size)
  Move { convoy, to: try best_to, change: best_change }
}

// What the convoy's own tasks would cost, just past the position `to`.
inline fn Line.convoy_cost(self, problem: Problem, convoy: [Int], to: Int) -> Int {
  claim Problem.penalty.calls.size <= convoy.size

  is_later = to > convoy[0]
  var cost = 0, time = if is_later { @finishes[to] } else { @start_of(to) }
  for at in reverse convoy {
    duration = problem.tasks[@order[at]].duration
    cost += problem.penalty(@order[at], if is_later { time } else { time + duration })
    time += if is_later { -duration } else { duration }
  }

  cost
}

fn Line.start_of(self, at: Int) -> Int {
  if at == 0 { 0 } else { @finishes[at - 1] }
}

fn Line.apply(edit self, problem: Problem, move: Move) {
  from = move.convoy[0]
  direction = (move.to - from).sign()
  carried = move.convoy.map(at => @order[at])
  var gap = 0
  for distance in 0..=(move.to - from).abs() {
    at = from + direction * distance
    if move.convoy.get(gap) == at { gap += 1 } else { @order[at - direction * gap] = @order[at] }
  }

  for at, task in carried { @order[move.to - direction * (carried.size - 1 - at)] = task }
  @retime(problem, min(from, move.to), max(from, move.to))
  @cost += move.change
}

fn Line.retime(edit self, problem: Problem, first: Int, last: Int) {
  for at in first..=last {
    @finishes[at] = @start_of(at) + problem.tasks[@order[at]].duration
  }
}
