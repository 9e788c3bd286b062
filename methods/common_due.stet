// The exact method for tasks of one due time, without precedence (Lawler and Moore 1969). Some best
// order has the on-time tasks, then one that runs over the due time, and then the others with the
// densest first. So it tries each task as that pivot, and chooses which others follow it.
import bitset { BitSet }
import ../budget { Budget, most_common_due_bytes }
import ../problem { Problem }
import ./ratio

// What a row of the table costs besides its cells.
const steps_per_row = 8

// Two rows of costs are kept, and a bit for each cell of every row.
const bytes_per_column = 32

// A due time outside that range leaves no choice of which tasks are late, so a quicker rule fits.
pub fn applies(problem: Problem) -> Bool {
  problem.tasks.all(task => task.due == problem.tasks[0].due and 0 <= task.due < problem.end)
}

// It pays for all its work before it starts. If it can't, or the table would be too large, it
// returns none and spends nothing.
pub fn cheapest_order(problem: Problem, edit budget: Budget) -> List<Int>? {
  proved require applies(problem)
  claim budget.left <= old budget.left
  claim if result is none { budget.left == old budget.left }

  // It pays a step for each cell, which looks up two costs.
  claim Row.cost.calls.size <= 2 * (old budget.left - budget.left)

  // Whatever the times and the budget, it starts no table that's too large.
  claim before order_around(_, time, _, others) {
    width_of(problem, time) * (8 * bytes_per_column + others.size) <= 8 * most_common_due_bytes
  }

  count = problem.tasks.size
  due = problem.tasks.first()?.due else return []
  width = width_of(problem, due)
  if width > most_common_due_bytes / (bytes_per_column + count.ceil_div(8)) { return none }

  // Each pivot gets a table, with a row for each task.
  if not budget.spend(count * count * (width + steps_per_row)) { return none }

  densest = ratio.densest_first(problem)
  var best = densest
  for at, pivot in densest {
    invariant Row.cost.calls.size <= 2 * at * count * width

    order = order_around(problem, due, pivot, densest.filter(task => task != pivot)) else continue
    if problem.cost(order) < problem.cost(best) { best = order }
  }

  best
}

// The most cells in a row. Choosing the late time chooses the on-time one, and both have to fit.
fn width_of(problem: Problem, due: Int) -> Int { min(due, problem.end - due) + 1 }

// The least cost of some tasks, for each total time that the late ones among them could take, from
// `shortest` up. It's none where no choice of them adds up to that time.
type Row { shortest: Int, costs: List<Int?> }

fn Row.cost(self, late_time: Int) -> Int? { try @costs.get(late_time - @shortest) }

// Returns the cheapest order in which the pivot is running at the due time, if there is one. The
// other tasks are given densest first, so each that's made late goes just before those that are.
fn order_around(problem: Problem, due: Int, pivot: Int, others: [Int]) -> List<Int>? {
  proved require 0 <= due <= problem.end
  claim Row.cost.calls.size <= 2 * others.size * width_of(problem, due)

  width = width_of(problem, due)
  var row = Row { shortest: 0, costs: [0] }, next = Row { shortest: 0, costs: [] }

  // A row's late times are consecutive, so no two have the same remainder by the width.
  var is_late = BitSet.new(), total = 0
  for at, task in reverse others {
    invariant Row.cost.calls.size <= 2 * (others.size - at) * width

    duration = problem.tasks[task].duration
    total += duration

    // The on-time tasks have to fit before the due time, and the late ones after it.
    next.shortest = max(total - due, 0)
    next.costs.clear()
    spec paid = 2 * (others.size - at - 1) * width
    for late_time in next.shortest..=min(total, problem.end - due) {
      invariant Row.cost.calls.size <= paid + 2 * (late_time - next.shortest)

      var cost = row.cost(late_time)
      if row.cost(late_time - duration) is some(behind) {
        if_late = behind + problem.penalty(task, problem.end - (late_time - duration))
        if cost is not some(if_on_time) or if_late < if_on_time {
          cost = if_late
          is_late.add(at * width + late_time % width)
        }
      }

      next.costs.push(cost)
    }

    swap(edit row, edit next)
  }

  var best: (Int, Int)? = none
  for column, cost in row.costs {
    late_time = row.shortest + column
    option = ((cost else continue) + problem.penalty(pivot, problem.end - late_time), late_time)
    best = min(best else option, option)
  }

  var late_time = (try best).1, on_time = List<Int>(), late: List<Int> = [pivot]
  for at, task in others {
    if is_late.has(at * width + late_time % width) {
      late.push(task)
      late_time -= problem.tasks[task].duration
    } else {
      on_time.push(task)
    }
  }

  on_time + late
}
