// Finds the tasks that have no choice of place. Those that all the others wait for come first in
// every order, including the problem's own, and those that wait for all the others come last.
import ../orders { full_has_all, is_tail, waits_for }
import ../problem { Problem }

// Every order has `first`, then the rest in some order, and then `last`.
pub data Ends { first: List<Int>, rest: List<Int>, last: List<Int> }

// Returns none if no task has to be first or last.
pub fn find(problem: Problem) -> Ends? {
  claim if result is some(ends) {
    ends.first + ends.rest + ends.last == range_list(0, problem.tasks.size)
      and ends.rest.size < problem.tasks.size
  }

  // Fixing these tasks rules out no order that keeps the precedence.
  claim if result is some(ends) {
    every order: List<Int> {
      if is_order(problem, order) {
        order[..ends.first.size] == ends.first and order[order.size - ends.last.size..] == ends.last
      }
    }
  }

  all = problem.all_tasks()
  from = count_first(problem)
  to = max(all.size - count_last(problem), from)
  if from == 0 and to == all.size { return none }
  prove every order: List<Int> {
    if is_order(problem, order) { order[..from] == all[..from] and order[to..] == all[to..] }
  } by {
    starts_in_place(problem, order, from)
    ends_in_place(problem, order, to)
  }

  Ends { first: all[..from], rest: all[from..to], last: all[to..] }
}

// A task could go as soon as its latest predecessor has gone. The first tasks are fixed up to the
// earliest place that one could move forward to.
fn count_first(problem: Problem) -> Int {
  claim 0 <= result <= problem.tasks.size and are_first(problem, result)

  var count = problem.tasks.size
  for task, earlier in problem.predecessors {
    soonest = (earlier.max() else -1) + 1
    if soonest < task { count = min(count, soonest) }
  }

  count
}

// Likewise, a task could be put off until just before its earliest successor.
fn count_last(problem: Problem) -> Int {
  claim 0 <= result <= problem.tasks.size and are_last(problem, problem.tasks.size - result)

  size = problem.tasks.size
  var count = size
  for task, later in problem.successors {
    latest = (later.min() else size) - 1
    if latest > task { count = min(count, size - 1 - latest) }
  }

  count
}

spec fn is_order(problem: Problem, order: [Int]) -> Bool {
  order.size == problem.tasks.size and is_tail(problem, order)
}

// No task can pass one of the first `count`, since it waits for that one or for one in between.
spec fn are_first(problem: Problem, count: Int) -> Bool {
  every task in 0..problem.tasks.size {
    min(task, count) <= 0
      or any earlier in problem.predecessors[task] { earlier >= min(task, count) - 1 }
  }
}

spec fn are_last(problem: Problem, from: Int) -> Bool {
  every task in 0..problem.tasks.size {
    max(task + 1, from) >= problem.tasks.size
      or any later in problem.successors[task] { later <= max(task + 1, from) }
  }
}

proof fn starts_in_place(problem: Problem, order: [Int], count: Int) {
  require is_order(problem, order), 0 <= count <= order.size, are_first(problem, count)
  decreases count
  claim every at in 0..count { order[at] == at }

  if count > 0 {
    starts_in_place(problem, order, count - 1)
    task = order[count - 1]
    prove every earlier in problem.predecessors[task] { earlier < count - 1 } by {
      comes_before(problem, order, count - 1, earlier)
    }
  }
}

proof fn comes_before(problem: Problem, order: [Int], at: Int, earlier: Int) {
  require is_order(problem, order), 0 <= at < order.size, waits_for(problem, order[at], earlier)
  claim any before in 0..at { order[before] == earlier }

  full_has_all(order, order.size)
}

proof fn ends_in_place(problem: Problem, order: [Int], from: Int) {
  require is_order(problem, order), 0 <= from <= order.size, are_last(problem, from)
  decreases order.size - from
  claim every at in from..order.size { order[at] == at }

  if from < order.size { ends_in_place(problem, order, from + 1) }
}
