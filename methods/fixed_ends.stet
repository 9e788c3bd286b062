// Finds the tasks that have no choice of place. Those that all the others wait for come first in
// every order, including the problem's own, and those that wait for all the others come last.
import ../problem { Problem }

// Every order has `first`, then the rest in some order, and then `last`.
pub data Ends { first: List<Int>, rest: List<Int>, last: List<Int> }

// Returns none if no task has to be first or last.
pub fn find(problem: Problem) -> Ends? {
  all = problem.all_except([])
  from = count_first(problem)
  to = max(all.size - count_last(problem), from)
  if from == 0 and to == all.size { return none }
  Ends { first: all[..from], rest: all[from..to], last: all[to..] }
}

// A task could go as soon as its latest predecessor has gone. The first tasks are fixed up to the
// earliest place that one could move forward to.
fn count_first(problem: Problem) -> Int {
  var count = problem.tasks.size
  for task, earlier in problem.predecessors {
    soonest = (earlier.max() else -1) + 1
    if soonest < task { count = min(count, soonest) }
  }

  count
}

// Likewise, a task could be put off until just before its earliest successor.
fn count_last(problem: Problem) -> Int {
  size = problem.tasks.size
  var count = size
  for task, later in problem.successors {
    latest = (later.min() else size) - 1
    if latest > task { count = min(count, size - 1 - latest) }
  }

  count
}
