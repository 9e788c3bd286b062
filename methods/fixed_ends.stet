// Finds the tasks that have no choice of place. Those that all the others wait for come first in
// every order, including the problem's own, and those that wait for all the others come last.
import ../problem { Problem }
import ./waiting

// Every order has `first`, then the rest in some order, and then `last`.
pub data Ends { first: List<Int>, rest: List<Int>, last: List<Int> }

// Returns none if no task has to be first or last.
pub fn find(problem: Problem) -> Ends? {
  all = problem.all_except([])
  from = count_first(problem)
  to = max(all.size - count_last(problem), from)
  if from == 0 and to == all.size { return none }
  Ends { first: all[..from], rest: all[from..to], last: all[to..] }
}

// A task could go as soon as its latest predecessor has gone. The first tasks are fixed up to the
// earliest place that one could move forward to.
fn count_first(problem: Problem) -> Int {
  var count = problem.tasks.size
  for task, earlier in problem.predecessors {
    soonest = (earlier.max() else -1) + 1
    if soonest < task { count = min(count, soonest) }
  }

  count
}

// Likewise, a task could be put off until just before its earliest successor.
fn count_last(problem: Problem) -> Int {
  size = problem.tasks.size
  var count = size
  for task, later in problem.successors {
    latest = (later.min() else size) - 1
    if latest > task { count = min(count, size - 1 - latest) }
  }

  count
}

// Keeps putting last a task that costs nothing there, or that's the only one that could go there.
// Some best order ends with these tasks, which it returns in the order that they'd run.
pub fn settled_tail(problem: Problem) -> List<Int> {
  free_until = problem.free_until()
  var waited_for_by = waiting.count_waiting(problem), ready = Heap<(Int, Int)>()
  for task in waiting.none_waiting(waited_for_by) {
    ready.push((free_until[task], task), (a, b) => a > b)
  }

  var tail = List<Int>(), now = problem.end
  while ready.pop((a, b) => a > b) is some((until, last)) and (now <= until or ready.size == 0) {
    tail.push(last)
    now -= problem.tasks[last].duration
    for task in problem.predecessors[last] {
      waited_for_by[task] -= 1
      if waited_for_by[task] == 0 { ready.push((free_until[task], task), (a, b) => a > b) }
    }
  }

  tail.reversed()
}
