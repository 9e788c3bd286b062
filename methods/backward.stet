// Builds an order from its end.
import ../problem { Problem }

// Keeps putting last a task that nothing left waits for, and that meets its deadline there, until
// there's no such task. Returns those tasks, in the order that they'd run.
//
// Placing a task never stops another from being placed, so the same tasks are left over whichever
// is chosen. It chooses the highest index, which keeps the problem's own order where it can.
pub fn fill_from_end(problem: Problem, deadlines: [Int]) -> List<Int> {
  var waited_for_by = problem.successors.map(later => later.size)
  var too_early = Heap<(Int, Int)>(), ready = Heap<Int>()
  for task, count in waited_for_by {
    if count == 0 { too_early.push((deadlines[task], task), (a, b) => a > b) }
  }

  var tail = List<Int>(), now = problem.end
  loop {
    while too_early.peek() is some((deadline, task)) and deadline >= now {
      ready.push(task, (a, b) => a > b)
      too_early.pop((a, b) => a > b)
    }

    last = ready.pop((a, b) => a > b) else break
    tail.push(last)
    now -= problem.tasks[last].duration
    for task in problem.predecessors[last] {
      waited_for_by[task] -= 1
      if waited_for_by[task] == 0 { too_early.push((deadlines[task], task), (a, b) => a > b) }
    }
  }

  tail.reverse()
  tail
}
