// The exact rule for worst lateness, with any precedence (Jackson 1955, Lawler 1973).
import ../problem { Problem }

// Returns the tasks by due time, after tightening each one's so that there's still time for the
// tasks that wait for it. If any order has no late task, this one has none.
pub fn earliest_due_first(problem: Problem) -> List<Int> {
  var dues = problem.tasks.map(task => task.due)
  for task in reverse 0..dues.size {
    for next in problem.successors[task] {
      dues[task] = min(dues[task], dues[next] - problem.tasks[next].duration)
    }
  }

  problem.order_by(task => dues[task])
}
