// The exact rules for weighted delay that only need a sort. They ignore precedence.
import ../problem { Problem, Task }

// Whether a has more weight than b for each unit of time. Work that takes no time beats all other.
pub fn is_denser(a_weight: Int, a_duration: Int, b_weight: Int, b_duration: Int) -> Bool {
  if a_duration == 0 or b_duration == 0 { return b_duration > 0 }
  i128(a_weight) * b_duration > i128(b_weight) * a_duration
}

// Returns the order with the least weighted sum of finish times (Smith 1956).
pub fn densest_first(problem: Problem) -> List<Int> {
  var order = problem.all_tasks()
  order.sort_with((i, j) => {
    a = problem.tasks[i]
    b = problem.tasks[j]
    is_denser(a.weight, a.duration, b.weight, b.duration)
  })

  order
}

// Whether no task that has weight finishes early. Its delay is then just its finish minus its due
// time, and in other orders it's at least that. So if such an order has the least weighted sum of
// finish times, it has the least weighted delay too.
pub fn is_never_early(problem: Problem, order: [Int]) -> Bool {
  var now = 0
  for at in order {
    task = problem.tasks[at]
    now += task.duration
    if now < task.due and task.weight > 0 { return false }
  }

  true
}

// Returns an order in which each task is as short, as heavy and as urgent as the next, if there is
// one. No order is better. Work that takes no time delays nothing, so it can always go first.
pub fn agreeable_order(problem: Problem) -> List<Int>? {
  tasks = problem.tasks
  order = problem.order_by(at => (tasks[at].duration, -tasks[at].weight, tasks[at].due))
  for at in 1..order.size {
    earlier = tasks[order[at - 1]]
    if earlier.duration > 0 and not goes_before(earlier, tasks[order[at]]) { return none }
  }

  order
}

// Whether swapping b and a later a never adds to the weighted delay (Emmons 1969). That's so if a
// is no longer, no lighter and no less urgent. No task can finish before its own duration, so due
// times earlier than that are all equally urgent.
pub fn goes_before(a: Task, b: Task) -> Bool {
  a.duration <= b.duration and a.weight >= b.weight and a.due <= max(b.due, b.duration)
}
