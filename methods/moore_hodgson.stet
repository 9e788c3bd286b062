// The exact rule for the number of late jobs, without precedence (Moore 1968, Sidney 1973).
import ../problem { Problem, Task }

// Returns a largest set of tasks that has the firm ones and can all be on time, by due time, and
// then the rest. It ignores precedence.
pub fn fewest_late(problem: Problem) -> List<Int> {
  by_due = problem.order_by(task => problem.tasks[task].due)
  late = Set.of(tasks_to_give_up(problem.tasks, by_due))
  by_due.sorted_by(task => late.has(task))
}

// Given some tasks in order of due time, returns as few as possible that have to be late. It never
// gives up a firm one, and may give up several others to make room for it.
pub fn tasks_to_give_up(tasks: [Task], by_due: [Int]) -> List<Int> {
  var kept = Heap<(Int, Int)>(), given_up = List<Int>(), now = 0
  for task in by_due {
    if not tasks[task].firm { kept.push((tasks[task].duration, task), (a, b) => a > b) }
    now += tasks[task].duration
    while now > tasks[task].due {
      (duration, longest) = kept.pop((a, b) => a > b) else panic("an overbooked list is refused")
      now -= duration
      given_up.push(longest)
      if longest == task { break }
    }
  }

  given_up
}
