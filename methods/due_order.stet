// The exact rule for worst lateness, with any precedence (Jackson 1955, Lawler 1973).
import ../firm
import ../problem { Problem }

// Returns the tasks by their tightened due times. If any order has no late task, this one has none.
pub fn earliest_due_first(problem: Problem) -> List<Int> {
  claim is_by_due_time(problem, result)

  dues = tightened_dues(problem)
  problem.order_by(task => dues[task])
}

// The same, but with tasks moved ahead as far as it takes to have the firm ones on time.
pub fn keeping_firm(problem: Problem) -> List<Int> {
  if not problem.has_firm() { return earliest_due_first(problem) }
  within_deadlines(problem, tightened_dues(problem), firm.needed_by(problem))
}

// Keeps putting last the task that's due latest, of those that meet their deadlines there. Neither
// time is later for a task than for those that wait for it, so this keeps the precedence.
fn within_deadlines(problem: Problem, dues: [Int], deadlines: [Int]) -> List<Int> {
  var too_late = problem.order_by(task => deadlines[task]), on_time = Heap<(Int, Int)>()
  var tail = List<Int>(), now = problem.end
  while tail.size < problem.tasks.size {
    if too_late.last() is some(task) and deadlines[task] >= now {
      on_time.push((dues[task], task), is_later)
      too_late.pop()
      continue
    }

    (_, last) = on_time.pop(is_later) else panic("an overbooked list is refused")
    tail.push(last)
    now -= problem.tasks[last].duration
  }

  tail.reverse()
  tail
}

fn is_later(a: (Int, Int), b: (Int, Int)) -> Bool { a > b }

// Tightens each task's due time so that there's still time for the tasks that wait for it.
fn tightened_dues(problem: Problem) -> List<Int> {
  claim are_tightened(problem, result, 0)

  var dues = problem.tasks.map(task => task.due)
  for task in reverse 0..problem.tasks.size {
    invariant are_tightened(problem, dues, task)

    var due = problem.tasks[task].due
    for next in problem.successors[task] {
      due = min(due, dues[next] - problem.tasks[next].duration)
    }

    dues[task] = due
  }

  dues
}

pub spec fn is_by_due_time(problem: Problem, order: [Int]) -> Bool {
  any dues: List<Int> {
    are_tightened(problem, dues, 0) and is_sorted_by(dues, order)
  }
}

pub spec fn is_sorted_by(dues: [Int], order: [Int]) -> Bool {
  (every task in order { 0 <= task < dues.size }) and every i in 0..order.size {
    every j in 0..i { dues[order[j]] <= dues[order[i]] }
  }
}

pub spec fn are_tightened(problem: Problem, dues: [Int], from: Int) -> Bool {
  dues.size == problem.tasks.size
    and every task, due in dues { task < from or is_tightened(problem, dues, task, due) }
}

// The time is the task's own, or an earlier one that a task which waits for it needs.
spec fn is_tightened(problem: Problem, dues: [Int], task: Int, due: Int) -> Bool {
  dues.size == problem.tasks.size
    and 0 <= task < dues.size
    and due <= problem.tasks[task].due
    and (due == problem.tasks[task].due
      or any next in problem.successors[task] { due == dues[next] - problem.tasks[next].duration })
}
