// The exact rule for worst lateness, with any precedence (Jackson 1955, Lawler 1973).
import ../firm { are_needed, is_needed_before }
import ../orders { time_for }
import ../problem { Problem }

// Returns the tasks by their tightened due times. If any order has no late task, this one has none.
pub fn earliest_due_first(problem: Problem) -> List<Int> {
  claim is_by_due_time(problem, result)

  dues = tightened_dues(problem)
  problem.order_by(task => dues[task])
}

// The same, but with tasks moved ahead as far as it takes to have the firm ones on time.
pub fn keeping_firm(problem: Problem) -> List<Int> {
  claim is_by_due_time(problem, result)

  if not problem.has_firm() { return earliest_due_first(problem) }
  within_deadlines(problem, tightened_dues(problem), firm.needed_by(problem))
}

// Keeps putting last the task that's due latest, of those that meet their deadlines there. Neither
// time is later for a task than for those that wait for it, so this keeps the precedence
// without a Tail. Every task is thus on offer from the start, and one sort does the work of a
// DeadlineQueue, which is for tasks that come one at a time and gives back the highest index.
fn within_deadlines(problem: Problem, dues: [Int], deadlines: [Int]) -> List<Int> {
  proved require dues.size == problem.tasks.size and are_needed(problem, deadlines)
  claim is_sorted_by(problem, dues, result)

  var by_deadline = problem.order_by(task => deadlines[task]), by_due = Heap<(Int, Int)>()
  var tail = List<Int>(), now = problem.end
  spec var placed: [Int] = []
  while tail.size < problem.tasks.size {
    invariant placed == tail.reversed() and placed.size <= dues.size
    invariant now == problem.end - time_for(problem, placed) and ends_sorted(problem, dues, placed)
    invariant every task in by_deadline { may_precede(problem, dues, task, placed) }
    invariant every i in 0..by_deadline.size {
      every j in 0..i { deadlines[by_deadline[j]] <= deadlines[by_deadline[i]] }
    }

    invariant is_heap(by_due.items(), is_due_later)
    invariant every entry in by_due.items() {
      may_precede(problem, dues, entry.1, placed) and entry.0 == dues[entry.1]
    }

    if by_deadline.last() is some(task) and deadlines[task] >= now {
      by_due.push((dues[task], task), is_due_later)
      by_deadline.pop()
      continue
    }

    (_, last) = by_due.pop(is_due_later) else panic("an overbooked list is refused")

    // Each task that's left is either needed before this one finishes,
    prove every task in by_deadline { deadlines[task] < now }

    // or due no later.
    prove every entry in by_due.items() { dues[entry.1] <= dues[last] }
    proof sorted_tail_grows(problem, dues, last, placed)
    tail.push(last)
    now -= problem.tasks[last].duration
    spec placed = [last] + placed
  }

  tail.reverse()
  tail
}

// A tie goes to the higher index, so that a task still runs after those that it waits for.
fn is_due_later(a: (Int, Int), b: (Int, Int)) -> Bool { a > b }

// Tightens each task's due time so that there's still time for the tasks that wait for it.
fn tightened_dues(problem: Problem) -> List<Int> {
  claim are_tightened(problem, result, 0)

  var dues = problem.tasks.map(task => task.due)
  for task in reverse 0..problem.tasks.size {
    invariant are_tightened(problem, dues, task)

    var due = problem.tasks[task].due
    for next in problem.successors[task] {
      due = min(due, dues[next] - problem.tasks[next].duration)
    }

    dues[task] = due
  }

  dues
}

pub spec fn is_by_due_time(problem: Problem, order: [Int]) -> Bool {
  any dues: List<Int> {
    are_tightened(problem, dues, 0) and is_sorted_by(problem, dues, order)
  }
}

pub spec fn is_sorted_by(problem: Problem, dues: [Int], order: [Int]) -> Bool {
  order.size == problem.tasks.size and ends_sorted(problem, dues, order)
}

spec fn ends_sorted(problem: Problem, dues: [Int], tail: [Int]) -> Bool {
  (every task in tail { 0 <= task < dues.size }) and every i in 0..tail.size {
    every j in 0..i { goes_ahead(problem, dues, tail[j], tail, i) }
  }
}

spec fn may_precede(problem: Problem, dues: [Int], task: Int, tail: [Int]) -> Bool {
  0 <= task < dues.size and every at in 0..tail.size { goes_ahead(problem, dues, task, tail, at) }
}

// A task only goes ahead of one that's due sooner if it's needed before that one finishes.
spec fn goes_ahead(problem: Problem, dues: [Int], task: Int, tail: [Int], at: Int) -> Bool {
  0 <= task < dues.size
    and 0 <= at < tail.size
    and 0 <= tail[at] < dues.size
    and (dues[task] <= dues[tail[at]]
      or is_needed_before(problem, task, problem.end - time_for(problem, tail[at + 1..])))
}

proof fn sorted_tail_grows(problem: Problem, dues: [Int], last: Int, tail: [Int]) {
  require ends_sorted(problem, dues, tail), may_precede(problem, dues, last, tail)
  claim ends_sorted(problem, dues, [last] + tail)
  claim every task in 0..dues.size {
    if may_precede(problem, dues, task, tail)
        and (dues[task] <= dues[last]
          or is_needed_before(problem, task, problem.end - time_for(problem, tail))) {
      may_precede(problem, dues, task, [last] + tail)
    }
  }
}

pub spec fn are_tightened(problem: Problem, dues: [Int], from: Int) -> Bool {
  dues.size == problem.tasks.size
    and every task, due in dues { task < from or is_tightened(problem, dues, task, due) }
}

// The time is the task's own, or an earlier one that a task which waits for it needs.
spec fn is_tightened(problem: Problem, dues: [Int], task: Int, due: Int) -> Bool {
  dues.size == problem.tasks.size
    and 0 <= task < dues.size
    and due <= problem.tasks[task].due
    and (due == problem.tasks[task].due
      or any next in problem.successors[task] { due == dues[next] - problem.tasks[next].duration })
}
