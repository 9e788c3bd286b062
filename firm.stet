// Works out what firm due times ask of the other tasks, and whether they can all be kept.
import ./input { Job, Refusal }
import ./orders { are_positions, time_for }
import ./problem { Problem, no_deadline }

// Refuses the jobs if no order has all the firm ones on time.
pub fn check_not_overbooked(jobs: [Job], problem: Problem) {
  claim if fails { fails :overbooked(_, _) and is_overbooked(problem) }

  if not problem.has_firm() { return }
  deadlines = needed_by(problem)
  missed = first_missed(problem, deadlines) else return
  needed = problem.all_tasks().filter(task => deadlines[task] <= missed)
  promised = problem.tasks.filter(task => task.firm and task.due <= missed)
  fail Refusal.overbooked(
    promised.map(task => jobs[task.job].name).sorted(),
    needed.sum(task => problem.tasks[task].duration) - missed,
  )
}

// Returns, for each task, the earliest firm due time of it and of all that wait for it.
pub fn needed_by(problem: Problem) -> List<Int> {
  claim are_needed(problem, result)

  var deadlines = List.filled(problem.tasks.size, no_deadline)
  for task in reverse 0..problem.tasks.size {
    // A task that hasn't been reached has no deadline yet, so this holds of it too.
    invariant are_needed(problem, deadlines)

    var deadline = if problem.tasks[task].firm { problem.tasks[task].due } else { no_deadline }
    for next in problem.successors[task] { deadline = min(deadline, deadlines[next]) }

    deadlines[task] = deadline
  }

  deadlines
}

// Returns the earliest deadline by which the tasks that are needed by then can't be finished.
fn first_missed(problem: Problem, deadlines: [Int]) -> Int? {
  proved require are_needed(problem, deadlines)
  claim result is none or is_overbooked(problem)

  order = problem.order_by(task => deadlines[task])
  prove are_positions(order, problem.tasks.size)
  var now = 0
  for at, task in order {
    invariant now == time_for(problem, order[..at])

    now += problem.tasks[task].duration
    prove now == time_for(problem, order[..at + 1])
    if now > deadlines[task] {
      prove every earlier in order[..at + 1] { deadlines[earlier] < now }
      spec first = Work { tasks: order[..at + 1] }
      prove overruns(problem, first.tasks)
      return deadlines[task]
    }
  }

  none
}

pub spec data Work { tasks: List<Int> }

pub spec fn is_overbooked(problem: Problem) -> Bool {
  any work: Work { overruns(problem, work.tasks) }
}

// Whether each of these tasks is needed before there's been time to do them all.
pub spec fn overruns(problem: Problem, tasks: [Int]) -> Bool {
  tasks.size > 0
    and are_positions(tasks, problem.tasks.size)
    and every task in tasks { is_needed_before(problem, task, time_for(problem, tasks)) }
}

// Whether a task has to finish before this time, for a firm task to be on time.
pub spec fn is_needed_before(problem: Problem, task: Int, time: Int) -> Bool {
  decreases problem.tasks.size - task

  0 <= task < problem.tasks.size
    and ((problem.tasks[task].firm and problem.tasks[task].due < time)
      or any next in problem.successors[task] { is_needed_before(problem, next, time) })
}

spec fn is_needed_by(problem: Problem, task: Int, deadline: Int) -> Bool {
  every time: Int { time <= deadline or is_needed_before(problem, task, time) }
}

pub spec fn are_needed(problem: Problem, deadlines: [Int]) -> Bool {
  deadlines.size == problem.tasks.size
    and every task, deadline in deadlines { is_needed_by(problem, task, deadline) }
}
