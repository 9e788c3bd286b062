// Shows that going by tightened due times gives the least worst lateness.
//
// Any other plan finishes each job by its tightened due time plus that plan's cost. The jobs up to
// one of ours are all due no later than it is, apart from those that a firm job needs before ours
// ends. We do nothing else first, so the other plan can't be done with them sooner than we are, and
// the one that it does last is at least as late as ours.
import ../firm { is_needed_before }
import ../input { Job }
import ../methods/due_order { are_tightened, is_by_due_time, is_sorted_by }
import ../orders { duration_of, time_for }
import ../plan { Plan }
import ../problem { Problem }
import ./any_plan { is_done_before, is_done_by, is_plan_for }
import ./finish_times { finish_is_sum }

pub proof fn is_least(jobs: [Job], problem: Problem, order: [Int], ours: Plan) {
  require follows(jobs, problem, order, ours), is_by_due_time(problem, order)
  claim every other: Plan {
    if is_rival(jobs, problem, other) { ours.cost <= other.cost }
  }

  prove every dues: List<Int> {
    if are_tightened(problem, dues, 0) and is_sorted_by(problem, dues, order) {
      every other: Plan {
        if is_rival(jobs, problem, other) { ours.cost <= other.cost }
      }
    }
  } by {
    prove every other: Plan {
      if is_rival(jobs, problem, other) { ours.cost <= other.cost }
    } by {
      is_no_worse(jobs, problem, order, dues, ours, other)
    }
  }
}

spec fn follows(jobs: [Job], problem: Problem, order: [Int], ours: Plan) -> Bool {
  is_rival(jobs, problem, ours) and ours.slots.size == order.size and every at, task in order {
    0 <= task < problem.tasks.size and ours.slots[at].job == jobs[problem.tasks[task].job]
  }
}

spec fn is_rival(jobs: [Job], problem: Problem, other: Plan) -> Bool {
  is_plan_for(jobs, problem, other) and other.goal is :worst_lateness
}

proof fn is_no_worse(
  jobs: [Job],
  problem: Problem,
  order: [Int],
  dues: [Int],
  ours: Plan,
  other: Plan,
) {
  require follows(jobs, problem, order, ours), is_rival(jobs, problem, other)
  require are_tightened(problem, dues, 0), is_sorted_by(problem, dues, order)
  claim ours.cost <= other.cost

  prove every at, slot in ours.slots { slot.lateness <= other.cost } by {
    is_no_later(jobs, problem, order, dues, ours, other, at)
  }
}

proof fn is_no_later(
  jobs: [Job],
  problem: Problem,
  order: [Int],
  dues: [Int],
  ours: Plan,
  other: Plan,
  at: Int,
) {
  require follows(jobs, problem, order, ours), is_rival(jobs, problem, other), 0 <= at < order.size
  require are_tightened(problem, dues, 0), is_sorted_by(problem, dues, order)
  claim ours.slots[at].lateness <= other.cost

  first = order[..at + 1]
  finish = time_for(problem, first)
  orders.feasible_from_start(problem, dues, order)
  prove finish == problem.end - time_for(problem, order[at + 1..])

  time = other.start + max(dues[order[at]] + other.cost, finish - 1)
  prove every task in first { is_done_by(other, jobs[problem.tasks[task].job], time) } by {
    meets_tightened_due(jobs, problem, dues, other, task)
    if is_needed_before(problem, task, finish) {
      any_plan.meets_need(jobs, problem, other, task, finish)
    }
  }

  any_plan.first_is_soonest(jobs, problem, other, first, time)
  finish_is_sum(ours.slots, ours.start, first, task => duration_of(problem, task))
}

proof fn meets_tightened_due(jobs: [Job], problem: Problem, dues: [Int], other: Plan, task: Int) {
  require is_rival(jobs, problem, other), are_tightened(problem, dues, 0), 0 <= task < dues.size
  decreases dues.size - task
  claim is_done_by(other, jobs[problem.tasks[task].job], other.start + dues[task] + other.cost)

  if problem.successors[task].first_where(
    later => dues[task] == dues[later] - problem.tasks[later].duration
  ) is some(next) {
    meets_tightened_due(jobs, problem, dues, other, next)
    is_done_before(
      other,
      jobs[problem.tasks[task].job],
      jobs[problem.tasks[next].job],
      other.start + dues[next] + other.cost,
    )
  }
}
