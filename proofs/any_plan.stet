// What every plan of some jobs has to do, whatever its order. A Plan has its firm jobs on time.
import ../firm { Work, is_needed_before, is_overbooked, overruns }
import ../input { Job }
import ../orders { are_positions, time_for }
import ../plan { Plan, has_exactly }
import ../problem { Problem }
import ./finish_times { duration_at, finish_is_sum }

pub spec fn is_plan_for(jobs: [Job], problem: Problem, other: Plan) -> Bool {
  problem.stands_for(jobs, other.start) and has_exactly(other.slots, jobs)
}

pub spec fn is_done_by(other: Plan, job: Job, time: Int) -> Bool {
  any slot in other.slots { slot.job == job and slot.finish <= time }
}

pub proof fn is_done_before(other: Plan, earlier: Job, later: Job, time: Int) {
  require later.after.has(earlier.name),
    is_done_by(other, later, time),
    any slot in other.slots { slot.job == earlier }
  claim is_done_by(other, earlier, time - later.duration)
}

pub proof fn meets_need(jobs: [Job], problem: Problem, other: Plan, task: Int, time: Int) {
  require is_plan_for(jobs, problem, other), 0 <= task < problem.tasks.size
  require is_needed_before(problem, task, time)
  decreases problem.tasks.size - task
  claim is_done_by(other, jobs[problem.tasks[task].job], other.start + time - 1)

  if problem.successors[task].first_where(later => is_needed_before(problem, later, time))
      is some(next) {
    meets_need(jobs, problem, other, next, time)
    is_done_before(
      other,
      jobs[problem.tasks[task].job],
      jobs[problem.tasks[next].job],
      other.start + time - 1,
    )
  }
}

pub proof fn none_is_overbooked(jobs: [Job], problem: Problem) {
  claim every other: Plan {
    if is_plan_for(jobs, problem, other) { not is_overbooked(problem) }
  } by {
    prove every work: Work { not overruns(problem, work.tasks) } by {
      never_overruns(jobs, problem, other, work.tasks)
    }
  }
}

proof fn never_overruns(jobs: [Job], problem: Problem, other: Plan, tasks: [Int]) {
  require is_plan_for(jobs, problem, other)
  claim not overruns(problem, tasks)

  if overruns(problem, tasks) {
    work = time_for(problem, tasks)
    prove every task in tasks {
      is_done_by(other, jobs[problem.tasks[task].job], other.start + work - 1)
    } by {
      meets_need(jobs, problem, other, task, work)
    }

    first_is_soonest(jobs, problem, other, tasks, other.start + work - 1)
  }
}

// No plan gets some tasks done sooner than by doing them first.
pub proof fn first_is_soonest(jobs: [Job], problem: Problem, other: Plan, tasks: [Int], time: Int) {
  require is_plan_for(jobs, problem, other),
    tasks.size > 0,
    are_positions(tasks, problem.tasks.size)
  require every task in tasks { is_done_by(other, jobs[problem.tasks[task].job], time) }
  claim other.start + time_for(problem, tasks) <= time

  places = tasks.map(task => position_of(other, jobs[problem.tasks[task].job]))
  prove every at, place in places {
    0 <= place < other.slots.size
      and other.slots[place].job == jobs[problem.tasks[tasks[at]].job]
      and other.slots[place].finish <= time
  }

  last = highest(places)
  planned = other.slots.map(slot => slot.job)
  prove places.sum(at => duration_at(planned, at)) == time_for(problem, tasks)
  orders.sum_within_range(places, last + 1, at => duration_at(planned, at))
  finish_is_sum(other.slots, other.start, range_list(0, last + 1), at => duration_at(planned, at))
}

spec fn position_of(other: Plan, job: Job) -> Int {
  other.slots.find_where(slot => slot.job == job) else -1
}

spec fn highest(numbers: [Int]) -> Int {
  require numbers.size > 0
  claim numbers.has(result) and every number in numbers { number <= result }

  if numbers.size == 1 {
    numbers[0]
  } else {
    max(highest(numbers[..numbers.size - 1]), numbers[numbers.size - 1])
  }
}
