// Shows that going by tightened due times gives the least worst lateness.
//
// Any other plan finishes each job by its tightened due time plus that plan's cost. The jobs up to
// one of ours are all due no later than it is, so the other plan has done them all by its time. We
// do nothing else first, so we have too.
import ../input { Job }
import ../methods/due_order { are_tightened, is_by_due_time, is_sorted_by }
import ../orders
import ../plan { Plan, Slot, has_exactly }
import ../problem { Problem }

pub proof fn is_least(jobs: [Job], problem: Problem, order: [Int], ours: Plan) {
  require follows(jobs, problem, order, ours), is_by_due_time(problem, order)
  claim every other: Plan {
    if is_rival(jobs, other) { ours.cost <= other.cost }
  }

  prove every dues: List<Int> {
    if are_tightened(problem, dues, 0) and is_sorted_by(dues, order) {
      every other: Plan {
        if is_rival(jobs, other) { ours.cost <= other.cost }
      }
    }
  } by {
    prove every other: Plan {
      if is_rival(jobs, other) { ours.cost <= other.cost }
    } by {
      is_no_worse(jobs, problem, order, dues, ours, other)
    }
  }
}

spec fn follows(jobs: [Job], problem: Problem, order: [Int], ours: Plan) -> Bool {
  problem.stands_for(jobs, ours.start)
    and is_rival(jobs, ours)
    and ours.slots.size == order.size
    and every at, task in order {
      0 <= task < problem.tasks.size and ours.slots[at].job == jobs[problem.tasks[task].job]
    }
}

spec fn is_rival(jobs: [Job], other: Plan) -> Bool {
  has_exactly(other.slots, jobs) and other.goal is :worst_lateness
}

spec fn is_done_by(other: Plan, job: Job, time: Int) -> Bool {
  any slot in other.slots { slot.job == job and slot.finish <= time }
}

proof fn is_no_worse(
  jobs: [Job],
  problem: Problem,
  order: [Int],
  dues: [Int],
  ours: Plan,
  other: Plan,
) {
  require follows(jobs, problem, order, ours), is_rival(jobs, other)
  require are_tightened(problem, dues, 0), is_sorted_by(dues, order)
  claim ours.cost <= other.cost

  prove every at, slot in ours.slots {
    is_done_by(other, slot.job, dues[order[at]] + other.cost)
  } by {
    meets_tightened_due(jobs, problem, dues, other, order[at])
  }

  prove every at, slot in ours.slots { slot.lateness <= other.cost } by {
    first_is_soonest(ours, other, at + 1, dues[order[at]] + other.cost)
  }
}

proof fn meets_tightened_due(jobs: [Job], problem: Problem, dues: [Int], other: Plan, task: Int) {
  require problem.stands_for(jobs, other.start),
    is_rival(jobs, other),
    are_tightened(problem, dues, 0),
    0 <= task < dues.size
  decreases dues.size - task
  claim is_done_by(other, jobs[problem.tasks[task].job], dues[task] + other.cost)

  if problem.successors[task].first_where(
    later => dues[task] == dues[later] - problem.tasks[later].duration
  ) is some(next) {
    meets_tightened_due(jobs, problem, dues, other, next)
    is_done_before(
      other,
      jobs[problem.tasks[task].job],
      jobs[problem.tasks[next].job],
      dues[next] + other.cost,
    )
  }
}

proof fn is_done_before(other: Plan, earlier: Job, later: Job, time: Int) {
  require later.after.has(earlier.name),
    is_done_by(other, later, time),
    any slot in other.slots { slot.job == earlier }
  claim is_done_by(other, earlier, time - later.duration)
}

spec fn duration_at(slots: [Slot], at: Int) -> Int {
  if 0 <= at < slots.size { slots[at].job.duration } else { 0 }
}

spec fn position_of(other: Plan, job: Job) -> Int {
  other.slots.find_where(slot => slot.job == job) else -1
}

proof fn finish_is_sum(each_plan: Plan, count: Int) {
  require 1 <= count <= each_plan.slots.size
  decreases count
  claim each_plan.slots[count - 1].finish
    == range_list(0, count).sum(at => duration_at(each_plan.slots, at))

  if count > 1 { finish_is_sum(each_plan, count - 1) }
}

// No plan gets some jobs done sooner than one that does them first.
proof fn first_is_soonest(ours: Plan, other: Plan, count: Int, time: Int) {
  require 1 <= count <= ours.slots.size,
    every at in 0..count { is_done_by(other, ours.slots[at].job, time) }
  claim ours.slots[count - 1].finish <= time

  places = ours.slots[..count].map(slot => position_of(other, slot.job))
  prove every at, place in places {
    0 <= place < other.slots.size
      and other.slots[place].job == ours.slots[at].job
      and other.slots[place].finish <= time
  }

  last = highest(places)
  orders.sum_within_range(places, last + 1, at => duration_at(other.slots, at))
  finish_is_sum(other, last + 1)
  finish_is_sum(ours, count)
}

spec fn highest(numbers: [Int]) -> Int {
  require numbers.size > 0
  claim numbers.has(result) and every number in numbers { number <= result }

  if numbers.size == 1 {
    numbers[0]
  } else {
    max(highest(numbers[..numbers.size - 1]), numbers[numbers.size - 1])
  }
}
