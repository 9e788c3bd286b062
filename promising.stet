// Finds room for a new job among jobs that are on time and have to stay so.
import ./input { Goal, Job, Refusal }
import ./methods/backward
import ./plan { Slot }
import ./problem { Problem }

const no_deadline = Int.max_value()

// Returns the earliest that the new job can finish. That's when it runs just before all the jobs
// that can wait for it.
pub fn earliest_finish(slots: [Slot], goal: Goal, duration: Int, after: [Text]) -> Int {
  if duration < 0 { fail Refusal.negative_duration("the new job") }
  check_fits(slots, goal, duration)
  names = Set.of(slots.map(slot => slot.job.name))
  for name in after {
    if not names.has(name) { fail Refusal.unknown_predecessor(name) }
  }

  problem = Problem(slots.map(slot => slot.job), :late_jobs)
  end = problem.end + duration
  needed = Set.of(after)

  // The problem's times leave out the new job, so a job that follows it has that much less.
  deadlines = problem.tasks.map(task => {
    slot = slots[task.job]
    if needed.has(slot.job.name) { Int.min_value() } else { deadline(slot) - duration }
  })

  end - backward.fill_from_end(problem, deadlines).sum(task => problem.tasks[task].duration)
}

// Returns an order of positions in slots, where slots.size stands for the new job. That goes as
// late as its due time allows, so that it disturbs the others least.
pub fn order_with(slots: [Slot], job: Job, goal: Goal) -> List<Int> {
  problem = Problem(slots.map(slot => slot.job) + [job], :late_jobs)
  check_fits(slots, goal, job.duration)
  deadlines = slots.map(slot => deadline(slot)) + [job.due]
  order = backward.fill_from_end(problem, problem.tasks.map(task => deadlines[task.job]))
  if order.size < problem.tasks.size {
    fail Refusal.too_soon(earliest_finish(slots, goal, job.duration, job.after))
  }

  order.map(task => problem.tasks[task].job)
}

// Refuses a new job unless the times and the cost would fit in an Int, even if each late job came
// last. Jobs that are on time stay so and cost nothing, so the new job's weight and due time don't
// matter. That lets a promise, which knows neither, make the same check as adding does.
fn check_fits(slots: [Slot], goal: Goal, duration: Int) {
  end = (slots.last()?.finish else 0).checked_add(duration) else fail Refusal.too_large
  var worst_cost = 0
  for slot in slots {
    if not slot.is_late() { continue }
    worst_lateness = end.checked_sub(slot.job.due) else fail Refusal.too_large
    if goal is :weighted_delay {
      cost = slot.job.weight.checked_mul(worst_lateness) else fail Refusal.too_large
      worst_cost = worst_cost.checked_add(cost) else fail Refusal.too_large
    }
  }
}

fn deadline(slot: Slot) -> Int {
  if slot.is_late() { no_deadline } else { slot.job.due }
}
