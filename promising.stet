// Finds room for a new job among jobs that are on time and have to stay so.
import ./input { Goal, Job, Refusal }
import ./methods/backward
import ./plan { Slot }
import ./problem { Problem }

const no_deadline = Int.max_value()

// Returns the earliest that the new job can finish. That's when it runs just before all the jobs
// that can wait for it.
pub fn earliest_finish(slots: [Slot], duration: Int, after: [Text]) -> Int {
  if duration < 0 { fail Refusal.negative_duration("the new job") }
  names = Set.of(slots.map(slot => slot.job.name))
  for name in after {
    if not names.has(name) { fail Refusal.unknown_predecessor(name) }
  }

  problem = Problem(slots.map(slot => slot.job), :late_jobs)
  end = problem.end.checked_add(duration) else fail Refusal.too_large
  needed = Set.of(after)

  // The problem's times leave out the new job, so a job that follows it has that much less.
  deadlines = problem.tasks.map(task => {
    slot = slots[task.job]
    if needed.has(slot.job.name) { Int.min_value() } else { deadline(slot) - duration }
  })

  end - backward.fill_from_end(problem, deadlines).sum(task => problem.tasks[task].duration)
}

// Returns an order of positions in slots, where slots.size stands for the new job. That goes as
// late as its due time allows, so that it disturbs the others least.
pub fn order_with(slots: [Slot], job: Job, goal: Goal) -> List<Int> {
  problem = Problem(slots.map(slot => slot.job) + [job], goal)
  deadlines = slots.map(slot => deadline(slot)) + [job.due]
  order = backward.fill_from_end(problem, problem.tasks.map(task => deadlines[task.job]))
  if order.size < problem.tasks.size {
    fail Refusal.too_soon(earliest_finish(slots, job.duration, job.after))
  }

  order.map(task => problem.tasks[task].job)
}

fn deadline(slot: Slot) -> Int {
  if slot.is_late() { no_deadline } else { slot.job.due }
}
