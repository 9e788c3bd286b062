// Finds room for a new job among jobs that are on time and have to stay so.
import ./input { Goal, Job, Refusal }
import ./methods/backward
import ./plan { Slot, has_no_negatives }
import ./problem { Problem, Task, links_go_back, positions_of }

const no_deadline = Int.max_value()
const before_start = -1

// Returns the earliest that the new job can finish. That's when it runs just before all the jobs
// that can wait for it. With a deadline that it can't meet, those are just the ones that get
// placed.
pub fn earliest_finish(slots: [Slot], goal: Goal, duration: Int, after: [Text]) -> Int {
  proved require has_no_negatives(slots)

  if duration < 0 { fail Refusal.negative_duration("the new job") }
  check_fits(slots, goal, duration)
  problem = with_new_job(slots, duration, after)
  tail = backward.fill_from_end(problem, deadlines_with(slots, before_start))
  problem.end - tail.sum(task => problem.tasks[task].duration)
}

// Returns an order of positions in slots, where slots.size stands for the new job. That goes as
// late as its due time allows, so that it disturbs the others least.
pub fn order_with(slots: [Slot], job: Job, goal: Goal) -> List<Int> {
  proved require has_no_negatives(slots)

  if job.duration < 0 { fail Refusal.negative_duration(job.name) }
  if job.weight < 0 { fail Refusal.negative_weight(job.name) }
  check_fits(slots, goal, job.duration)
  if slots.any(slot => slot.job.name == job.name) { fail Refusal.duplicate_name(job.name) }
  if job.after.has(job.name) { fail Refusal.cycle([job.name]) }

  problem = with_new_job(slots, job.duration, job.after)
  order = backward.fill_from_end(problem, deadlines_with(slots, job.due))
  if order.size < problem.tasks.size {
    fail Refusal.too_soon(earliest_finish(slots, goal, job.duration, job.after))
  }

  order
}

// Returns a task for each slot, and then one for the new job. Finding room only reads their
// durations and their links.
fn with_new_job(slots: [Slot], duration: Int, after: [Text]) -> Problem {
  proved require duration >= 0 and has_no_negatives(slots)
  claim if succeeds { result.tasks.size == slots.size + 1 }

  var positions = Map<Text, Int>(), predecessors = List<List<Int>>()
  for at, slot in slots {
    invariant predecessors.size == at and links_go_back(predecessors)
    invariant every name, known in positions { 0 <= known < at and slots[known].job.name == name }

    predecessors.push(positions_of(slot.job.after, positions))
    positions[slot.job.name] = at
  }

  predecessors.push(positions_of(after, positions))
  durations = slots.map(slot => slot.job.duration) + [duration]
  tasks = List.filled_by(durations.size, at => Task {
    job: at,
    duration: durations[at],
    due: 0,
    weight: 0,
  })

  Problem.of_tasks(:late_jobs, tasks, predecessors)
}

fn deadlines_with(slots: [Slot], due: Int) -> List<Int> {
  slots.map(slot => if slot.is_late() { no_deadline } else { slot.job.due }) + [due]
}

// Refuses a new job unless the times and the cost would fit in an Int, even if each late job came
// last. Jobs that are on time stay so and cost nothing, so the new job's weight and due time don't
// matter. That lets a promise, which knows neither, make the same check as adding does.
fn check_fits(slots: [Slot], goal: Goal, duration: Int) {
  end = (slots.last()?.finish else 0).checked_add(duration) else fail Refusal.too_large
  var worst_cost = 0
  for slot in slots {
    if not slot.is_late() { continue }
    worst_lateness = end.checked_sub(slot.job.due) else fail Refusal.too_large
    if goal is :weighted_delay {
      cost = slot.job.weight.checked_mul(worst_lateness) else fail Refusal.too_large
      worst_cost = worst_cost.checked_add(cost) else fail Refusal.too_large
    }
  }
}
