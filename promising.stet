// Finds room for a new job among jobs that are on time and have to stay so.
part proofs/promising

import ./input { Goal, Job, Refusal }
import ./methods/backward
import ./names { positions_by_name, positions_of }
import ./orders
import ./plan { Slot, is_schedule }
import ./problem { Problem, Task, links_go_back, no_deadline }
import ./proofs/finish_times { finish_is_sum }
import ./safety {
  Order, are_known, can_finish_by, end_of, fits, is_in_time, is_safe, is_valid_job,
  is_valid_request, length_of, must_follow, work_in, worst_cost,
}

// No order meets this deadline, since a problem's work starts at 0.
const missed_deadline = -1

// Returns the earliest that the new job can finish. That's when it runs just before all the jobs
// that can wait for it. With a deadline that it can't meet, those are just the ones that get
// placed.
pub fn earliest_finish(slots: [Slot], start: Int, goal: Goal, duration: Int, after: [Text]) -> Int {
  proved require is_schedule(slots, start)
  claim succeeds == is_valid_request(slots, start, goal, duration, after)
  claim never panics
  claim if succeeds {
    every due: Int {
      can_finish_by(slots, start, duration, after, due) == (due >= result)
    }
  }

  if duration < 0 { fail Refusal.negative_duration("the new job") }
  check_fits(slots, start, goal, duration)
  problem = with_new_job(slots, proof_only(start), duration, after)
  deadlines = deadlines_with(slots, start, missed_deadline)
  tail = backward.fill_from_end(problem, deadlines)
  spec earliest = start + problem.end - orders.time_for(problem, tail)
  prove every due: Int {
    can_finish_by(slots, start, duration, after, due) == (due >= earliest)
  } by {
    safe_from_tail_start(slots, start, duration, after, problem, deadlines, tail, due)
  }

  start + time_before(problem, tail)
}

fn time_before(problem: Problem, tail: [Int]) -> Int {
  proved require orders.are_positions(tail, problem.tasks.size)
  claim never panics
  claim result == problem.end - orders.time_for(problem, tail) and 0 <= result <= problem.end

  proof orders.none_outlast_the_end(problem, tail)
  prove tail.sum(task => problem.tasks[task].duration) == orders.time_for(problem, tail)
  problem.end - tail.sum(task => problem.tasks[task].duration)
}

// Returns an order of positions in slots, where slots.size stands for the new job. If it fits
// between the others as they are, it takes the last such place, so that it delays the fewest.
pub fn order_with(slots: [Slot], start: Int, job: Job, goal: Goal) -> List<Int> {
  proved require is_schedule(slots, start)
  claim never panics
  claim succeeds
    == (is_valid_job(slots, start, goal, job)
      and can_finish_by(slots, start, job.duration, job.after, job.due))
  claim if succeeds {
    is_safe(slots, start, job.duration, job.after, job.due, result)
  }

  claim if fails and is_valid_job(slots, start, goal, job) {
    fails :too_soon(earliest)
      and earliest == earliest_finish(slots, start, goal, job.duration, job.after)
  }

  if job.duration < 0 { fail Refusal.negative_duration(job.name) }
  if job.weight < 0 { fail Refusal.negative_weight(job.name) }
  check_fits(slots, start, goal, job.duration)
  if slots.any(slot => slot.job.name == job.name) { fail Refusal.duplicate_name(job.name) }
  if job.after.has(job.name) { fail Refusal.cycle([job.name]) }

  problem = with_new_job(slots, proof_only(start), job.duration, job.after)
  deadlines = deadlines_with(slots, start, job.due)
  order = backward.fill_from_end(problem, deadlines)
  proof safe_if_full(slots, start, job.duration, job.after, job.due, problem, deadlines, order)
  if order.size < problem.tasks.size {
    fail Refusal.too_soon(earliest_finish(slots, start, goal, job.duration, job.after))
  }

  order
}

// Returns a task for each slot, and then one for the new job. Finding room only reads their
// durations and their links.
fn with_new_job(slots: [Slot], start: ProofOnly<Int>, duration: Int, after: [Text]) -> Problem {
  proved require duration >= 0 and is_schedule(slots, start)
  proved require end_of(slots, start) + duration <= Int.max_value()
  claim never panics
  claim succeeds == are_known(slots, after)
  claim if succeeds {
    describes(result, slots, duration, after)
      and start + result.end == end_of(slots, start) + duration
  } else {
    fails :unknown_predecessor(_)
  }

  positions = positions_by_name(slots, slot => slot.job.name)
  var predecessors = List<List<Int>>()
  for at, slot in slots {
    invariant predecessors.size == at and links_go_back(predecessors)
    invariant has_links_of(predecessors, slots, after)

    predecessors.push(positions_of(slot.job.after, positions))
  }

  predecessors.push(positions_of(after, positions))
  durations = slots.map(slot => slot.job.duration) + [duration]
  tasks = List.filled_by(durations.size, at => Task {
    job: at,
    duration: durations[at],
    due: 0,
    weight: 0,
    firm: false,
  })

  prove start + tasks.sum(task => task.duration) == end_of(slots, start) + duration by {
    finish_is_sum(slots, start, tasks[..slots.size], task => task.duration)
  }

  Problem.of_tasks(:late_jobs, tasks, predecessors)
}

// These count from the plan's start, as a problem's times do.
fn deadlines_with(slots: [Slot], start: Int, due: Int) -> List<Int> {
  proved require is_schedule(slots, start)
  claim are_deadlines(result, slots, start, due)

  asked = if due < start { missed_deadline } else { due - start }
  slots.map(slot => if slot.is_late() { no_deadline } else { slot.job.due - start }) + [asked]
}

// Refuses a new job unless the times and the cost would fit in an Int, even if each late job came
// last. Jobs that are on time stay so and cost nothing, so the new job's weight and due time don't
// matter. That lets a promise, which knows neither, make the same check as adding does.
fn check_fits(slots: [Slot], start: Int, goal: Goal, duration: Int) {
  proved require is_schedule(slots, start) and duration >= 0
  claim succeeds == fits(slots, goal, end_of(slots, start) + duration)
  claim if fails { fails :too_large }

  end = (slots.last()?.finish else start).checked_add(duration) else fail Refusal.too_large
  var total = 0
  for at, slot in slots {
    invariant if goal is :weighted_delay { total == slots[..at].sum(each => worst_cost(each, end)) }

    proof worst_costs_add_up(slots, start, end, at)
    if not slot.is_late() { continue }
    worst_lateness = end.checked_sub(slot.job.due) else fail Refusal.too_large
    if goal is :weighted_delay {
      cost = slot.job.weight.checked_mul(worst_lateness) else fail Refusal.too_large
      total = total.checked_add(cost) else fail Refusal.too_large
    }
  }
}
