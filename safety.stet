// What it means for a promise to be safe. The claims of `promise` and `add` are written in these
// terms, which share no code with them. None of this runs.
import ./input { Goal, Job }
import ./orders { are_positions }
import ./plan { Slot }

// Lists positions in a plan's slots, where slots.size stands for the new job.
pub spec data Order { positions: List<Int> }

// Whether any order at all gets a new job done by `due` and leaves each on-time job on time, if the
// work begins at `start`.
pub spec fn can_finish_by(
  slots: [Slot],
  start: Int,
  duration: Int,
  after: [Text],
  due: Int,
) -> Bool {
  any order: Order { is_safe(slots, start, duration, after, due, order.positions) }
}

// The order has each job once, after all that it waits for, and in time.
pub spec fn is_safe(
  slots: [Slot],
  start: Int,
  duration: Int,
  after: [Text],
  due: Int,
  order: [Int],
) -> Bool {
  order.size == slots.size + 1 and are_positions(order, order.size) and every at, job in order {
    is_in_time(slots, due, job, start + work_in(slots, duration, order[..at + 1]))
      and every earlier in 0..order.size {
        if must_follow(slots, after, job, earlier) { order[..at].has(earlier) }
      }
  }
}

pub spec fn is_in_time(slots: [Slot], due: Int, job: Int, finish: Int) -> Bool {
  if 0 <= job < slots.size {
    slots[job].lateness > 0 or finish <= slots[job].job.due
  } else {
    finish <= due
  }
}

pub spec fn must_follow(slots: [Slot], after: [Text], job: Int, earlier: Int) -> Bool {
  0 <= earlier < slots.size
    and if 0 <= job < slots.size {
      slots[job].job.after.has(slots[earlier].job.name)
    } else {
      after.has(slots[earlier].job.name)
    }
}

pub spec fn work_in(slots: [Slot], duration: Int, jobs: [Int]) -> Int {
  jobs.sum(job => length_of(slots, duration, job))
}

pub spec fn length_of(slots: [Slot], duration: Int, job: Int) -> Int {
  if 0 <= job < slots.size { slots[job].job.duration } else { duration }
}

// Whether a new job can be asked about. Its predecessors have to be in the plan, and the times and
// the cost have to fit in an Int even if each late job comes last.
pub spec fn is_valid_request(
  slots: [Slot],
  start: Int,
  goal: Goal,
  duration: Int,
  after: [Text],
) -> Bool {
  duration >= 0 and are_known(slots, after) and fits(slots, goal, end_of(slots, start) + duration)
}

pub spec fn is_valid_job(slots: [Slot], start: Int, goal: Goal, job: Job) -> Bool {
  is_valid_request(slots, start, goal, job.duration, job.after)
    and job.weight >= 0
    and every slot in slots { slot.job.name != job.name }
}

pub spec fn are_known(slots: [Slot], names: [Text]) -> Bool {
  every name in names {
    any slot in slots { slot.job.name == name }
  }
}

pub spec fn end_of(slots: [Slot], start: Int) -> Int {
  if slots.size == 0 { start } else { slots[slots.size - 1].finish }
}

pub spec fn fits(slots: [Slot], goal: Goal, end: Int) -> Bool {
  end <= Int.max_value()
    and (every slot in slots {
      if slot.lateness > 0 { end - slot.job.due <= Int.max_value() }
    })
    and if goal is :weighted_delay { slots.sum(slot => worst_cost(slot, end)) <= Int.max_value() }
}

pub spec fn worst_cost(slot: Slot, end: Int) -> Int {
  if slot.lateness > 0 { slot.job.weight * max(end - slot.job.due, 0) } else { 0 }
}
