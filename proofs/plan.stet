// Shows that laying out a safe order gives a plan, so that `add` needs no checks as it runs.
part of plan

spec fn total_duration(jobs: [Job], order: [Int]) -> Int { order.sum(at => duration_at(jobs, at)) }

// The jobs are those from before and then the added one, and the order of them is safe.
spec fn is_addition(before: [Slot], start: Int, added: Job, jobs: [Job], order: [Int]) -> Bool {
  is_schedule(before, start)
    and jobs.size == before.size + 1
    and jobs[before.size] == added
    and (every at, slot in before { jobs[at] == slot.job })
    and safety.is_safe(before, start, added.duration, added.after, added.due, order)
}

proof fn safe_finish(before: [Slot], start: Int, added: Job, jobs: [Job], order: [Int], at: Int) {
  require is_addition(before, start, added, jobs, order), added.duration >= 0, 0 <= at < order.size

  spec finish = start + total_duration(jobs, order[..at + 1])
  claim safety.is_in_time(before, added.due, order[at], finish)
  claim finish <= safety.end_of(before, start) + added.duration

  sum_same(
    order[..at + 1],
    job => duration_at(jobs, job),
    job => safety.length_of(before, added.duration, job),
  )
  orders.sum_within_range(order[..at + 1], jobs.size, job => duration_at(jobs, job))
  first = range_list(0, before.size)
  finish_is_sum(before, start, first, job => duration_at(jobs, job))
}

proof fn safe_order_fits(
  before: [Slot],
  start: Int,
  added: Job,
  goal: Goal,
  jobs: [Job],
  order: [Int],
) {
  require is_addition(before, start, added, jobs, order), is_valid_job(before, start, goal, added)
  claim every at, job in order {
    0 <= job < jobs.size
      and start + total_duration(jobs, order[..at + 1]) - min(jobs[job].due, 0) <= Int.max_value()
  } by {
    safe_finish(before, start, added, jobs, order, at)
  }
}

proof fn safe_order_keeps_jobs(
  before: [Slot],
  start: Int,
  added: Job,
  jobs: [Job],
  order: [Int],
  slots: [Slot],
) {
  require is_addition(before, start, added, jobs, order),
    added.duration >= 0,
    is_layout(slots, start, jobs, order)
  claim is_on_time(slots, added)
  claim every slot in before {
    if slot.lateness <= 0 { is_on_time(slots, slot.job) }
  }

  claim every slot in before {
    any kept in slots { kept.job == slot.job }
  }

  orders.full_has_all(order, order.size)
  prove every at, slot in slots {
    safety.is_in_time(before, added.due, order[at], slot.finish)
  } by {
    finish_is_sum(slots, start, order[..at + 1], job => duration_at(jobs, job))
  }
}

proof fn safe_order_keeps_precedence(
  before: [Slot],
  start: Int,
  added: Job,
  goal: Goal,
  jobs: [Job],
  order: [Int],
  slots: [Slot],
) {
  require is_addition(before, start, added, jobs, order), is_valid_job(before, start, goal, added)
  require is_layout(slots, start, jobs, order), never_overlap(slots)
  claim has_unique_names(slots) and waits_for_predecessors(slots) and has_no_negatives(slots)

  prove every at, slot in slots { safety.are_known(before, slot.job.after) } by {
    cases order[at] < before.size
  }

  prove every at, slot in slots {
    every earlier, other in before {
      if slot.job.after.has(other.job.name) {
        safety.must_follow(before, added.after, order[at], earlier)
          and order[..at].has(earlier)
          and any j in 0..at { slots[j].job.name == other.job.name }
      }
    }
  }
}

spec fn worst_at(before: [Slot], end: Int, at: Int) -> Int {
  if 0 <= at < before.size { safety.worst_cost(before[at], end) } else { 0 }
}

proof fn safe_cost_fits(
  before: [Slot],
  start: Int,
  added: Job,
  goal: Goal,
  jobs: [Job],
  order: [Int],
  slots: [Slot],
) {
  require is_addition(before, start, added, jobs, order),
    is_valid_job(before, start, goal, added),
    is_layout(slots, start, jobs, order)
  claim if goal is :weighted_delay {
    every count in 0..=slots.size {
      0 <= slots[..count].sum(slot => slot.job.weight * max(slot.lateness, 0)) <= Int.max_value()
    }
  }

  claim if goal is :weighted_delay {
    every slot in slots {
      0 <= slot.job.weight * max(slot.lateness, 0) <= Int.max_value()
    }
  }

  end = safety.end_of(before, start) + added.duration
  prove every at, slot in slots {
    0 <= slot.job.weight * max(slot.lateness, 0) <= worst_at(before, end, order[at])
  } by {
    finish_is_sum(slots, start, order[..at + 1], job => duration_at(jobs, job))
    safe_finish(before, start, added, jobs, order, at)
  }

  prove slots.sum(slot => slot.job.weight * max(slot.lateness, 0))
    <= order.sum(job => worst_at(before, end, job))
  orders.sum_within_range(order, jobs.size, job => worst_at(before, end, job))
  first = range_list(0, before.size)
  prove first.sum(job => worst_at(before, end, job))
    == before.sum(slot => safety.worst_cost(slot, end))
  prove slots.sum(slot => slot.job.weight * max(slot.lateness, 0))
    <= before.sum(slot => safety.worst_cost(slot, end))
}
