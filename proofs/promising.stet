// Ties the problem that promising works on to the plan, the names and the times that a caller sees.
part of promising

spec fn describes(problem: Problem, slots: [Slot], duration: Int, after: [Text]) -> Bool {
  problem.tasks.size == slots.size + 1
    and has_links_of(problem.predecessors, slots, after)
    and every job, task in problem.tasks { task.duration == length_of(slots, duration, job) }
}

spec fn has_links_of(predecessors: [List<Int>], slots: [Slot], after: [Text]) -> Bool {
  every job, links in predecessors {
    every earlier in 0..slots.size + 1 {
      links.has(earlier) == must_follow(slots, after, job, earlier)
    }
  }
}

spec fn are_deadlines(deadlines: [Int], slots: [Slot], start: Int, due: Int) -> Bool {
  deadlines.size == slots.size + 1
    and deadlines[slots.size] == max(due - start, missed_deadline)
    and every job, slot in slots {
      deadlines[job] == if slot.lateness > 0 { Int.max_value() } else { slot.job.due - start }
    }
}

proof fn worst_costs_add_up(slots: [Slot], start: Int, end: Int, at: Int) {
  require is_schedule(slots, start), 0 <= at < slots.size

  spec so_far = slots[..at + 1].sum(slot => worst_cost(slot, end))
  claim so_far == slots[..at].sum(slot => worst_cost(slot, end)) + worst_cost(slots[at], end)
  claim so_far <= slots.sum(slot => worst_cost(slot, end)) and worst_cost(slots[at], end) >= 0
}

proof fn same_work(slots: [Slot], duration: Int, after: [Text], problem: Problem, jobs: [Int]) {
  require describes(problem, slots, duration, after), orders.are_positions(jobs, slots.size + 1)
  claim work_in(slots, duration, jobs) == orders.time_for(problem, jobs)
  claim work_in(slots, duration, jobs) <= problem.end

  orders.none_outlast_the_end(problem, jobs)
}

proof fn safe_is_feasible(
  slots: [Slot],
  start: Int,
  duration: Int,
  after: [Text],
  due: Int,
  problem: Problem,
  deadlines: [Int],
  order: [Int],
) {
  require describes(problem, slots, duration, after), are_deadlines(deadlines, slots, start, due)
  claim is_safe(slots, start, duration, after, due, order)
    == orders.is_feasible(problem, deadlines, order)

  if order.size == slots.size + 1 and orders.are_positions(order, order.size) {
    orders.feasible_from_start(problem, deadlines, order)
    prove every at, job in order {
      is_in_time(slots, due, job, start + work_in(slots, duration, order[..at + 1]))
        == orders.meets(deadlines, job, orders.time_for(problem, order[..at + 1]))
    } by {
      same_work(slots, duration, after, problem, order[..at + 1])
    }
  }
}

// The new job can finish just as the jobs that can wait for it start, and no sooner.
proof fn safe_from_tail_start(
  slots: [Slot],
  start: Int,
  duration: Int,
  after: [Text],
  problem: Problem,
  deadlines: [Int],
  tail: [Int],
  due: Int,
) {
  require is_schedule(slots, start),
    describes(problem, slots, duration, after),
    are_deadlines(deadlines, slots, start, missed_deadline)
  require orders.is_tail(problem, tail),
    orders.ends_on_time(problem, deadlines, tail),
    orders.cannot_grow(problem, deadlines, tail)

  spec earliest = start + problem.end - orders.time_for(problem, tail)
  claim can_finish_by(slots, start, duration, after, due) == (due >= earliest)

  asked = deadlines.with_item_at(slots.size, max(due - start, missed_deadline))
  prove every at in 0..tail.size { tail[at] != slots.size } by {
    orders.none_outlast_the_end(problem, tail[at + 1..])
  }

  if due >= earliest {
    // In the problem's own order, each of the plan's jobs finishes when it did.
    prove every job in 0..slots.size {
      orders.meets(asked, job, orders.time_for(problem, range_list(0, job + 1)))
    } by {
      finish_is_sum(slots, start, range_list(0, job + 1), task => orders.duration_of(problem, task))
    }

    orders.completed_is_feasible(problem, asked, tail, slots.size + 1)
    order = Order { positions: orders.completed(tail, slots.size + 1) }
    safe_is_feasible(slots, start, duration, after, due, problem, asked, order.positions)
  } else {
    orders.full_has_all(tail, slots.size + 1)

    // The new job would still be late just before the tail, so the tail is stuck as it was.
    prove orders.cannot_grow(problem, asked, tail)
    safe_if_full(slots, start, duration, after, due, problem, asked, tail)
  }
}

// Building from the end gives a safe order if there is one.
proof fn safe_if_full(
  slots: [Slot],
  start: Int,
  duration: Int,
  after: [Text],
  due: Int,
  problem: Problem,
  deadlines: [Int],
  tail: [Int],
) {
  require describes(problem, slots, duration, after), are_deadlines(deadlines, slots, start, due)
  require orders.is_tail(problem, tail),
    orders.ends_on_time(problem, deadlines, tail),
    orders.cannot_grow(problem, deadlines, tail)
  claim can_finish_by(slots, start, duration, after, due) == (tail.size > slots.size)
  claim if tail.size > slots.size { is_safe(slots, start, duration, after, due, tail) }

  orders.full_has_all(tail, slots.size + 1)
  if tail.size > slots.size {
    order = Order { positions: tail }
    safe_is_feasible(slots, start, duration, after, due, problem, deadlines, order.positions)
  } else {
    prove every order: Order {
      not is_safe(slots, start, duration, after, due, order.positions)
    } by {
      orders.stuck_is_infeasible(problem, deadlines, tail, order.positions)
      safe_is_feasible(slots, start, duration, after, due, problem, deadlines, order.positions)
    }
  }
}
