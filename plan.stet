// A finished schedule. The methods only propose an order, and this module works out its times and
// checks it, so the claims on Plan don't depend on any of them. The order for an added job is
// proved right, and needs no check.
part proofs/carrying_on, proofs/plan

import ./budget { Steps, default_budget }
import ./input { Goal, Job, Refusal }
import ./method { Method }
import ./orders
import ./promising
import ./proofs/finish_times { duration_at, finish_is_sum }
import ./replanning { are_jobs_left, carries_on, is_valid_report, jobs_left, stays_as }
import ./safety { can_finish_by, is_valid_job, is_valid_request }
import ./solving

// A job and when it runs. Its lateness is its finish minus its due time, so it's negative if the
// job is early.
pub data Slot { job: Job, start: Int, finish: Int, lateness: Int }

pub fn Slot.is_late(self) -> Bool { @finish > @job.due }

pub type Plan {
  // The jobs, in the order to do them.
  pub readonly slots: List<Slot>,
  // When the first job starts, or would if there were one.
  pub readonly start: Int,
  pub readonly goal: Goal,
  // The amount that the goal minimizes. It's 0 if there are no jobs.
  pub readonly cost: Int,
  pub readonly method: Method,
}
  claim has_true_times(@slots, @start) and never_overlap(@slots) and has_no_negatives(@slots)
  claim has_unique_names(@slots) and waits_for_predecessors(@slots)
  claim is_cost_of(@cost, @slots, @goal)
  claim has_firm_on_time(@slots)
  claim @start >= 0 and every slot in @slots { slot.start >= @start }

// Whether it's known that no order which has the firm jobs on time costs less.
pub fn Plan.is_optimal(self) -> Bool {
  claim result == (@method is not :unfinished_search | :job_added)

  @method.is_optimal
}

// Returns the jobs' names, in the order to do them.
pub fn Plan.order(self) -> List<Text> { @slots.map(slot => slot.job.name) }

// Returns the earliest due time that `add` accepts for a new job of this duration, which waits for
// the jobs named in `after`. No order finishes it sooner without making an on-time job late. A
// promise reserves nothing, so add the job before you ask for the next.
pub fn Plan.promise(self, duration: Int, after: [Text] = []) -> Int fails Refusal {
  claim never panics
  claim succeeds == is_valid_request(@slots, @start, @goal, duration, after)

  // That time is safe, and so is every later one, and no earlier one.
  claim if succeeds {
    every due: Int {
      can_finish_by(@slots, @start, duration, after, due) == (due >= result)
    }
  }

  promising.earliest_finish(@slots, @start, @goal, duration, after)
}

// Adds a job so that it's on time, and so is every job that was. It may reorder the others, and
// those that were already late may get later. It fails with :too_soon if the job is due before the
// time that `promise` gives.
pub fn Plan.add(edit self, job: Job) fails Refusal {
  spec is_valid = is_valid_job(old @slots, old @start, old @goal, job)

  claim never panics
  claim succeeds
    == (is_valid and can_finish_by(old @slots, old @start, job.duration, job.after, job.due))
  claim if fails and is_valid {
    fails :too_soon(earliest) and earliest == (old self).promise(job.duration, job.after)
  }

  // A promise is always kept, whatever the job weighs, if it has a name of its own.
  claim if (old self).promise(job.duration, job.after) returns promised {
    if job.due >= promised
        and job.weight >= 0
        and (every slot in old @slots { slot.job.name != job.name }) {
      succeeds
    }
  }

  claim if succeeds {
    is_on_time(@slots, job) and @slots.size == old @slots.size + 1
  }

  claim every slot in old @slots {
    if slot.lateness <= 0 { is_on_time(@slots, slot.job) }
  }

  claim every slot in old @slots {
    any kept in @slots { kept.job == slot.job }
  }

  claim if succeeds {
    @start == old @start and @goal == old @goal and @method == :job_added and not @is_optimal()
  }

  claim if fails { identical(self, old self) }

  order = promising.order_with(@slots, @start, job, @goal)
  jobs = @slots.map(slot => slot.job) + [job]
  proof safe_order_fits(@slots, @start, job, @goal, jobs, order)
  slots = lay_out(jobs, order, @start)
  proof safe_order_keeps_jobs(@slots, @start, job, jobs, order, slots)
  proof safe_order_keeps_precedence(@slots, @start, job, @goal, jobs, order, slots)
  proof safe_cost_fits(@slots, @start, job, @goal, jobs, order, slots)
  self = Plan { cost: cost_of(slots, @goal), slots, start: @start, goal: @goal, method: :job_added }
}

// Solves the unfinished jobs afresh, for the same goal, as work that starts at `now`. It keeps
// their order if that costs no more and has the firm jobs on time. Due times stay as they are. The
// jobs named in `done` leave the plan, and those in `release` stop being firm.
pub fn Plan.replan(
  edit self,
  now: Int,
  done: [Text] = [],
  release: [Text] = [],
  budget: Steps = default_budget,
) fails Refusal {
  claim if fails { identical(self, old self) }
  claim if now < old @start { fails :before_start(start) and start == old @start }
  claim if not is_valid_report(old @slots, done, release) { fails }
  claim if succeeds {
    @start == now and @goal == old @goal and every slot in @slots { slot.start >= now }
  }

  // Each unfinished job is kept, and no other. No plan has a name twice.
  claim if succeeds {
    every slot in old @slots {
      done.has(slot.job.name) or any kept in @slots { stays_as(slot.job, kept.job, done, release) }
    }
  }

  claim if succeeds {
    every kept in @slots {
      any slot in old @slots { stays_as(slot.job, kept.job, done, release) }
    }
  }

  // Carrying on is never better, and the order only changes for a lower cost. No Plan has a firm
  // job late, so this says nothing if carrying on would.
  claim if succeeds {
    every other: Plan {
      if carries_on(old @slots, other.slots, done, release)
          and other.start == now
          and other.goal == @goal {
        @cost < other.cost or (@slots == other.slots and @cost == other.cost)
      }
    }
  }

  // What's left is refused or solved as `solve` would, with just the budget that was given.
  claim if now >= old @start and jobs_left(old @slots, done, release) returns left {
    (if input.is_well_formed(left, old @goal, now) {
      succeeds or fails :cycle(_) | :overbooked(_, _)
    } else {
      fails
    }) and if fails :overbooked(_, _) { not can_be_planned(left, now) }
  }

  // The plan is the fresh one, or carries on at no more cost. Either way it has the fresh method,
  // which was found for the same jobs, start and goal.
  claim if succeeds {
    any solving.solve_from(start, jobs, goal, given) returned made {
      are_jobs_left(old @slots, jobs, done, release)
        and start == now
        and goal == @goal
        and given == budget
        and @method == made.method
        and @cost <= made.cost
        and (identical(made, self) or carries_on(old @slots, @slots, done, release))
    }
  }

  if now < @start { fail :before_start(@start) }
  left = jobs_left(@slots, done, release)
  proof replanning.none_is_lost(@slots, left, done, release)
  fresh = solving.solve_from(now, left, @goal, budget)
  self = carry_on(left, fresh) else fresh
}

// Returns the plan that runs the jobs as they're listed, unless it has a firm job late or costs
// more than their fresh plan. Solving has already refused jobs whose times or cost might not fit.
fn carry_on(jobs: [Job], fresh: Plan) -> Plan? {
  proved require every job in jobs { job.duration >= 0 and job.weight >= 0 }
  claim if result is some(kept) {
    runs_as_listed(kept, jobs, fresh) and kept.cost <= fresh.cost and kept.method == fresh.method
  }

  claim every other: Plan {
    if runs_as_listed(other, jobs, fresh) {
      if result is some(kept) {
        kept.slots == other.slots and kept.cost == other.cost
      } else {
        fresh.cost < other.cost
      }
    }
  }

  slots = lay_out(jobs, List.filled_by(jobs.size, at => at), fresh.start)
  cost = cost_of(slots, fresh.goal)
  proof only_layout(slots, cost, jobs, fresh)
  if cost > fresh.cost or has_firm_late(slots) { return none }
  check_precedence(slots)
  Plan { slots, cost, start: fresh.start, goal: fresh.goal, method: fresh.method }
}

// Makes the plan that runs the jobs in this order, which lists their positions. It panics if the
// order isn't valid, since that's a bug in the method that proposed it.
pub fn make_plan(jobs: [Job], order: [Int], start: Int, goal: Goal, method: Method) -> Plan {
  proved require start >= 0 and every job in jobs { job.duration >= 0 and job.weight >= 0 }
  claim has_exactly(result.slots, jobs) and result.goal == goal and result.method == method
  claim result.start == start and is_layout(result.slots, start, jobs, order)

  slots = lay_out(jobs, order, start)
  check_has_every_job(jobs, order)
  check_precedence(slots)
  if has_firm_late(slots) { panic("firm jobs are on time") }
  Plan { cost: cost_of(slots, goal), slots, start, goal, method }
}

fn lay_out(jobs: [Job], order: [Int], start: Int) -> List<Slot> {
  proved require start >= 0 and every job in jobs { job.duration >= 0 }
  claim is_layout(result, start, jobs, order) and never_overlap(result)
  claim every slot in result { slot.start >= start }

  var slots = List<Slot>(), now = start
  for done, at in order {
    invariant is_layout(slots, start, jobs, order[..done])
      and now == start + total_duration(jobs, order[..done])
    invariant now == safety.end_of(slots, start)
      and now >= start
      and every slot in slots { slot.start >= start and slot.finish <= now }

    job = jobs[at]
    prove now + job.duration == start + total_duration(jobs, order[..done + 1])
    finish = now + job.duration
    slots.push(Slot { job, start: now, finish, lateness: finish - job.due })
    now = finish
  }

  slots
}

fn check_has_every_job(jobs: [Job], order: [Int]) {
  claim order.size == jobs.size and every at in 0..jobs.size { order.has(at) }

  var is_placed = List.filled(jobs.size, false)
  for at in order { is_placed[at] = true }
  if order.size != jobs.size or is_placed.has(false) { panic("an order has each job once") }
}

// This goes by the caller's names, and so doesn't trust the indexes that the methods use.
fn check_precedence(slots: [Slot]) {
  claim has_unique_names(slots)
  claim every i, slot in slots {
    every name in slot.job.after {
      any j in 0..i { slots[j].job.name == name }
    }
  }

  var done = Set<Text>()
  for at, slot in slots {
    invariant every name in done {
      any j in 0..at { slots[j].job.name == name }
    }

    if not slot.job.after.all(name => done.has(name)) { panic("predecessors come first") }
    if not done.add(slot.job.name) { panic("an order has each name once") }
  }
}

fn has_firm_late(slots: [Slot]) -> Bool { slots.any(slot => slot.job.firm and slot.is_late()) }

fn cost_of(slots: [Slot], goal: Goal) -> Int {
  claim is_cost_of(result, slots, goal)

  match goal {
    :late_jobs => slots.count(slot => slot.lateness > 0)
    :worst_lateness => slots.map(slot => slot.lateness).max() else 0
    :weighted_delay => slots.sum(slot => slot.job.weight * max(slot.lateness, 0))
  }
}

// The claims are written in these terms.

pub spec fn has_exactly(slots: [Slot], jobs: [Job]) -> Bool {
  slots.size == jobs.size and every job in jobs {
    any slot in slots { slot.job == job }
  }
}

// Whether a plan has the jobs as they're listed, with the start and the goal of their fresh one.
spec fn runs_as_listed(other: Plan, jobs: [Job], fresh: Plan) -> Bool {
  other.start == fresh.start and other.goal == fresh.goal and are_listed(other.slots, jobs)
}

spec fn are_listed(slots: [Slot], jobs: [Job]) -> Bool {
  slots.size == jobs.size and every at, slot in slots { slot.job == jobs[at] }
}

// Whether some order of the jobs keeps their precedence and has the firm ones on time.
pub spec fn can_be_planned(jobs: [Job], start: Int) -> Bool {
  any other: Plan { has_exactly(other.slots, jobs) and other.start == start }
}

pub spec fn is_schedule(slots: [Slot], start: Int) -> Bool {
  start >= 0
    and has_true_times(slots, start)
    and never_overlap(slots)
    and has_no_negatives(slots)
    and has_unique_names(slots)
    and waits_for_predecessors(slots)
}

pub spec fn is_layout(slots: [Slot], start: Int, jobs: [Job], order: [Int]) -> Bool {
  slots.size == order.size
    and has_true_times(slots, start)
    and every at, slot in slots { 0 <= order[at] < jobs.size and slot.job == jobs[order[at]] }
}

spec fn is_on_time(slots: [Slot], job: Job) -> Bool {
  any slot in slots { slot.job == job and slot.finish <= job.due }
}

spec fn has_firm_on_time(slots: [Slot]) -> Bool {
  every slot in slots {
    if slot.job.firm { slot.finish <= slot.job.due }
  }
}

// The first job starts at `start` and each other one as the last ends, and each gets its whole
// duration.
pub spec fn has_true_times(slots: [Slot], start: Int) -> Bool {
  every i, slot in slots {
    slot.start == (if i == 0 { start } else { slots[i - 1].finish })
      and slot.finish == slot.start + slot.job.duration
      and slot.lateness == slot.finish - slot.job.due
  }
}

pub spec fn has_no_negatives(slots: [Slot]) -> Bool {
  every slot in slots { slot.job.duration >= 0 and slot.job.weight >= 0 }
}

spec fn never_overlap(slots: [Slot]) -> Bool {
  every i, slot in slots {
    every j in 0..i { slots[j].finish <= slot.start }
  }
}

pub spec fn has_unique_names(slots: [Slot]) -> Bool {
  every i, slot in slots {
    every j in 0..i { slots[j].job.name != slot.job.name }
  }
}

spec fn waits_for_predecessors(slots: [Slot]) -> Bool {
  every i, slot in slots {
    every name in slot.job.after {
      any j in 0..i { slots[j].job.name == name and slots[j].finish <= slot.start }
    }
  }
}

spec fn is_cost_of(cost: Int, slots: [Slot], goal: Goal) -> Bool {
  match goal {
    :late_jobs => cost == slots.count(slot => slot.lateness > 0)
    :worst_lateness => if slots.size == 0 {
      cost == 0
    } else {
      (every slot in slots { slot.lateness <= cost })
        and any slot in slots { slot.lateness == cost }
    }
    :weighted_delay => cost == slots.sum(slot => slot.job.weight * max(slot.lateness, 0))
  }
}
