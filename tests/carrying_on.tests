// Planning again keeps the order, unless there's a reason to change it.
import deadlines { Goal, Job, Plan, solve }
import random
import ./days { Report, promised_job, random_report }
import ./lists { job, random_jobs, with_promises }
import ./model { cost_as_listed, counted_from, unfinished }
import ./numbered { numbered }

// Solves a list of just the first job, and then adds the others.
fn queue_of(jobs: [Job], goal: Goal) -> Plan {
  var plan = solve(jobs[..1], goal)
  for later in jobs[1..] { plan.add(later) }
  expect plan.order() == jobs.map(j => j.name)
  plan
}

fn cards_and_menus(goal: Goal) -> Plan {
  queue_of([job("cards", 10, 100), job("menus", 10, 50)], goal)
}

fn late_proofs_first(goal: Goal) -> Plan {
  queue_of([job("proofs", 30, 10), job("cards", 10, 100), job("labels", 10, 60)], goal)
}

fn times(plan: Plan) -> List<(Text, Int, Int)> {
  plan.slots.map(slot => (slot.job.name, slot.start, slot.finish))
}

test "a tie keeps the order, with the method of solving afresh" {
  var plan = cards_and_menus(:weighted_delay)
  plan.replan(0)
  expect plan.order() == ["cards", "menus"] and plan.cost == 0
  expect plan.is_optimal() and plan.method == :earliest_due_first
}

test "the order is kept until that would cost more" {
  var kept = cards_and_menus(:weighted_delay), changed = cards_and_menus(:weighted_delay)
  kept.replan(30)
  expect times(kept) == [("cards", 30, 40), ("menus", 40, 50)] and kept.cost == 0
  expect kept.start == 30 and kept.slots.map(slot => slot.lateness) == [-60, 0]

  changed.replan(31)
  expect times(changed) == [("menus", 31, 41), ("cards", 41, 51)] and changed.cost == 0
}

test "for worst lateness, being earlier is a gain" {
  var plan = cards_and_menus(:worst_lateness)
  plan.replan(0)
  expect plan.order() == ["menus", "cards"] and plan.cost == -40
}

test "an order with a late job is kept for every goal" {
  (goal, cost) = each((Goal.late_jobs, 1), (Goal.worst_lateness, 20), (Goal.weighted_delay, 20))
  var plan = late_proofs_first(goal)
  plan.replan(0)
  expect plan.order() == ["proofs", "cards", "labels"] and plan.cost == cost and plan.is_optimal()
}

test "only the unfinished jobs count" {
  var kept = late_proofs_first(each(Goal.late_jobs, Goal.weighted_delay))
  kept.replan(30, done: ["proofs"])
  expect times(kept) == [("cards", 30, 40), ("labels", 40, 50)] and kept.cost == 0

  var changed = late_proofs_first(:worst_lateness)
  changed.replan(30, done: ["proofs"])
  expect changed.order() == ["labels", "cards"] and changed.cost == -20
}

test "the others close up around a finished job" {
  var kept = late_proofs_first(:late_jobs), changed = late_proofs_first(:late_jobs)
  kept.replan(10, done: ["cards"])
  expect times(kept) == [("proofs", 10, 40), ("labels", 40, 50)] and kept.cost == 1
  expect kept.promise(5) == 15

  changed.replan(21, done: ["cards"])
  expect times(changed) == [("labels", 21, 31), ("proofs", 31, 61)] and changed.cost == 1
}

test "a budget of 0 doesn't lose what an earlier search found" {
  jobs = numbered(100, i => {
    after: List<Text> = if i % 3 == 0 { ["j{i - 1}"] } else { [] }
    job("j{i}", 41 * i % 56 + 5, 20 + 413 * i % 2600, i % 7 + 1, after)
  })

  (goal, cost) = each((Goal.late_jobs, 13), (Goal.weighted_delay, 47_235))
  var plan = solve(jobs, goal)
  before = copy plan
  plan.replan(0, budget: 0)
  expect plan.slots == before.slots and before.cost == cost and plan.cost == cost
  expect plan.method == :unfinished_search and not plan.is_optimal()
}

// At 10, carrying on would make the menus 5 late, and the fresh order makes the cards 10 late.
fn with_firm_menus(goal: Goal) -> Plan {
  queue_of([job("cards", 10, 20), Job { ..job("menus", 10, 25), firm: true }], goal)
}

test "the order changes to keep a firm job on time, even if that costs as much or more" {
  (goal, cost) = each((Goal.late_jobs, 1), (Goal.worst_lateness, 10), (Goal.weighted_delay, 10))
  var plan = with_firm_menus(goal)
  plan.replan(10)
  expect times(plan) == [("menus", 10, 20), ("cards", 20, 30)] and plan.cost == cost
}

test "a firm job that's just in time, or is released, lets the order stay" {
  var in_time = with_firm_menus(each(Goal.all)), released = copy in_time
  in_time.replan(5)
  expect times(in_time) == [("cards", 5, 15), ("menus", 15, 25)]

  released.replan(10, release: ["menus"])
  expect times(released) == [("cards", 10, 20), ("menus", 20, 30)]
  expect not released.slots.any(slot => slot.job.firm)
}

test "a list that's too large to solve afresh is refused, though carrying on would cost nothing" {
  heavy = job("heavy", 10, 10, Int.max_value())
  var plan = queue_of([heavy, job("cards", 10, 100)], :weighted_delay)
  expect plan.replan(0) fails :too_large
}

fn jobs_of(plan: Plan) -> List<Job> { plan.slots.map(slot => slot.job) }

fn expect_true_times(plan: Plan, start: Int) {
  var now = start
  for slot in plan.slots {
    expect slot.start == now
    now += slot.job.duration
    expect slot.finish == now and slot.lateness == now - slot.job.due
  }

  expect plan.start == start
  expect cost_as_listed(counted_from(start, jobs_of(plan)), plan.goal) == plan.cost
}

test "each plan of a day carries on or is the fresh one, whatever the budget" (
  seed: Int,
  goal: Goal,
) {
  var rng = random.new(seed)
  loose = random_jobs(edit rng, rng.between(0, 14), 0.1)
  var plan = solve(with_promises(edit rng, loose), goal, 5000)
  for round in 0..10 {
    Report { now, done, release } = random_report(edit rng, plan, jobs_of(plan), done_chance: 0.15)
    budget = rng.below(3) * 1000
    left = unfinished(jobs_of(plan), done, release)
    fresh = solve(counted_from(now, left), goal, budget) catch :overbooked(_, _) {
      before = copy plan
      expect plan.replan(now, done, release, budget) fails :overbooked(_, _)
      expect plan == before
      continue
    }

    plan.replan(now, done, release, budget)
    expect_true_times(plan, now)
    expect plan.method == fresh.method
    if cost_as_listed(counted_from(now, left), goal) is some(cost) and cost <= fresh.cost {
      expect jobs_of(plan) == left
    } else {
      expect counted_from(now, jobs_of(plan)) == jobs_of(fresh)
    }

    plan.add(promised_job(edit rng, plan, "new {round}", firm_chance: 0.3))
  }
}

// For worst lateness, the others may have a better order once the worst job is done.
test "an optimal queue stays as it is while each job finishes as planned" (seed: Int) {
  var rng = random.new(seed)
  loose = random_jobs(edit rng, 9, 0.1)
  var plan = solve(with_promises(edit rng, loose), each(Goal.late_jobs, Goal.weighted_delay))
  expect plan.is_optimal()
  planned = copy plan
  for at, slot in planned.slots {
    plan.replan(slot.finish, [slot.job.name], budget: rng.below(2) * 5000)
    expect times(plan) == times(planned)[at + 1..]
  }
}
