// Checks the answers for lists that take too long without an optimized build.
import deadlines { Goal, Job, Plan, Refusal, Steps, default_budget, solve }
import /tests/numbered { like_pairs, numbered, paired, scattered }

fn check_like_pairs() {
  late = solve(like_pairs(20_000), :late_jobs).cost
  if late > 6001 {
    panic("like pairs have {late} jobs late, which is more than by hand")
  }
}

fn check_optimal(label: Str, plan: Plan, cost: Int) {
  if plan.cost != cost or not plan.is_optimal() {
    panic("{label} cost {plan.cost}, by {plan.method.name}")
  }
}

// The margin is for a busy machine. Spending the budget on these lists takes over 100 times as
// long.
fn check_as_quick(label: Str, cost: Int, plan_with: fn(Steps) -> Plan fails Refusal) {
  started = Clock.monotonic()
  check_optimal(label, plan_with(default_budget), cost)
  halfway = Clock.monotonic()
  check_optimal(label, plan_with(Int.max_value()), cost)
  usual = halfway - started
  generous = Clock.monotonic() - halfway
  if generous > usual * 5 + 2s { panic("{label} took {generous}, and {usual} by default") }
}

fn check_easy_late_jobs() {
  jobs = numbered(10_000, i => Job {
    name: "j{i}",
    duration: 10,
    due: if i == 1 or i == 10_000 { 0 } else { 10 * i },
    after: if i == 2 { ["j1"] } else { [] },
  })

  check_as_quick("two overdue", 2, budget => solve(jobs, :late_jobs, budget))
  plan = solve(jobs, :late_jobs)
  check_as_quick("two overdue, planned again", 2, budget => {
    var again = copy plan
    again.replan(0, budget: budget)
    again
  })
}

fn check_easy_common_due() {
  var jobs = numbered(600, i => {
    Job { name: "j{i}", duration: 10 * scattered(i), due: 300_000, weight: i % 7 + 1 }
  })

  jobs.push(Job { name: "long", duration: 300_000, due: 300_000 })
  check_as_quick("one long job", 309_040, budget => solve(jobs, :weighted_delay, budget))
}

fn check_larger_budget_pays(label: Str, jobs: [Job], cost: Int) {
  check_optimal(label, solve(jobs, :weighted_delay, 1_000_000_000), cost)
  check_never_costlier(label, jobs, :weighted_delay)
}

fn check_never_costlier(label: Str, jobs: [Job], goal: Goal) {
  usual = solve(jobs, goal).cost
  for more in [1, default_budget / 2] {
    if solve(jobs, goal, default_budget + more).cost > usual {
      panic("{label} cost more with {more} more steps")
    }
  }
}

fn check_hard_lists() {
  together = numbered(200, i => {
    Job { name: "j{i}", duration: scattered(i), due: 5000, weight: i % 7 + 1 }
  })

  one_weight = numbered(200, i => {
    Job { name: "j{i}", duration: scattered(i), due: 4000 + 413 * i % 2000 }
  })

  check_larger_budget_pays("one due time", together, 323_645)
  check_larger_budget_pays("one weight", one_weight, 125_517)
}

// No budget here finishes these, and the search only gets the jobs after the setup.
fn check_searched_lists() {
  setup = Job { name: "setup", duration: 5, due: 0 }
  jobs = [setup] + numbered(2000, i => Job {
    name: "j{i}",
    duration: scattered(i),
    due: if i % 10 == 0 { 40 * i } else { 413 * i % 70_000 },
    weight: i % 7 + 1,
    after: paired(i) + [setup.name],
    firm: i % 10 == 0,
  })

  check_never_costlier("late pairs", jobs, :late_jobs)
  check_never_costlier("delayed pairs", jobs, :weighted_delay)

  usual = solve(jobs, :weighted_delay).cost
  if solve(jobs, :weighted_delay, default_budget / 2 * 3).cost == usual {
    panic("the search didn't go on from where the default left it")
  }
}

fn main() {
  check_like_pairs()
  check_hard_lists()
  check_searched_lists()
  check_easy_late_jobs()
  check_easy_common_due()
}
