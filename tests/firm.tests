// Each goal is minimized over just the orders that have every firm job on time.
import deadlines { Goal, Job, solve }
import random
import ./model { hundred_jobs, job, least_cost, print_shop, random_jobs, with_firm, with_promises }

fn hundred_loose() -> List<Job> { hundred_jobs(i => 1000 + 53 * i % 2000, _ => 1) }

fn every_fifth_firm(jobs: [Job]) -> List<Job> {
  with_firm(jobs, List.filled_by(20, at => "j{5 * (at + 1)}"))
}

test "firm jobs make the worst lateness worse" {
  plan = solve(with_firm(print_shop(), ["banner", "menus"]), :worst_lateness)
  expect plan.cost == 70 and plan.is_optimal()
  expect solve(print_shop(), :worst_lateness).cost == 45
}

test "a firm job counts in the worst lateness like any other" {
  expect solve(with_firm([job("a", 2, 3), job("b", 1, 50)], ["a"]), :worst_lateness).cost == -1
}

test "worst lateness needs no budget for 100 jobs with 20 firm" {
  plan = solve(every_fifth_firm(hundred_loose()), :worst_lateness, budget: 0)
  expect plan.cost == 2090 and plan.method == :earliest_due_first
  expect solve(hundred_loose(), :worst_lateness, budget: 0).cost == 2075
}

test "worst lateness is exact whatever is firm" (seed: Int) {
  var rng = random.new(seed)
  for round in 0..20 {
    loose = random_jobs(edit rng, round % 9, F64(round % 4) * 0.1)
    jobs = with_promises(edit rng, loose)
    plan = solve(jobs, :worst_lateness, budget: 0)
    expect plan.method == :earliest_due_first and plan.cost == least_cost(jobs, :worst_lateness)
    expect not plan.slots.any(slot => slot.job.firm and slot.is_late())
  }
}
