// Each goal is minimized over just the orders that have every firm job on time.
import deadlines { Goal, Job, solve }
import random
import ./lists {
  after_setup, hundred_jobs, hundred_of_one_weight, job, print_shop, random_jobs, shaped_jobs,
  warm_up, with_firm, with_promises, with_some_ends,
}
import ./model { least_cost }

fn every_fifth_firm(jobs: [Job]) -> List<Job> {
  with_firm(jobs, List.filled_by(20, at => "j{5 * (at + 1)}"))
}

test "firm jobs make the worst lateness worse" {
  plan = solve(with_firm(print_shop(), ["banner", "menus"]), :worst_lateness)
  expect plan.cost == 70 and plan.is_optimal()
  expect solve(print_shop(), :worst_lateness).cost == 45
}

test "a firm job counts in the worst lateness like any other" {
  expect solve(with_firm([job("a", 2, 3), job("b", 1, 50)], ["a"]), :worst_lateness).cost == -1
}

test "worst lateness needs no budget for 100 jobs with 20 firm" {
  plan = solve(every_fifth_firm(hundred_of_one_weight()), :worst_lateness, budget: 0)
  expect plan.cost == 2090 and plan.method == :earliest_due_first
  expect solve(hundred_of_one_weight(), :worst_lateness, budget: 0).cost == 2075
}

test "worst lateness is exact whatever is firm" (seed: Int) {
  var rng = random.new(seed)
  for round in 0..20 {
    loose = random_jobs(edit rng, round % 9, F64(round % 4) * 0.1)
    jobs = with_promises(edit rng, loose)
    plan = solve(jobs, :worst_lateness, budget: 0)
    expect plan.method == :earliest_due_first and plan.cost == least_cost(jobs, :worst_lateness)
    expect not plan.slots.any(slot => slot.job.firm and slot.is_late())
  }
}

test "several jobs are given up to make room for a firm one" {
  jobs = with_firm([job("long", 5, 6), job("a", 2, 4), job("b", 2, 5), job("c", 1, 5)], ["long"])
  plan = solve(jobs, :late_jobs, budget: 0)
  expect plan.order() == ["c", "long", "a", "b"] and plan.method == :moore_hodgson
}

test "late jobs need no budget for 100 jobs with 20 firm, even after a warm-up" {
  jobs = every_fifth_firm(hundred_of_one_weight())
  for list in [jobs, after_setup(warm_up(), jobs)] {
    plan = solve(list, :late_jobs, budget: 0)
    expect plan.cost == 25 and plan.method == :moore_hodgson
  }

  expect solve(hundred_of_one_weight(), :late_jobs, budget: 0).cost == 24
}

test "100 jobs of one duration with 20 firm are assigned" {
  loose =
    hundred_jobs(i => 1000 + 53 * i % 2000, i => i % 7 + 1).map(j => Job { ..j, duration: 50 })
  plan = solve(every_fifth_firm(loose), :weighted_delay)
  expect plan.cost == 153_215 and plan.method == :assignment
  expect solve(loose, :weighted_delay).cost == 135_504
}

test "late jobs without precedence are exact whatever is firm, also between fixed jobs" (
  seed: Int,
) {
  var rng = random.new(seed)
  for round in 0..20 {
    rest = random_jobs(edit rng, round % 8)
    loose = with_some_ends(edit rng, rest)
    jobs = with_promises(edit rng, loose)
    plan = solve(jobs, :late_jobs, budget: 0)
    expect plan.method is :moore_hodgson | :earliest_due_first | :only_order
    expect plan.cost == least_cost(jobs, :late_jobs)
  }
}

test "one duration is exact whatever is firm, also between fixed jobs" (seed: Int) {
  var rng = random.new(seed)
  for round in 0..20 {
    duration = rng.below(12)
    rest = random_jobs(edit rng, round % 8).map(j => {
      Job { ..j, duration, due: if round % 3 == 0 { 2 * duration } else { j.due } }
    })

    loose = with_some_ends(edit rng, rest)
    jobs = with_promises(edit rng, loose)
    plan = solve(jobs, :weighted_delay)
    expect plan.is_optimal() and plan.method != :finished_search
    expect plan.cost == least_cost(jobs, :weighted_delay)
  }
}

test "a firm job is on time though it would cost nothing to be late" {
  jobs = with_firm([job("free", 3, 4, 0), job("dear", 2, 2, 9)], ["free"])
  plan = solve(jobs, :weighted_delay)
  expect plan.order() == ["free", "dear"] and plan.cost == 27 and plan.is_optimal()
}

test "a list that no exact method fits is searched with its firm jobs on time" {
  jobs = with_firm(print_shop(), ["banner", "menus"])
  plan = solve(jobs, :weighted_delay)
  expect plan.order() == ["banner", "menus", "thesis", "binding", "flyers"]
  expect plan.cost == 380 and plan.is_optimal()
  expect solve(jobs, :late_jobs).cost == 3 and solve(jobs, :late_jobs).is_optimal()
  expect solve(print_shop(), :weighted_delay).cost == 80
  expect solve(print_shop(), :late_jobs).cost == 1
}

test "any budget keeps the firm jobs on time, and only the least cost is called optimal" (
  seed: Int,
  goal: Goal,
) {
  var rng = random.new(seed)
  for count in 0..10 {
    loose = shaped_jobs(edit rng, count)
    jobs = with_promises(edit rng, loose)
    least = least_cost(jobs, goal)
    for budget in [0, rng.below(300), rng.below(5000), deadlines.default_budget] {
      plan = solve(jobs, goal, budget)
      expect not plan.slots.any(slot => slot.job.firm and slot.is_late())
      expect plan.cost == least or (plan.cost > least and not plan.is_optimal())
      expect plan.is_optimal() or budget < deadlines.default_budget
    }
  }
}

test "an exact method still counts if the firm jobs are on time in its order" (
  seed: Int,
  goal: Goal,
) {
  var rng = random.new(seed)
  for round in 0..30 {
    rest = shaped_jobs(edit rng, round % 9)
    loose = with_some_ends(edit rng, rest)
    before = solve(loose, goal)
    if before.method is :finished_search { continue }
    kept = before.slots.filter(slot => not slot.is_late()).map(slot => slot.job.name)
    plan = solve(with_firm(loose, rng.sample(kept, rng.between(1, 4))), goal)
    expect plan.cost == before.cost

    // Firm jobs change Moore and Hodgson's order, which may then keep a precedence that it broke.
    expect plan.method == before.method or plan.method == :moore_hodgson
  }
}
