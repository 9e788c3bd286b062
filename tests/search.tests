// The whole solver, on problems of any shape and with any budget.
import deadlines { Goal, Job, Plan, solve }
import random
import ./lists { job, random_jobs }
import ./model { least_cost }

test "a small problem of any shape is solved exactly" (seed: Int, goal: Goal) {
  var rng = random.new(seed)
  for round in 0..10 {
    jobs = random_jobs(edit rng, round, F64(round % 3) * 0.15)
    plan = solve(jobs, goal)
    expect plan.is_optimal() and plan.cost == least_cost(jobs, goal)
  }
}

test "wherever the budget runs out, only the least cost is called optimal" (seed: Int, goal: Goal) {
  var rng = random.new(seed)
  jobs = random_jobs(edit rng, 9, F64(rng.below(3)) * 0.15)
  least = least_cost(jobs, goal)
  var budget = 0
  while budget < 20_000 {
    plan = solve(jobs, goal, budget)
    expect plan.cost == least or (plan.cost > least and not plan.is_optimal())
    budget = budget * 3 / 2 + 1
  }
}

test "a hard problem stops at its budget, and more budget gives a better order" {
  var rng = random.new(7)
  var jobs = List<Job>()
  for at in 0..150 {
    after: List<Text> = if at > 0 and rng.chance(0.7) { ["j{rng.below(at)}"] } else { [] }
    jobs.push(job("j{at}", rng.between(1, 100), rng.below(4000), rng.between(1, 10), after))
  }

  goal = each(Goal.late_jobs, :weighted_delay)
  guess = solve(jobs, goal, budget: 0)
  searched = solve(jobs, goal, budget: 500_000)
  expect guess.method == :unfinished_search and searched.method == :unfinished_search
  expect searched.cost < guess.cost
  expect solve(jobs, goal, budget: 500_000).order() == searched.order()
}

test "an unlimited budget isn't used up on a small problem" {
  jobs = [job("a", 3, 3), job("b", 2, 4, 5, ["a"]), job("c", 2, 2, 2), job("d", 1, 6, 3)]
  expect solve(jobs, :weighted_delay, Int.max_value()).method == :finished_search
}

test "with no budget at all, a long job is still given up to save short ones" {
  jobs = [
    job("setup", 4, 4),
    job("short", 1, 7, after: ["setup"]),
    job("long", 3, 6),
    job("a", 1, 6),
    job("b", 1, 7),
  ]

  expect solve(jobs, :late_jobs, budget: 0).cost == 1
}
