// Weighted delay for jobs that are all due at one time.
import deadlines { Job, solve }
import random
import ./lists { hundred_due_together, job, random_jobs }
import ./model { least_cost }

fn due_together(edit rng: random.Rng, count: Int) -> List<Job> {
  jobs = random_jobs(edit rng, count)
  due = rng.between(-1, jobs.sum(j => j.duration) + 1)
  jobs.map(j => Job { ..j, due })
}

test "the densest job goes last if the others just fill the time" {
  jobs = [job("a", 4, 10, 5), job("b", 5, 10, 6), job("c", 5, 10, 6)]
  plan = solve(jobs, :weighted_delay)
  expect plan.cost == 20 and plan.order()[2] == "a"
  expect plan.method == :common_due and plan.is_optimal()

  guess = solve(jobs, :weighted_delay, budget: 0)
  expect guess.slots.size == 3 and not guess.is_optimal()
}

test "weighted delay is exact for jobs of one due time" (seed: Int) {
  var rng = random.new(seed)
  for round in 0..20 {
    jobs = due_together(edit rng, round % 10)
    plan = solve(jobs, :weighted_delay)
    expect plan.cost == least_cost(jobs, :weighted_delay)
    expect plan.method is :earliest_due_first | :smith_ratio | :agreeable_order | :series_parallel
      | :common_due
  }
}

test "jobs that can wait until the end don't hide one due time" {
  jobs = [
    job("a", 4, 10, 5),
    job("b", 5, 10, 6),
    job("c", 5, 10, 6),
    job("file", 3, 99, after: ["b"]),
    job("sweep", 2, 1, 0),
  ]

  plan = solve(jobs, :weighted_delay)
  expect plan.cost == 20 and plan.method == :common_due
}

test "a hundred jobs for one courier" {
  plan = solve(hundred_due_together(), :weighted_delay)
  expect plan.cost == 86_603 and plan.method == :common_due

  guess = solve(hundred_due_together(), :weighted_delay, budget: 1000)
  expect guess.slots.size == 100 and not guess.is_optimal()
}

test "the default budget pays for the widest table of 100 jobs that take up to 100" {
  set_time_limit(120s)
  jobs = List.filled_by(100, at => job("j{at}", if at == 0 { 99 } else { 100 }, 4999, 1 + at % 7))
  expect solve(jobs, :weighted_delay).method == :common_due
}

test "huge times are searched, however large the budget is" {
  unit = each(1_000_000, 1_000_000_000, 1_000_000_000_000)
  jobs = [
    job("a", 4 * unit + 1, 10 * unit, 5),
    job("b", 5 * unit, 10 * unit, 6),
    job("c", 5 * unit, 10 * unit, 6),
  ]

  plan = solve(jobs, :weighted_delay, each(deadlines.default_budget, Int.max_value()))
  expect plan.cost == 20 * unit + 5 and plan.method == :finished_search
}

test "the heaviest jobs of one due time that are accepted get the least cost" (seed: Int) {
  var rng = random.new(seed)
  light = due_together(edit rng, 7)
  worst = light.sum(j => j.weight * max(light.sum(other => other.duration) - j.due, 1))
  jobs = light.map(j => Job { ..j, weight: j.weight * (Int.max_value() / max(worst, 1)) })
  plan = solve(jobs, :weighted_delay)
  expect plan.is_optimal() and plan.cost == least_cost(jobs, :weighted_delay)
}
