// Each exact rule is chosen for its shape, and gives the least cost there.
import deadlines { Goal, Job, Method, solve }
import random
import ./model { job, least_cost, random_jobs }

const rounds = 20

test "a job goes early for the sake of an urgent one that waits for it" {
  jobs = [job("poster", 3, 6), job("print", 2, 100), job("bind", 2, 4, after: ["print"])]
  plan = solve(jobs, :worst_lateness)
  expect plan.order() == ["print", "bind", "poster"] and plan.cost == 1
}

test "worst lateness is always exact" (seed: Int) {
  var rng = random.new(seed)
  for round in 0..rounds {
    jobs = random_jobs(edit rng, round % 9, 0.2)
    plan = solve(jobs, :worst_lateness)
    expect plan.method == :earliest_due_first and plan.is_optimal()
    expect plan.cost == least_cost(jobs, :worst_lateness)
  }
}

test "if every job can be on time, they go by due time" {
  plan = solve([job("b", 2, 9), job("a", 3, 3), job("c", 1, 20, after: ["b"])], each(Goal.all))
  expect plan.order() == ["a", "b", "c"] and plan.method == :earliest_due_first
}

test "one long job is given up to save two short ones" {
  plan = solve([job("long", 5, 5), job("a", 2, 6), job("b", 2, 6)], :late_jobs)
  expect plan.order() == ["a", "b", "long"] and plan.cost == 1 and plan.method == :moore_hodgson
}

test "jobs that can wait until the end don't hide the shape of the rest" {
  jobs = [job("long", 5, 5), job("a", 2, 6), job("b", 2, 6), job("file", 1, 99, after: ["long"])]
  plan = solve(jobs, :late_jobs)
  expect plan.order() == ["a", "b", "long", "file"] and plan.method == :moore_hodgson
}

// Expects a proven best order, which came from one of these methods.
fn expect_exact(jobs: [Job], goal: Goal, methods: [Method]) {
  plan = solve(jobs, goal)
  expect plan.is_optimal() and plan.cost == least_cost(jobs, goal)
  expect methods.has(plan.method) or (plan.cost == 0 and plan.method == :earliest_due_first)
}

test "late jobs without precedence are always exact" (seed: Int) {
  var rng = random.new(seed)
  for round in 0..rounds {
    expect_exact(random_jobs(edit rng, round % 9), :late_jobs, [:moore_hodgson])
  }
}

test "overdue work goes by weight for each unit of time" {
  plan = solve([job("a", 4, 0, 3), job("b", 1, 0, 1), job("c", 2, 0, 6)], :weighted_delay)
  expect plan.order() == ["c", "b", "a"] and plan.cost == 12 + 3 + 21
  expect plan.method == :smith_ratio
}

test "weighted delay is exact if no job can be early" (seed: Int) {
  var rng = random.new(seed)
  for round in 0..rounds {
    jobs = random_jobs(edit rng, round % 9).map(j => Job { ..j, due: min(j.due, j.duration) })
    expect_exact(jobs, :weighted_delay, [:smith_ratio])
  }
}

test "weighted delay is exact if jobs differ in only one way" (seed: Int) {
  var rng = random.new(seed)
  for round in 0..rounds {
    jobs = random_jobs(edit rng, round % 9).map(j => match round % 3 {
      0 => job(j.name, j.duration, 8, 2)
      1 => job(j.name, 3, j.due, 2)
      else => job(j.name, 3, 8, j.weight)
    })

    expect_exact(jobs, :weighted_delay, [:smith_ratio, :agreeable_order])
  }
}
