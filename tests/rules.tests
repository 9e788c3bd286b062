// Each exact rule is chosen for its shape, and gives the least cost there.
import deadlines { Goal, Job, Method, solve }
import random
import ./model { job, least_cost, random_jobs }

const rounds = 20

test "a job goes early for the sake of an urgent one that waits for it" {
  jobs = [job("poster", 3, 6), job("print", 2, 100), job("bind", 2, 4, after: ["print"])]
  plan = solve(jobs, :worst_lateness)
  expect plan.order() == ["print", "bind", "poster"] and plan.cost == 1
}

test "worst lateness is always exact" (seed: Int) {
  var rng = random.new(seed)
  for round in 0..rounds {
    jobs = random_jobs(edit rng, round % 9, 0.2)
    plan = solve(jobs, :worst_lateness)
    expect plan.method == :earliest_due_first and plan.is_optimal()
    expect plan.cost == least_cost(jobs, :worst_lateness)
  }
}
