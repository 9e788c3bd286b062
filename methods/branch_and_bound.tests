import random
import ../firm
import /tests/lists { SummedGoal, random_jobs, with_promises }
import /tests/model { least_cost }

// Through `solve`, the local search has usually found the best order already, and would hide a
// choice that was wrongly skipped. So this starts from the jobs' own order.
test "from a poor start, it finishes with the least cost" (seed: Int, goal: SummedGoal) {
  var rng = random.new(seed)
  for round in 0..20 {
    jobs = random_jobs(edit rng, round % 10, F64(round % 3) * 0.15)
    problem = Problem(jobs, goal)
    var budget = Budget(10_000_000)
    found = find_order(problem, problem.all_tasks(), edit budget)
    expect found.method == :finished_search and problem.allows(found.order)
    expect problem.cost(found.order) == least_cost(jobs, goal)
  }
}

test "a search whose memory is full still finishes with the least cost" (
  seed: Int,
  goal: SummedGoal,
) {
  var rng = random.new(seed)
  for round in 0..12 {
    jobs = random_jobs(edit rng, 9, F64(round % 3) * 0.15)
    problem = Problem(jobs, goal)
    var budget = Budget(1_000_000_000)
    found = find_order(problem, problem.all_tasks(), edit budget, most_remembered: round % 4 * 2)
    expect found.method == :finished_search and problem.allows(found.order)
    expect problem.cost(found.order) == least_cost(jobs, goal)
  }
}

test "a search that's one step short of finishing isn't called optimal" (
  seed: Int,
  goal: SummedGoal,
) {
  var rng = random.new(seed), ample = Budget(10_000_000)
  problem = Problem(random_jobs(edit rng, 9, 0.15), goal)
  start = problem.all_tasks()
  found = find_order(problem, start, edit ample)
  needed = 10_000_000 - ample.left
  var enough = Budget(needed), short = Budget(needed - 1)
  expect find_order(problem, start, edit enough) == found and enough.left == 0
  expect find_order(problem, start, edit short).method == :unfinished_search
}

test "from a poor start, it finishes with the least cost that firm jobs allow" (
  seed: Int,
  goal: SummedGoal,
) {
  var rng = random.new(seed)
  for round in 0..20 {
    loose = random_jobs(edit rng, round % 10, F64(round % 3) * 0.15)
    jobs = with_promises(edit rng, loose)
    problem = Problem(jobs, goal)
    deadlines = firm.needed_by(problem)
    var budget = Budget(10_000_000)
    found = find_order(problem, problem.order_by(task => deadlines[task]), edit budget)
    expect found.method == :finished_search and problem.allows(found.order)
    expect problem.cost(found.order) == least_cost(jobs, goal)
  }
}
