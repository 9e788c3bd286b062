import random
import /tests/lists { SummedGoal, job, random_jobs }
import /tests/model { least_cost }
import ../input { Goal, Job }

fn bound_for(jobs: [Job], goal: Goal) -> Int {
  problem = Problem(jobs, goal)
  var budget = Budget(1000)
  bounds = prepare(problem, edit budget) else panic("the budget is ample")
  bounds.least_cost(problem, BitSet.new().complement(jobs.size))
}

test "a bound never exceeds the least cost" (seed: Int, goal: SummedGoal) {
  var rng = random.new(seed)
  for round in 0..20 {
    jobs = random_jobs(edit rng, round % 8, 0.1)
    expect bound_for(jobs, goal) <= least_cost(jobs, goal)
  }
}

test "the bounds are tight on easy shapes" {
  expect bound_for([job("a", 4, 0, 3), job("b", 1, 0, 1), job("c", 2, 0, 6)], :weighted_delay) == 36
  expect bound_for([job("a", 4, 9), job("b", 1, 4, after: ["a"])], :late_jobs) == 1
}
