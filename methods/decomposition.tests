import random
import ../input { Job }
import /tests/lists { random_jobs }
import /tests/model { least_cost }

test "with little room, it either gives up or finds the least cost" (seed: Int) {
  var rng = random.new(seed)
  jobs = random_jobs(edit rng, 9).map(j => Job { ..j, weight: 1 })
  problem = Problem(jobs.sorted_by(j => (j.due, j.duration)), :weighted_delay)
  whole = part_of(problem, problem.all_tasks(), 0) else panic("there are jobs")
  least = least_cost(jobs, :weighted_delay)
  for most_parts in 1..=200 {
    var budget = Budget(Int.max_value())
    answers = solve_parts(problem, whole, most_parts, edit budget) else {
      expect most_parts < 200
      continue
    }

    expect answers.size <= most_parts and answers[whole].cost == least
    expect problem.cost(assemble(problem, whole, answers)) == least
  }
}
