import /tests/lists { SummedGoal, job, random_jobs, with_promises }
import /tests/model { least_cost }
import ./due_order

test "moves keep the precedence, the times and the cost true" (seed: Int, goal: SummedGoal) {
  var rng = random.new(seed), budget = Budget(1_000_000)
  jobs = random_jobs(edit rng, 20, 0.15)
  problem = Problem(jobs, goal)
  var line = Line(problem, problem.all_tasks())
  for _ in 0..30 {
    line.shake(problem, 20, edit rng, edit budget)
    expect problem.allows(line.order) and line.order.sorted() == problem.all_tasks()
    expect line.cost == problem.cost(line.order)
      and line.finishes == Line(problem, line.order).finishes
  }
}

test "no move makes a firm job late" (seed: Int, goal: SummedGoal) {
  var rng = random.new(seed), budget = Budget(1_000_000)
  loose = random_jobs(edit rng, 20, 0.1)
  problem = Problem(with_promises(edit rng, loose), goal)
  var line = Line(problem, due_order.keeping_firm(problem))
  for _ in 0..100 {
    line.shake(problem, 20, edit rng, edit budget)
    expect problem.allows(line.order) and line.cost == problem.cost(line.order)
  }
}

test "it finds the best order of a few jobs" {
  var rng = random.new(each(0..10)), budget = Budget(20_000)
  jobs = random_jobs(edit rng, 8, 0.15)
  problem = Problem(jobs, each(:late_jobs, :weighted_delay))
  order = improve(problem, problem.all_tasks(), edit budget)
  expect problem.cost(order) == least_cost(jobs, problem.goal)
}

test "it makes no move that it can't pay for" {
  var rng = random.new(1), budget = Budget(each(0, 1))
  problem = Problem(random_jobs(edit rng, 50), :weighted_delay)
  start = problem.all_tasks()
  expect improve(problem, start, edit budget) == start
}

test "moving a task pays for each of its links" {
  waiting = List.filled_by(50, at => job("j{at}", 1, 0, after: ["hub"]))
  problem = Problem([job("hub", 1, 0), job("other", 1, 0)] + waiting, :weighted_delay)
  var line = Line(problem, problem.all_tasks()), budget = Budget(100)
  expect line.best_move(problem, 0, 1, 1, edit budget) is not none
  expect budget.left == 100 - 2 - waiting.size
}
