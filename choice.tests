import random
import ./deadlines { solve }
import ./input { Goal, Job }
import ./search
import /tests/lists { after_setup, before_shipping, hundred_due_together, job, shaped_jobs }
import /tests/model { least_cost }

test "one due time that the budget can't pay for is searched with the whole budget" {
  unit = each(1, 1_000_000_000)
  jobs =
    hundred_due_together().map(j => Job { ..j, duration: j.duration * unit, due: j.due * unit })
  problem = Problem(jobs, :weighted_delay)
  steps = each(0, 1000, 300_000)
  var budget = Budget(steps), alone = Budget(steps)
  expect find_order(problem, edit budget) == search.find_order(problem, edit alone)
  expect budget.left == alone.left
}

// A rest with a single start or a single end has a fixed job of its own.
fn has_fixed_job(jobs: [Job]) -> Bool {
  jobs.count(j => j.after.is_empty()) == 1
    or jobs.count(j => not jobs.any(other => other.after.has(j.name))) == 1
}

fn fits_as_it_is(jobs: [Job], goal: Goal) -> Bool {
  core = set_aside(Problem(jobs, goal), 0).problem
  quick_rules.find_order(core) is not none or fits_with_ends_in(core)
}

test "the rest is solved as it would be alone, starting when the first jobs end" (seed: Int) {
  var rng = random.new(seed)
  for round in 0..30 {
    goal = if round % 3 == 0 { Goal.late_jobs } else { :weighted_delay }
    budget = if rng.chance(0.3) { rng.below(2000) } else { deadlines.default_budget }
    count = rng.between(2, 6)
    rest = shaped_jobs(edit rng, count)
    alone = solve(rest, goal, budget)

    var jobs = copy rest, expected = alone.order()
    for at in 0..rng.below(3) {
      setup = job("setup {at}", rng.below(9), rng.below(20), rng.below(4))
      jobs = after_setup(setup, jobs.map(j => Job { ..j, due: j.due + setup.duration }))
      expected.insert(0, setup.name)
    }

    // These are listed first, so that they have a say in how the whole list's ties are broken.
    for at in 0..rng.below(3) {
      jobs = before_shipping(jobs, job("ship {at}", rng.below(9), rng.below(60), rng.below(4)))
      jobs = jobs.last_items(1) + jobs[..jobs.size - 1]
      expected.push("ship {at}")
    }

    plan = solve(jobs, goal, budget)
    expect not plan.is_optimal() or plan.cost == least_cost(jobs, goal)
    if not has_fixed_job(rest) and not fits_as_it_is(jobs, goal) {
      expect plan.method == alone.method and plan.order() == expected
    }
  }
}
