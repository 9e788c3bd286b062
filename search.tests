// Lists of 30 to 100 jobs that are called optimal, in shapes whose least cost can still be known.
import random
import ./deadlines { Goal, Job, Method, solve }
import /tests/lists { job, with_promises }
import /tests/model { least_cost, least_cost_in_lanes }

// Some of these lists need more than the default budget.
const ample = 1_000_000_000

// Jobs in three chains, with a few links between them.
fn chains(edit rng: random.Rng, count: Int) -> List<List<Job>> {
  var lanes = List.filled(3, List<Job>())
  latest_due = rng.between(count, count * 8)
  for at in 0..count {
    lane = rng.below(3)
    var after = lanes[lane].last_items(1).map(last => last.name)
    if at > 0 and rng.chance(0.15) { after.push("j{rng.below(at)}") }
    lanes[lane].push(job("j{at}", rng.below(20), rng.below(latest_due), rng.below(10), after))
  }

  lanes
}

// Jobs of a few kinds, with no links. Jobs that are alike can trade places, so the model loses
// nothing by keeping each kind in order.
fn copies(edit rng: random.Rng, kinds: [Job], count: Int) -> List<List<Job>> {
  var lanes = List.filled(kinds.size, List<Job>())
  for at in 0..count {
    kind = if at < kinds.size { at } else { rng.below(3) }
    lanes[kind].push(Job { ..kinds[kind], name: "j{at}" })
  }

  lanes
}

fn random_kinds(edit rng: random.Rng, count: Int) -> List<Job> {
  List.filled_by(4, _ => job("", rng.between(1, 20), rng.below(count * 7), rng.between(1, 10)))
}

fn shuffled(edit rng: random.Rng, lanes: [List<Job>]) -> List<Job> {
  var jobs = lanes.flat_map(lane => lane)
  rng.shuffle(edit jobs)
  jobs
}

// Through `solve`, a rule or the local search has often found the best order already, which would
// hide a choice that was wrongly skipped. So this runs the exhaustive search from a poor start.
fn searched_cost(jobs: [Job], goal: Goal) -> Int {
  problem = Problem(jobs, goal)
  var budget = Budget(ample)
  found = branch_and_bound.find_order(problem, problem.all_tasks(), edit budget)
  expect found.method == :finished_search and problem.allows(found.order)
  problem.cost(found.order)
}

fn expect_least(edit rng: random.Rng, lanes: [List<Job>], goal: Goal) {
  jobs = shuffled(edit rng, lanes)
  least = least_cost_in_lanes(lanes, goal)
  plan = solve(jobs, goal, ample)
  expect plan.is_optimal() and plan.cost == least
  if goal is not :worst_lateness { expect searched_cost(jobs, goal) == least }
}

test "the model for long lists agrees with the exhaustive one" (seed: Int, goal: Goal) {
  var rng = random.new(seed)
  kinds = random_kinds(edit rng, 8)
  for lanes in [chains(edit rng, 8), copies(edit rng, kinds, 8)] {
    expect least_cost_in_lanes(lanes, goal) == least_cost(shuffled(edit rng, lanes), goal)
  }
}

// These have fixed seeds, since the search can't finish every list of such a size. Its sets of jobs
// take a second word at 65.

test "long linked chains get the least cost" {
  set_time_limit(120s)
  count = each(30, 45, 64, 65, 80, 100)
  var rng = random.new(count * 10 + each(0..4))
  lanes = chains(edit rng, count)
  expect_least(edit rng, lanes, each(Goal.all))
}

test "long linked chains with firm jobs get the least cost" {
  set_time_limit(120s)
  count = each(30, 45, 65)
  var rng = random.new(count * 10 + each(0..3))
  loose = chains(edit rng, count)
  promised = Map.of(with_promises(edit rng, loose.flat_map(lane => lane)), j => (j.name, j))
  expect_least(edit rng, loose.map(lane => lane.map(j => promised[j.name])), each(Goal.all))
}

test "many jobs of a few kinds get the least cost" {
  set_time_limit(120s)
  count = each(30, 45, 64, 65, 80, 100)
  var rng = random.new(count * 10 + each(0..4))
  kinds = random_kinds(edit rng, count)
  lanes = copies(edit rng, kinds, count)
  expect_least(edit rng, lanes, each(Goal.all))
}

fn shaped_for(method: Method, jobs: [Job]) -> List<Job> {
  jobs.map(j => match method {
    :assignment => Job { ..j, duration: 10 }
    :decomposition => Job { ..j, weight: 2 }
    else => Job { ..j, due: jobs[0].due }
  })
}

test "many jobs of one duration, one weight or one due time get the least cost" {
  set_time_limit(120s)
  method = each(Method.assignment, :decomposition, :common_due)
  var rng = random.new(1), times_used = 0
  for count in 30..=100 by 5 {
    kinds = shaped_for(method, random_kinds(edit rng, count))
    lanes = copies(edit rng, kinds, count)
    plan = solve(shuffled(edit rng, lanes), :weighted_delay)
    expect plan.is_optimal() and plan.cost == least_cost_in_lanes(lanes, :weighted_delay)
    if plan.method == method { times_used += 1 }
  }

  expect times_used >= 5  // A quicker rule fits some of them.
}

test "a search that can't finish goes on improving its order until the budget is gone" {
  var rng = random.new(1), budget = Budget(200_000)
  jobs = shuffled(edit rng, chains(edit rng, 300))
  problem = Problem(jobs, each(:late_jobs, :weighted_delay))
  expect find_order(problem, edit budget).method == :unfinished_search
  expect budget.left < jobs.size
}

// No model is quick enough for these, so two methods that work in different ways check each other.
test "the search agrees with the exact methods on 30 jobs that all differ" {
  set_time_limit(120s)
  method = each(Method.assignment, :decomposition, :common_due)
  var rng = random.new(each(0..4))
  jobs = shaped_for(method, List.filled_by(30, at => {
    job("j{at}", rng.between(1, 20), rng.below(210), rng.between(1, 10))
  }))

  plan = solve(jobs, :weighted_delay)
  expect plan.method == method and plan.cost == searched_cost(jobs, :weighted_delay)
}
