// Jobs that have to be first or last don't hide the shape of the rest.
import deadlines { Goal, Job, solve }
import random
import ./lists {
  after_setup, before_shipping, hundred_due_together, hundred_of_one_weight, job, random_jobs,
  warm_up,
}
import ./model { least_cost }

test "a warm-up doesn't hide one due time" {
  plan = solve(after_setup(warm_up(), hundred_due_together()), :weighted_delay)
  expect plan.cost == 87_972 and plan.method == :common_due and plan.order()[0] == "warm-up"
}

test "a warm-up doesn't hide one weight" {
  set_time_limit(120s)
  plan = solve(after_setup(warm_up(), hundred_of_one_weight()), :weighted_delay)
  expect plan.cost == 45_772 and plan.method == :decomposition
}

test "late jobs after a warm-up need no budget" {
  plan = solve(after_setup(warm_up(), hundred_of_one_weight()), :late_jobs, budget: 0)
  expect plan.cost == 24 and plan.method == :moore_hodgson
}

test "clean, then set up, then the work, then ship" {
  set_time_limit(120s)
  work = before_shipping(hundred_of_one_weight(), job("ship", 5, 5000, 4))
  jobs = after_setup(job("clean", 5, 0, 2), after_setup(job("setup", 10, 12, 3), work))
  plan = solve(jobs, :weighted_delay)
  expect plan.order()[..2] == ["clean", "setup"]
  expect plan.slots[102].job.name == "ship" and plan.slots[102].finish == 5070
  expect plan.cost == 46_071 and plan.method == :decomposition
}

test "a job that can wait until the end needn't wait for the warm-up" {
  jobs = after_setup(warm_up(), hundred_due_together()) + [job("file", 3, 1_000_000)]
  plan = solve(jobs, :weighted_delay)
  expect plan.cost == 87_972 and plan.method == :common_due
}

test "if only a fixed job is late, the rest go by due time" {
  jobs = after_setup(job("setup", 2, 0, 3), [job("a", 1, 7, 5), job("b", 4, 6)])
  plan = solve(before_shipping(jobs, job("ship", 1, 7)), :weighted_delay, budget: 0)
  expect plan.order() == ["setup", "b", "a", "ship"]
  expect plan.cost == 6 + 1 and plan.method == :earliest_due_first
}

test "a rule that fits the whole list is still the one that's used" {
  jobs = after_setup(job("setup", 5, 0), [job("a", 2, 0, 1), job("b", 1, 0, 3)])
  expect solve(jobs, :weighted_delay).method == :series_parallel
}

test "with one due time, ties are broken as in the rest between the fixed jobs" {
  rest = [job("a", 4, 10, 5), job("b", 5, 10, 6), job("c", 5, 10, 6)]
  jobs = [job("bill", 1, 99, after: ["c", "ship"])] + before_shipping(rest, job("ship", 1, 99))
  plan = solve(jobs, :weighted_delay)
  expect plan.method == :common_due
  expect plan.order() == solve(rest, :weighted_delay).order() + ["ship", "bill"]
}

test "a rest with no exact method is only called optimal if the search finishes" {
  rest = [job("a", 3, 8), job("b", 2, 9, 5, ["a"]), job("c", 2, 7, 2), job("d", 1, 11, 3)]
  jobs = after_setup(job("setup", 5, 0), rest)
  expect solve(jobs, :weighted_delay).method == :finished_search
  expect solve(jobs, :weighted_delay, budget: 0).method == :unfinished_search
}

// Each shipment waits for the one before, and for a label that's due just as the shipment starts.
fn with_shipments(jobs: [Job], count: Int) -> List<Job> {
  var longer = copy jobs
  for at in 0..count {
    longer.push(job("label {at}", 1, longer.sum(j => j.duration) + 1))
    longer = before_shipping(longer, job("ship {at}", 2, 0))
  }

  longer
}

test "many rounds of last jobs and jobs set aside don't hide the shape" {
  count = each(1, 2, 3, 4, 5, 30)
  jobs = with_shipments(after_setup(warm_up(), hundred_due_together()), count)
  plan = solve(jobs, :weighted_delay)
  shipping = List.filled_by(count, at => 15 + 5050 + 3 * (at + 1)).sum()
  expect plan.cost == 87_972 + shipping and plan.method == :common_due
}

test "many rounds still get the least cost, whichever labels can be on time" (seed: Int) {
  var rng = random.new(seed)
  count = rng.between(1, 3)
  var jobs = with_shipments(random_jobs(edit rng, count, 0.2), 5)
  for edit j in jobs[count..] {
    if rng.chance(0.2) {
      j = Job { ..j, due: j.due - rng.below(3), weight: rng.below(40) }
    }
  }

  goal = if rng.chance(0.5) { Goal.late_jobs } else { :weighted_delay }
  plan = solve(jobs, goal)
  expect plan.is_optimal() and plan.cost == least_cost(jobs, goal)
}
