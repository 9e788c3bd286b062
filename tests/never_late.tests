// A job that can't be late, since others wait for it, doesn't hide series-parallel precedence.
import deadlines { Job, default_budget, solve }
import random
import ./lists { after_setup, job, link_in_series_and_parallel, random_jobs }
import ./model { least_cost }
import ./numbered { numbered, paired, scattered }

// Every job is overdue but the first, which is due 30 before the work ends.
fn overdue_pairs(count: Int) -> List<Job> {
  var jobs = numbered(count, i => job("j{i}", scattered(i), 0, i % 7 + 1, paired(i)))
  jobs[0] = Job { ..jobs[0], due: jobs.sum(j => j.duration) - 30, weight: 1 }
  jobs
}

test "overdue pairs are exact, though one job isn't due yet" {
  (count, cost) = each((40, 105_727), (10_000, 6_426_644_702))
  plan = solve(overdue_pairs(count), :weighted_delay, each(0, default_budget))
  expect plan.cost == cost and plan.method == :series_parallel
}

fn prep_due_at(due: Int) -> List<Job> {
  [job("prep", 2, due, 100), job("prize", 1, 0, 1, ["prep"]), job("quick", 2, 0, 3)]
}

test "a heavy job can wait, just if it can't be late" {
  safe = solve(prep_due_at(4), :weighted_delay, budget: 0)
  expect safe.order() == ["quick", "prep", "prize"]
  expect safe.cost == 11 and safe.method == :series_parallel

  tight = solve(prep_due_at(3), :weighted_delay)
  expect tight.order() == ["prep", "quick", "prize"] and tight.cost == 17 and tight.is_optimal()
}

fn print_due_at(due: Int) -> List<Job> {
  [
    job("print", 2, due, 100),
    job("fold", 3, 0, 1, ["print"]),
    job("trim", 4, 0, 1, ["print"]),
    job("bind", 5, 0, 1, ["fold", "trim"]),
    job("cards", 6, 0, 9),
    job("labels", 1, 0, 2),
  ]
}

test "a job that waits through two others counts once" {
  safe = solve(print_due_at(9), :weighted_delay, budget: 0)
  expect safe.order() == ["labels", "cards", "print", "fold", "trim", "bind"]
  expect safe.cost == 114 and safe.method == :series_parallel

  tight = solve(print_due_at(8), :weighted_delay)
  expect tight.order() == ["cards", "print", "labels", "fold", "trim", "bind"]
  expect tight.cost == 121 and tight.is_optimal()
}

fn waits_for(jobs: [Job], later: Job, earlier: Job) -> Bool {
  later.after.has(earlier.name)
    or jobs.any(between => later.after.has(between.name) and waits_for(jobs, between, earlier))
}

fn earliest_finish(jobs: [Job], one: Job) -> Int {
  one.duration + jobs.filter(other => waits_for(jobs, one, other)).sum(other => other.duration)
}

fn latest_finish(jobs: [Job], one: Job) -> Int {
  jobs.filter(other => not waits_for(jobs, other, one)).sum(other => other.duration)
}

test "series-parallel precedence is exact if no job that can be late can be early" (seed: Int) {
  var rng = random.new(seed)
  for round in 0..20 {
    var linked = random_jobs(edit rng, round % 10)
    link_in_series_and_parallel(edit rng, edit linked)
    rng.shuffle(edit linked)
    jobs = linked.map(j => {
      spare = rng.below(2) * rng.below(9)
      is_safe = rng.chance(0.4)
      due = if is_safe {
        latest_finish(linked, j) + spare
      } else {
        earliest_finish(linked, j) - spare
      }

      Job { ..j, due }
    })

    least = least_cost(jobs, :weighted_delay)
    plan = solve(jobs, :weighted_delay, budget: 0)
    expect plan.is_optimal() and plan.cost == least

    now = rng.below(50)
    var later = solve(jobs.map(j => Job { ..j, due: j.due + now }), :weighted_delay, budget: 0)
    later.replan(now, budget: 0)
    expect later.is_optimal() and later.cost == least
  }
}

test "the weight of a job that can only just be late still counts" (seed: Int) {
  var rng = random.new(seed)
  for round in 0..20 {
    var linked = random_jobs(edit rng, 4 + round % 5, F64(round % 2) * 0.3)
    if round % 2 == 0 { link_in_series_and_parallel(edit rng, edit linked) }
    jobs = linked.map(j => if rng.chance(0.4) {
      Job { ..j, due: latest_finish(linked, j) - rng.below(2), weight: 10_000 }
    } else {
      Job { ..j, due: 0 }
    })

    plan = solve(jobs, :weighted_delay, budget: 0)
    expect not plan.is_optimal() or plan.cost == least_cost(jobs, :weighted_delay)
  }
}

test "a method that fits with such a job's weight is still the one that's used" {
  agreeable = [job("prep", 1, 5, 9), job("a", 2, 5, 5, ["prep"]), job("b", 4, 6, 2)]
  expect solve(agreeable, :weighted_delay).method == :agreeable_order

  overdue = after_setup(job("setup", 5, 6), [job("a", 2, 0, 1), job("b", 1, 0, 3)])
  expect solve(overdue, :weighted_delay).method == :smith_ratio
}
