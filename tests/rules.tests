// Each exact rule is chosen for its shape, and gives the least cost there.
import deadlines { Goal, Job, Method, solve }
import random
import ./lists { job, link_in_series_and_parallel, random_jobs }
import ./model { least_cost }

const rounds = 20

test "a job goes early for the sake of an urgent one that waits for it" {
  jobs = [job("poster", 3, 6), job("print", 2, 100), job("bind", 2, 4, after: ["print"])]
  plan = solve(jobs, :worst_lateness)
  expect plan.order() == ["print", "bind", "poster"] and plan.cost == 1
}

test "worst lateness is always exact" (seed: Int) {
  var rng = random.new(seed)
  for round in 0..rounds {
    jobs = random_jobs(edit rng, round % 9, 0.2)
    plan = solve(jobs, :worst_lateness)
    expect plan.method == :earliest_due_first and plan.is_optimal()
    expect plan.cost == least_cost(jobs, :worst_lateness)
  }
}

test "if every job can be on time, they go by due time" {
  plan = solve([job("b", 2, 9), job("a", 3, 3), job("c", 1, 20, after: ["b"])], each(Goal.all))
  expect plan.order() == ["a", "b", "c"] and plan.method == :earliest_due_first
}

test "one long job is given up to save two short ones" {
  plan = solve([job("long", 5, 5), job("a", 2, 6), job("b", 2, 6)], :late_jobs)
  expect plan.order() == ["a", "b", "long"] and plan.cost == 1 and plan.method == :moore_hodgson
}

test "jobs that can wait until the end don't hide the shape of the rest" {
  jobs = [job("long", 5, 5), job("a", 2, 6), job("b", 2, 6), job("file", 1, 99, after: ["long"])]
  plan = solve(jobs, :late_jobs)
  expect plan.order() == ["a", "b", "long", "file"] and plan.method == :moore_hodgson
}

// Expects a proven best order, which came from one of these methods.
fn expect_exact(jobs: [Job], goal: Goal, methods: [Method]) {
  plan = solve(jobs, goal)
  expect plan.is_optimal() and plan.cost == least_cost(jobs, goal)
  expect methods.has(plan.method) or (plan.cost == 0 and plan.method == :earliest_due_first)
}

test "late jobs without precedence are always exact" (seed: Int) {
  var rng = random.new(seed)
  for round in 0..rounds {
    expect_exact(random_jobs(edit rng, round % 9), :late_jobs, [:moore_hodgson])
  }
}

test "overdue work goes by weight for each unit of time" {
  plan = solve([job("a", 4, 0, 3), job("b", 1, 0, 1), job("c", 2, 0, 6)], :weighted_delay)
  expect plan.order() == ["c", "b", "a"] and plan.cost == 12 + 3 + 21
  expect plan.method == :smith_ratio
}

test "weighted delay is exact if no job can be early" (seed: Int) {
  var rng = random.new(seed)
  for round in 0..rounds {
    jobs = random_jobs(edit rng, round % 9).map(j => Job { ..j, due: min(j.due, j.duration) })
    expect_exact(jobs, :weighted_delay, [:smith_ratio])
  }
}

test "weighted delay is exact if jobs differ in only one way" (seed: Int) {
  var rng = random.new(seed)
  for round in 0..rounds {
    jobs = random_jobs(edit rng, round % 9).map(j => match round % 3 {
      0 => job(j.name, j.duration, 8, 2)
      1 => job(j.name, 3, j.due, 2)
      else => job(j.name, 3, 8, j.weight)
    })

    expect_exact(jobs, :weighted_delay, [:smith_ratio, :agreeable_order])
  }
}

test "a job that takes no time goes first, however little it weighs" {
  jobs = [job("print", 2, 0, 1, ["sign"]), job("sign", 0, 2), job("phone", 0, 1)]
  plan = solve(jobs, :weighted_delay, budget: 0)
  expect plan.order() == ["phone", "sign", "print"] and plan.method == :agreeable_order
}

test "a dull job goes first if it unlocks a valuable one" {
  jobs = [job("quick", 1, 0, 2), job("setup", 2, 0, 1), job("prize", 1, 0, 20, ["setup"])]
  plan = solve(jobs, :weighted_delay)
  expect plan.order() == ["setup", "prize", "quick"] and plan.method == :series_parallel
}

test "overdue work is still exact if it waits for jobs with no deadline" {
  jobs = List
    .filled_by(50, at => [
      job("setup {at}", 1 + at * 7 % 20, Int.max_value()),
      job("run {at}", 1 + at * 11 % 30, 0, 1 + at % 9, ["setup {at}"]),
    ])
    .flat_map(pair => copy pair[..])

  expect solve(jobs, :weighted_delay).method == :series_parallel
}

test "overdue work with series-parallel precedence is always exact" (seed: Int) {
  var rng = random.new(seed)
  for round in 0..rounds {
    var jobs = random_jobs(edit rng, round % 11).map(j => Job { ..j, due: 0 })
    link_in_series_and_parallel(edit rng, edit jobs)
    rng.shuffle(edit jobs)
    expect_exact(jobs, :weighted_delay, [:smith_ratio, :agreeable_order, :series_parallel])
  }
}

// Setting a long job aside brings the end of the rest forward, so these count as having no
// deadline.
test "jobs that can't be late don't hide that shape, whatever they weigh" (seed: Int) {
  var rng = random.new(seed)
  for round in 0..rounds {
    var jobs = random_jobs(edit rng, round % 10)
    end = jobs.sum(j => j.duration)
    for edit j in jobs {
      j.due = if rng.chance(0.4) { end + rng.below(3) } else { 0 }
      if j.due >= end and rng.chance(0.5) { j.weight = Int.max_value() >> (round % 2 * 20) }
    }

    link_in_series_and_parallel(edit rng, edit jobs)
    if round % 2 == 1 { jobs.push(job("someday", 100, Int.max_value())) }
    rng.shuffle(edit jobs)
    expect_exact(jobs, :weighted_delay, [:smith_ratio, :agreeable_order, :series_parallel])
  }
}

test "overdue work with any other precedence is never wrongly called optimal" (seed: Int) {
  var rng = random.new(seed)
  for round in 0..rounds {
    jobs = random_jobs(edit rng, 4 + round % 5, 0.3).map(j => Job { ..j, due: 0 })
    plan = solve(jobs, :weighted_delay, budget: 0)
    expect not plan.is_optimal() or plan.cost == least_cost(jobs, :weighted_delay)
  }
}

test "weighted delay is exact for jobs of one duration" (seed: Int) {
  var rng = random.new(seed)
  for round in 0..rounds {
    duration = rng.below(12)
    jobs = random_jobs(edit rng, round % 10).map(j => Job { ..j, duration })
    expect_exact(jobs, :weighted_delay, [
      :smith_ratio,
      :agreeable_order,
      :series_parallel,
      :assignment,
    ])
  }
}

test "an assignment that the budget cuts short isn't called optimal" {
  jobs = [job("a", 2, 2, 1), job("b", 2, 4, 5), job("c", 2, 5, 3)]
  expect solve(jobs, :weighted_delay).method == :assignment
  expect solve(jobs, :weighted_delay, budget: 4).method == :unfinished_search
}

test "weighted delay is exact for jobs of one weight" (seed: Int) {
  var rng = random.new(seed)
  for round in 0..rounds {
    jobs = random_jobs(edit rng, round % 10).map(j => Job { ..j, weight: 3 })
    expect_exact(jobs, :weighted_delay, [
      :smith_ratio,
      :agreeable_order,
      :series_parallel,
      :assignment,
      :decomposition,
    ])
  }
}

test "a decomposition that the budget cuts short isn't called optimal" {
  jobs = [job("a", 5, 5), job("b", 2, 6), job("c", 3, 7), job("d", 1, 8)]
  expect solve(jobs, :weighted_delay).method == :decomposition
  expect solve(jobs, :weighted_delay, budget: 20).method == :unfinished_search
}

test "a single chain needs no search" {
  jobs = [job("c", 3, 3, 9, ["b"]), job("b", 2, 9, 1, ["a"]), job("a", 5, 1)]
  plan = solve(jobs, each(Goal.late_jobs, :weighted_delay), budget: 0)
  expect plan.order() == ["a", "b", "c"] and plan.method == :only_order and plan.is_optimal()
}
