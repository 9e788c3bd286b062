// A job that can't be late, since others wait for it, doesn't hide series-parallel precedence.
import deadlines { Job, default_budget, solve }
import ./model { job }

// Every job is overdue but the first, which is due 30 before the work ends.
fn overdue_pairs(count: Int) -> List<Job> {
  var jobs = List.filled_by(count, at => at + 1).map(i => {
    job("j{i}", 37 * i % 100 + 1, 0, i % 7 + 1, if i % 2 == 0 { ["j{i - 1}"] } else { [] })
  })

  jobs[0] = Job { ..jobs[0], due: jobs.sum(j => j.duration) - 30, weight: 1 }
  jobs
}

test "overdue pairs are exact, though one job isn't due yet" {
  (count, cost) = each((40, 105_727), (10_000, 6_426_644_702))
  plan = solve(overdue_pairs(count), :weighted_delay, each(0, default_budget))
  expect plan.cost == cost and plan.method == :series_parallel
}

fn prep_due_at(due: Int) -> List<Job> {
  [job("prep", 2, due, 100), job("prize", 1, 0, 1, ["prep"]), job("quick", 2, 0, 3)]
}

test "a heavy job can wait, just if it can't be late" {
  safe = solve(prep_due_at(4), :weighted_delay, budget: 0)
  expect safe.order() == ["quick", "prep", "prize"]
  expect safe.cost == 11 and safe.method == :series_parallel

  tight = solve(prep_due_at(3), :weighted_delay)
  expect tight.order() == ["prep", "quick", "prize"] and tight.cost == 17 and tight.is_optimal()
}

fn print_due_at(due: Int) -> List<Job> {
  [
    job("print", 2, due, 100),
    job("fold", 3, 0, 1, ["print"]),
    job("trim", 4, 0, 1, ["print"]),
    job("bind", 5, 0, 1, ["fold", "trim"]),
    job("cards", 6, 0, 9),
    job("labels", 1, 0, 2),
  ]
}

test "a job that waits through two others counts once" {
  safe = solve(print_due_at(9), :weighted_delay, budget: 0)
  expect safe.order() == ["labels", "cards", "print", "fold", "trim", "bind"]
  expect safe.cost == 114 and safe.method == :series_parallel

  tight = solve(print_due_at(8), :weighted_delay)
  expect tight.order() == ["cards", "print", "labels", "fold", "trim", "bind"]
  expect tight.cost == 121 and tight.is_optimal()
}
