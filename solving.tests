import random
import /tests/lists { job, random_jobs, with_promises }

test "a later start is the same as earlier due times, also for promises" (seed: Int, goal: Goal) {
  var rng = random.new(seed)
  for count in 0..8 {
    loose = random_jobs(edit rng, count, 0.2)
    jobs = with_promises(edit rng, loose)
    start = rng.below(100)
    var early = solve_from(0, jobs, goal, 2000)
    var later = solve_from(start, jobs.map(j => Job { ..j, due: j.due + start }), goal, 2000)
    expect (later.order(), later.cost, later.method) == (early.order(), early.cost, early.method)

    duration = rng.below(12)
    due = early.promise(duration)
    expect later.promise(duration) == due + start
    expect later.add(job("new", duration, due + start - 1)) fails :too_soon(earliest)
      and earliest == due + start

    early.add(job("new", duration, due))
    later.add(job("new", duration, due + start))
    expect later.start == start and later.order() == early.order()
    expect later.slots.map(slot => slot.start) == early.slots.map(slot => slot.start + start)
  }
}

test "what's too large counts from the start" {
  most = Int.max_value()
  expect solve_from(most - 1, [job("a", 1, 0)], :late_jobs, 0).cost == 1
  expect solve_from(most, [job("a", 1, most)], :late_jobs, 0) fails :too_large
  expect solve_from(1, [job("a", 0, -most)], :late_jobs, 0) fails :too_large
  expect solve_from(most / 2, [job("a", 1, 0, 2)], :weighted_delay, 0) fails :too_large

  var empty = solve_from(most - 1, [], :late_jobs, 0)
  expect empty.promise(1) == most
  expect empty.promise(2) fails :too_large
  expect empty.add(job("a", 2, most)) fails :too_large
  expect empty.add(job("a", 1, Int.min_value())) fails :too_soon(earliest) and earliest == most
}
