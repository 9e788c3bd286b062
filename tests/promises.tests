import deadlines { Goal, Job, Plan, solve }
import random
import ./lists { job, random_jobs }
import ./model { earliest_safe_finish }

fn on_time(plan: Plan) -> List<Text> {
  plan.slots.filter(slot => slot.finish <= slot.job.due).map(slot => slot.job.name)
}

test "a promise uses the slack there is, and no more" {
  plan = solve([job("a", 3, 5), job("b", 4, 10)], :late_jobs)
  expect [0, 2, 3, 4].map(duration => plan.promise(duration)) == [0, 2, 6, 11]
  expect plan.promise(1, after: ["a"]) == 4
  expect solve([], :late_jobs).promise(7) == 7
}

test "a job that's late anyway makes way, unless an on-time job waits for it" {
  expect solve([job("late", 10, 0), job("b", 5, 15)], :worst_lateness).promise(1) == 1
  expect solve([job("late", 10, 0), job("b", 5, 15, after: ["late"])], :worst_lateness).promise(1)
    == 16
}

test "a job with time to spare goes as late as it can, and the others keep their order" {
  var plan = solve([job("c", 1, 50), job("a", 1, 30), job("b", 1, 40)], :late_jobs)
  plan.add(job("new", 1, 3))
  plan.add(job("last", 1, 99))
  expect plan.order() == ["a", "b", "new", "c", "last"]
  expect plan.method == :job_added and not plan.is_optimal()
}

test "the others aren't reordered just to put a new job later" {
  var plan = solve([job("a", 1, 50), job("b", 8, 50)], :late_jobs)
  plan.add(job("new", 1, 9))
  expect plan.order() == ["a", "new", "b"]
}

// Returns the last place at which a job could be slipped into the plan, leaving its order alone.
fn last_safe_gap(plan: Plan, newcomer: Job) -> Int? {
  List.filled_by(plan.slots.size + 1, gap => gap).find_last_where(gap => {
    start = plan.slots[..gap].sum(slot => slot.job.duration)
    start + newcomer.duration <= newcomer.due and plan.slots[gap..].all(slot => {
      not newcomer.after.has(slot.job.name)
        and (slot.lateness > 0 or slot.lateness + newcomer.duration <= 0)
    })
  })
}

test "a job that fits between the others takes the last such place" (seed: Int, goal: Goal) {
  var rng = random.new(seed)
  for count in 0..=10 {
    var plan = solve(random_jobs(edit rng, count, 0.2), goal, budget: 2000)
    duration = rng.below(6)
    after = rng.sample(plan.order(), rng.below(3))
    newcomer = job("new", duration, plan.promise(duration, after) + rng.below(40), 1, after)
    gap = last_safe_gap(plan, newcomer) else continue
    var expected = plan.order()
    expected.insert(gap, "new")
    plan.add(newcomer)
    expect plan.order() == expected
  }
}

test "a job that's refused changes nothing" {
  var plan = solve([job("a", 3, 3)], :weighted_delay)
  expect plan.add(job("b", 1, 3)) fails :too_soon(4)
  expect plan.add(job("a", 1, 9)) fails :duplicate_name("a")
  expect plan.add(job("b", 1, 9, after: ["c"])) fails :unknown_predecessor("c")
  expect plan.add(job("b", 1, 9, after: ["a", "b"])) fails :cycle(["b"])
  expect plan.add(job("b", -1, 9)) fails :negative_duration("b")
  expect plan.add(job("b", 1, 9, -1)) fails :negative_weight("b")
  expect plan.add(job("b", Int.max_value(), 9)) fails :too_large
  expect plan.promise(-1) fails :negative_duration(_)
  expect plan.promise(1, ["c"]) fails :unknown_predecessor("c")
  expect plan.promise(Int.max_value()) fails :too_large
  expect plan.order() == ["a"] and plan.is_optimal()
}

test "a job with no deadline never holds up a promise" {
  expect solve([job("someday", 5, Int.max_value())], :late_jobs).promise(2) == 2
}

test "promises in a row are each the earliest safe time, and are all kept" (seed: Int, goal: Goal) {
  var rng = random.new(seed)
  for count in 0..=8 {
    var jobs = random_jobs(edit rng, count, 0.25)
    var plan = solve(jobs, goal, budget: 2000)
    for name in ["x", "y"] {
      protected = on_time(plan)
      duration = rng.below(12)
      after = rng.sample(plan.order(), rng.below(4))
      due = plan.promise(duration, after)
      newcomer = job(name, duration, due, 1, after)
      jobs.push(newcomer)
      expect due == earliest_safe_finish(jobs, protected)
      expect plan.add(Job { ..newcomer, due: due - 1 }) fails :too_soon(earliest)
        and earliest == due

      plan.add(newcomer)
      expect Set.of(on_time(plan)).has_all(Set.of(protected + [name]))
    }
  }
}

test "a new job waits for every name in its list, however often it's named" {
  var plan = solve([job("a", 1, 50), job("b", 2, 50), job("c", 4, 50)], :late_jobs)
  expect plan.promise(8, ["c", "a", "c"]) == 13
  expect plan.promise(8, ["a", "d"]) fails :unknown_predecessor("d")
  plan.add(job("new", 8, 13, after: ["c", "a", "c"]))
  expect plan.order() == ["a", "c", "new", "b"]
}
