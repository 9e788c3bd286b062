// Slow, plain answers to compare the package with. This uses the package's types and none of its
// code.
import deadlines { Goal, Job }

// The jobs as a list whose work starts at 0, where it would have started at `now`.
pub fn counted_from(now: Int, jobs: [Job]) -> List<Job> {
  jobs.map(j => Job { ..j, due: j.due - now })
}

// A set of jobs has a bit for each position.
fn has(set: Int, at: Int) -> Bool { ((set >> at) & 1) == 1 }

fn work_in_set(jobs: [Job], set: Int) -> Int {
  var time = 0
  for at, each_job in jobs {
    if has(set, at) { time += each_job.duration }
  }

  time
}

fn can_follow(jobs: [Job], done: Int, at: Int) -> Bool {
  not has(done, at) and jobs[at].after.all(name => {
    jobs.find_where(other => other.name == name) is some(other) and has(done, other)
  })
}

// The least cost of any order that has the firm jobs on time.
pub fn least_cost(jobs: [Job], goal: Goal) -> Int {
  try_every_order(jobs, goal) else panic("the jobs have no cycle, and aren't overbooked")
}

pub fn can_keep_firm(jobs: [Job]) -> Bool { try_every_order(jobs, :late_jobs) is not none }

// The cost of running the jobs as they're listed, or none if that has a firm job late.
pub fn cost_as_listed(jobs: [Job], goal: Goal) -> Int? {
  if jobs.is_empty() { return 0 }
  var cost = if goal is :worst_lateness { Int.min_value() } else { 0 }, now = 0
  for next in jobs {
    cost = try cost_with(cost, next, now, goal)
    now += next.duration
  }

  cost
}

// The jobs that aren't done, in their order, with the released ones no longer firm.
pub fn unfinished(jobs: [Job], done: [Text], release: [Text]) -> List<Job> {
  var left = jobs.filter(j => not done.has(j.name))
  for edit j in left {
    j.after.retain(name => not done.has(name))
    if release.has(j.name) { j.firm = false }
  }

  left
}

// Works from the least cost of doing each set of jobs first.
fn try_every_order(jobs: [Job], goal: Goal) -> Int? {
  if jobs.is_empty() { return 0 }
  var best = List<Int?>.filled(1 << jobs.size, none)
  best[0] = if goal is :worst_lateness { Int.min_value() } else { 0 }
  for done in 0..best.size {
    so_far = best[done] else continue
    now = work_in_set(jobs, done)
    for at, next in jobs {
      if not can_follow(jobs, done, at) { continue }
      cost = cost_with(so_far, next, now, goal) else continue
      larger = done | (1 << at)
      best[larger] = min(best[larger] else cost, cost)
    }
  }

  best[best.size - 1]
}

// The firm jobs that are due by the earliest time that can't be met, and how long they overrun it.
pub fn overbooking(jobs: [Job]) -> (List<Text>, Int)? {
  for time in jobs.filter(j => j.firm).map(j => j.due).sorted() {
    names = jobs.filter(j => j.firm and j.due <= time).map(j => j.name)
    var needed = Set.of(names)
    for _ in jobs {
      for j in jobs {
        if needed.has(j.name) { needed.extend(j.after) }
      }
    }

    work = jobs.filter(j => needed.has(j.name)).sum(j => j.duration)
    if work > time { return (names.sorted(), work - time) }
  }

  none
}

// The same for long lists, whose jobs are in a few lanes that each keep their order. A job may also
// wait for jobs in other lanes. A state is a number with a digit for how far each lane has got.
pub fn least_cost_in_lanes(lanes: [List<Job>], goal: Goal) -> Int {
  var places = Map<Text, (Int, Int)>(), strides: List<Int> = [1]
  for lane, jobs in lanes {
    for at, each_job in jobs { places[each_job.name] = (lane, at) }
    strides.push(strides[lane] * (jobs.size + 1))
  }

  needs = lanes.map(jobs => jobs.map(each_job => each_job.after.map(name => places[name])))
  times = lanes.map(jobs => List.filled_by(jobs.size + 1, n => jobs[..n].sum(j => j.duration)))
  var best = List<Int?>.filled(strides[lanes.size], none), done = List.filled(lanes.size, 0)
  best[0] = if goal is :worst_lateness { Int.min_value() } else { 0 }
  for state in 0..best.size {
    so_far = best[state] else continue
    var now = 0
    for lane, jobs in lanes {
      done[lane] = state / strides[lane] % (jobs.size + 1)
      now += times[lane][done[lane]]
    }

    for lane, at in done {
      next = lanes[lane].get(at) else continue
      if needs[lane][at].any(((other, needed)) => done[other] <= needed) { continue }
      cost = cost_with(so_far, next, now, goal) else continue
      larger = state + strides[lane]
      best[larger] = min(best[larger] else cost, cost)
    }
  }

  best[best.size - 1] else panic("the jobs have no cycle")
}

// Returns none if the job is firm and would be late.
fn cost_with(so_far: Int, next: Job, start: Int, goal: Goal) -> Int? {
  lateness = start + next.duration - next.due
  if next.firm and lateness > 0 { return none }
  match goal {
    :late_jobs => if lateness > 0 { so_far + 1 } else { so_far }
    :worst_lateness => max(so_far, lateness)
    :weighted_delay => if lateness > 0 { so_far + next.weight * lateness } else { so_far }
  }
}

// The earliest that the last job finishes, in any order where the protected jobs are on time. For
// each set of jobs that could be done first, it tries every safe way to go on.
pub fn earliest_safe_finish(jobs: [Job], protected: [Text]) -> Int {
  is_protected = jobs.map(each_job => protected.has(each_job.name))
  var earliest = List<Int?>.filled(1 << jobs.size, none)
  earliest[earliest.size - 1] = Int.max_value()
  for done in reverse 0..earliest.size - 1 {
    now = work_in_set(jobs, done)
    for at, next in jobs {
      finish = now + next.duration
      if (is_protected[at] and finish > next.due) or not can_follow(jobs, done, at) { continue }
      later = earliest[done | (1 << at)] else continue
      found = if at == jobs.size - 1 { finish } else { later }
      earliest[done] = min(earliest[done] else found, found)
    }
  }

  earliest[0] else panic("the new job can always go last")
}
