// Slow, plain answers to compare the package with, and jobs to try it on. This uses the package's
// types and none of its code.
import deadlines { Goal, Job }
import random

pub fn job(name: Str, duration: Int, due: Int, weight: Int = 1, after: [Text] = []) -> Job {
  Job { name, duration, due, weight, after }
}

// Makes jobs that wait for each earlier one with this chance, and shuffles them. Half of the lists
// have tiny numbers, so that ties and zeros are common.
pub fn random_jobs(edit rng: random.Rng, count: Int, link_chance: F64 = 0.0) -> List<Job> {
  largest = if rng.chance(0.5) { 3 } else { 30 }
  latest_due = rng.between(0, count * largest / 2)
  var jobs = List<Job>()
  for at in 0..count {
    var after = List<Text>()
    for earlier in jobs {
      if rng.chance(link_chance) { after.push(earlier.name) }
    }

    duration = rng.between(0, largest)
    jobs.push(job("j{at}", duration, rng.between(-2, latest_due), rng.between(0, largest), after))
  }

  rng.shuffle(edit jobs)
  jobs
}

// Draws a list that often has one of the shapes with an exact method.
pub fn shaped_jobs(edit rng: random.Rng, count: Int) -> List<Job> {
  jobs = random_jobs(edit rng, count, if rng.chance(0.6) { 0.0 } else { 0.25 })
  shape = rng.below(5)
  jobs.map(j => match shape {
    0 => Job { ..j, due: jobs[0].due }
    1 => Job { ..j, duration: 3 }
    2 => Job { ..j, weight: 2 }
    3 => Job { ..j, due: 0 }
    else => j
  })
}

// Splits the jobs in two, and either leaves the parts side by side or has one wait for the other.
// It then drops some of the links that follow from others.
pub fn link_in_series_and_parallel(edit rng: random.Rng, edit jobs: [Job]) {
  if jobs.size < 2 { return }
  cut = rng.between(1, jobs.size - 1)
  link_in_series_and_parallel(edit rng, edit jobs[..cut])
  link_in_series_and_parallel(edit rng, edit jobs[cut..])
  if rng.chance(0.5) { return }
  for later in cut..jobs.size {
    is_first = jobs[later].after.is_empty()
    for earlier in 0..cut {
      name = jobs[earlier].name
      is_last = not jobs[..cut].any(other => other.after.has(name))
      if (is_first and is_last) or rng.chance(0.3) { jobs[later].after.push(name) }
    }
  }
}

// The durations are 1 to 100, in a scattered order.
pub fn hundred_jobs(due: fn(Int) -> Int, weight: fn(Int) -> Int) -> List<Job> {
  List.filled_by(100, at => at + 1).map(i => job("j{i}", 37 * i % 100 + 1, due(i), weight(i)))
}

pub fn hundred_due_together() -> List<Job> { hundred_jobs(_ => 2500, i => i % 7 + 1) }

pub fn print_shop() -> List<Job> {
  [
    job("banner", 50, 60),
    job("flyers", 20, 40),
    job("thesis", 30, 75),
    job("binding", 15, 70, 5, ["thesis"]),
    job("menus", 25, 95, 2),
  ]
}

pub fn with_firm(jobs: [Job], names: [Text]) -> List<Job> {
  jobs.map(j => Job { ..j, firm: j.firm or names.has(j.name) })
}

// Makes some jobs firm, without overbooking them. It runs the jobs in a random order, and puts off
// a firm job's due time if that order needs it.
pub fn with_promises(edit rng: random.Rng, loose: [Job]) -> List<Job> {
  firm_chance = F64(rng.between(1, 4)) * 0.15
  var jobs = copy loose, done = Set<Text>(), now = 0
  while done.size < jobs.size {
    edit next = jobs[rng.below(loose.size)]
    if done.has(next.name) or not next.after.all(name => done.has(name)) { continue }
    done.add(next.name)
    now += next.duration
    if rng.chance(firm_chance) { next = Job { ..next, due: max(next.due, now), firm: true } }
  }

  jobs
}

pub fn counted_from(now: Int, jobs: [Job]) -> List<Job> {
  jobs.map(j => Job { ..j, due: j.due - now })
}

// Puts a job in front, for all the others to wait for.
pub fn after_setup(setup: Job, jobs: [Job]) -> List<Job> {
  [setup] + jobs.map(j => if j.after.is_empty() { Job { ..j, after: [setup.name] } } else { j })
}

// Adds a job that waits for all the others, some of them only through others.
pub fn before_shipping(jobs: [Job], ship: Job) -> List<Job> {
  after = jobs.map(j => j.name).filter(name => not jobs.any(j => j.after.has(name)))
  jobs + [Job { ..ship, after }]
}

// A set of jobs has a bit for each position.
fn has(set: Int, at: Int) -> Bool { ((set >> at) & 1) == 1 }

fn time_for(jobs: [Job], set: Int) -> Int {
  var time = 0
  for at, each_job in jobs {
    if has(set, at) { time += each_job.duration }
  }

  time
}

fn can_follow(jobs: [Job], done: Int, at: Int) -> Bool {
  not has(done, at) and jobs[at].after.all(name => {
    jobs.find_where(other => other.name == name) is some(other) and has(done, other)
  })
}

// The least cost of any order that has the firm jobs on time.
pub fn least_cost(jobs: [Job], goal: Goal) -> Int {
  try_every_order(jobs, goal) else panic("the jobs have no cycle, and aren't overbooked")
}

pub fn can_keep_firm(jobs: [Job]) -> Bool { try_every_order(jobs, :late_jobs) is not none }

// The cost of running the jobs as they're listed, or none if that has a firm job late.
pub fn cost_as_listed(jobs: [Job], goal: Goal) -> Int? {
  if jobs.is_empty() { return 0 }
  var cost = if goal is :worst_lateness { Int.min_value() } else { 0 }, now = 0
  for next in jobs {
    cost = try cost_with(cost, next, now, goal)
    now += next.duration
  }

  cost
}

// The jobs that aren't done, in their order, with the released ones no longer firm.
pub fn unfinished(jobs: [Job], done: [Text], release: [Text]) -> List<Job> {
  var left = jobs.filter(j => not done.has(j.name))
  for edit j in left {
    j.after.retain(name => not done.has(name))
    if release.has(j.name) { j.firm = false }
  }

  left
}

// Works from the least cost of doing each set of jobs first.
fn try_every_order(jobs: [Job], goal: Goal) -> Int? {
  if jobs.is_empty() { return 0 }
  var best = List<Int?>.filled(1 << jobs.size, none)
  best[0] = if goal is :worst_lateness { Int.min_value() } else { 0 }
  for done in 0..best.size {
    so_far = best[done] else continue
    now = time_for(jobs, done)
    for at, next in jobs {
      if not can_follow(jobs, done, at) { continue }
      cost = cost_with(so_far, next, now, goal) else continue
      larger = done | (1 << at)
      best[larger] = min(best[larger] else cost, cost)
    }
  }

  best[best.size - 1]
}

// The firm jobs that are due by the earliest time that can't be met, and how long they overrun it.
pub fn overbooking(jobs: [Job]) -> (List<Text>, Int)? {
  for time in jobs.filter(j => j.firm).map(j => j.due).sorted() {
    names = jobs.filter(j => j.firm and j.due <= time).map(j => j.name)
    var needed = Set.of(names)
    for _ in jobs {
      for j in jobs {
        if needed.has(j.name) { needed.extend(j.after) }
      }
    }

    work = jobs.filter(j => needed.has(j.name)).sum(j => j.duration)
    if work > time { return (names.sorted(), work - time) }
  }

  none
}

// The same for long lists, whose jobs are in a few lanes that each keep their order. A job may also
// wait for jobs in other lanes. A state is a number with a digit for how far each lane has got.
pub fn least_cost_in_lanes(lanes: [List<Job>], goal: Goal) -> Int {
  var places = Map<Text, (Int, Int)>(), strides: List<Int> = [1]
  for lane, jobs in lanes {
    for at, each_job in jobs { places[each_job.name] = (lane, at) }
    strides.push(strides[lane] * (jobs.size + 1))
  }

  needs = lanes.map(jobs => jobs.map(each_job => each_job.after.map(name => places[name])))
  times = lanes.map(jobs => List.filled_by(jobs.size + 1, n => jobs[..n].sum(j => j.duration)))
  var best = List<Int?>.filled(strides[lanes.size], none), done = List.filled(lanes.size, 0)
  best[0] = if goal is :worst_lateness { Int.min_value() } else { 0 }
  for state in 0..best.size {
    so_far = best[state] else continue
    var now = 0
    for lane, jobs in lanes {
      done[lane] = state / strides[lane] % (jobs.size + 1)
      now += times[lane][done[lane]]
    }

    for lane, at in done {
      next = lanes[lane].get(at) else continue
      if needs[lane][at].any(((other, needed)) => done[other] <= needed) { continue }
      cost = cost_with(so_far, next, now, goal) else continue
      larger = state + strides[lane]
      best[larger] = min(best[larger] else cost, cost)
    }
  }

  best[best.size - 1] else panic("the jobs have no cycle")
}

// Returns none if the job is firm and would be late.
fn cost_with(so_far: Int, next: Job, start: Int, goal: Goal) -> Int? {
  lateness = start + next.duration - next.due
  if next.firm and lateness > 0 { return none }
  match goal {
    :late_jobs => if lateness > 0 { so_far + 1 } else { so_far }
    :worst_lateness => max(so_far, lateness)
    :weighted_delay => if lateness > 0 { so_far + next.weight * lateness } else { so_far }
  }
}

// The earliest that the last job finishes, in any order where the protected jobs are on time. For
// each set of jobs that could be done first, it tries every safe way to go on.
pub fn earliest_safe_finish(jobs: [Job], protected: [Text]) -> Int {
  is_protected = jobs.map(each_job => protected.has(each_job.name))
  var earliest = List<Int?>.filled(1 << jobs.size, none)
  earliest[earliest.size - 1] = Int.max_value()
  for done in reverse 0..earliest.size - 1 {
    now = time_for(jobs, done)
    for at, next in jobs {
      finish = now + next.duration
      if (is_protected[at] and finish > next.due) or not can_follow(jobs, done, at) { continue }
      later = earliest[done | (1 << at)] else continue
      found = if at == jobs.size - 1 { finish } else { later }
      earliest[done] = min(earliest[done] else found, found)
    }
  }

  earliest[0] else panic("the new job can always go last")
}
