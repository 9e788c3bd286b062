// Lists of jobs to try the package on. The answers to compare it with are in model.tests.
import deadlines { Goal, Job }
import random
import ./numbered { numbered, scattered }

// The goals that add up a penalty for each job, which are the ones that are searched.
pub type SummedGoal = Goal where it is not :worst_lateness

pub fn job(name: Str, duration: Int, due: Int, weight: Int = 1, after: [Text] = []) -> Job {
  Job { name, duration, due, weight, after }
}

// Makes jobs that wait for each earlier one with this chance, and shuffles them. Half of the lists
// have tiny numbers, so that ties and zeros are common.
pub fn random_jobs(edit rng: random.Rng, count: Int, link_chance: F64 = 0.0) -> List<Job> {
  largest = if rng.chance(0.5) { 3 } else { 30 }
  latest_due = rng.between(0, count * largest / 2)
  var jobs = List<Job>()
  for at in 0..count {
    var after = List<Text>()
    for earlier in jobs {
      if rng.chance(link_chance) { after.push(earlier.name) }
    }

    duration = rng.between(0, largest)
    jobs.push(job("j{at}", duration, rng.between(-2, latest_due), rng.between(0, largest), after))
  }

  rng.shuffle(edit jobs)
  jobs
}

// Draws a list that often has one of the shapes with an exact method.
pub fn shaped_jobs(edit rng: random.Rng, count: Int) -> List<Job> {
  jobs = random_jobs(edit rng, count, if rng.chance(0.6) { 0.0 } else { 0.25 })
  shape = rng.below(5)
  jobs.map(j => match shape {
    0 => Job { ..j, due: jobs[0].due }
    1 => Job { ..j, duration: 3 }
    2 => Job { ..j, weight: 2 }
    3 => Job { ..j, due: 0 }
    else => j
  })
}

// Splits the jobs in two, and either leaves the parts side by side or has one wait for the other.
// It then drops some of the links that follow from others.
pub fn link_in_series_and_parallel(edit rng: random.Rng, edit jobs: [Job]) {
  if jobs.size < 2 { return }
  cut = rng.between(1, jobs.size - 1)
  link_in_series_and_parallel(edit rng, edit jobs[..cut])
  link_in_series_and_parallel(edit rng, edit jobs[cut..])
  if rng.chance(0.5) { return }
  for later in cut..jobs.size {
    is_first = jobs[later].after.is_empty()
    for earlier in 0..cut {
      name = jobs[earlier].name
      is_last = not jobs[..cut].any(other => other.after.has(name))
      if (is_first and is_last) or rng.chance(0.3) { jobs[later].after.push(name) }
    }
  }
}

pub fn hundred_jobs(due: fn(Int) -> Int, weight: fn(Int) -> Int) -> List<Job> {
  numbered(100, i => job("j{i}", scattered(i), due(i), weight(i)))
}

pub fn hundred_due_together() -> List<Job> { hundred_jobs(_ => 2500, i => i % 7 + 1) }

pub fn hundred_of_one_weight() -> List<Job> { hundred_jobs(i => 1000 + 53 * i % 2000, _ => 1) }

pub fn warm_up() -> Job { job("warm-up", 15, 1_000_000) }

pub fn print_shop() -> List<Job> {
  [
    job("banner", 50, 60),
    job("flyers", 20, 40),
    job("thesis", 30, 75),
    job("binding", 15, 70, 5, ["thesis"]),
    job("menus", 25, 95, 2),
  ]
}

pub fn with_firm(jobs: [Job], names: [Text]) -> List<Job> {
  jobs.map(j => Job { ..j, firm: j.firm or names.has(j.name) })
}

// Makes some jobs firm, without overbooking them. It runs the jobs in a random order, and puts off
// a firm job's due time if that order needs it.
pub fn with_promises(edit rng: random.Rng, loose: [Job]) -> List<Job> {
  firm_chance = F64(rng.between(1, 4)) * 0.15
  var jobs = copy loose, done = Set<Text>(), now = 0
  while done.size < jobs.size {
    edit next = jobs[rng.below(loose.size)]
    if done.has(next.name) or not next.after.all(name => done.has(name)) { continue }
    done.add(next.name)
    now += next.duration
    if rng.chance(firm_chance) { next = Job { ..next, due: max(next.due, now), firm: true } }
  }

  jobs
}

// Puts a job in front, for all the others to wait for.
pub fn after_setup(setup: Job, jobs: [Job]) -> List<Job> {
  [setup] + jobs.map(j => if j.after.is_empty() { Job { ..j, after: [setup.name] } } else { j })
}

// Adds a job that waits for all the others, some of them only through others.
pub fn before_shipping(jobs: [Job], ship: Job) -> List<Job> {
  after = jobs.map(j => j.name).filter(name => not jobs.any(j => j.after.has(name)))
  jobs + [Job { ..ship, after }]
}

// Sometimes adds a job that has to be first, and one that has to be last.
pub fn with_some_ends(
  edit rng: random.Rng,
  rest: [Job],
  setup_chance: F64 = 0.4,
  ship_chance: F64 = 0.4,
  longest: Int = 8,
) -> List<Job> {
  var jobs = copy rest
  if rng.chance(setup_chance) {
    jobs = after_setup(job("setup", rng.below(longest + 1), rng.below(20)), jobs)
  }

  if rng.chance(ship_chance) {
    jobs = before_shipping(jobs, job("ship", rng.below(longest + 1), rng.below(60)))
  }

  jobs
}
