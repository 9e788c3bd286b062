// Runs long lists of each shape through the built package, to catch work that grows too fast and
// stacks that get too deep. An argument sets how many jobs there are.
import deadlines { Goal, Job, Method, Slot, Steps, default_budget }
import random
import /tests/numbered { numbered, paired, scattered }

type Links = unlinked | chain | comb | tree | fan_in | tangle

fn waits_for(links: Links, at: Int, count: Int, edit rng: random.Rng) -> List<Int> {
  if at == 0 { return [] }
  match links {
    :unlinked => []
    :chain => [at - 1]
    :comb => [(at - 1) / 2 * 2]
    :tree => [rng.below(at)]
    :fan_in => if at == count - 1 { List.filled_by(at, earlier => earlier) } else { [] }
    :tangle => [rng.below(at), rng.below(at)]
  }
}

fn make_jobs(count: Int, links: Links) -> List<Job> {
  var rng = random.new(1)
  List.filled_by(count, at => Job {
    name: "job {at}",
    duration: rng.between(1, 100),
    due: rng.below(count * 35),
    weight: rng.between(1, 10),
    after: waits_for(links, at, count, edit rng).map(earlier => "job {earlier}"),
  })
}

// Has a long row of jobs go first, and another go last. Each of those also waits for a job that's
// only free once the later ones have been taken out.
fn between_fixed_jobs(work: [Job]) -> List<Job> {
  count = work.size
  var jobs = List.filled_by(count, at => Job {
    name: "setup {at}",
    duration: 1,
    due: count - at,
    after: if at == 0 { [] } else { ["setup {at - 1}"] },
  })

  jobs.extend(work.map(job => Job { ..job, after: ["setup {count - 1}"] }))
  var before = work.map(job => job.name), now = jobs.sum(job => job.duration)
  for at in 0..count {
    jobs.push(Job { name: "label {at}", duration: 1, due: now + 1 })
    jobs.push(Job { name: "ship {at}", duration: 1, due: 0, after: before + ["label {at}"] })
    before = ["ship {at}"]
    now += 2
  }

  jobs
}

// Makes every tenth job firm, with time for the jobs that are listed before it.
fn every_tenth_firm(loose: [Job]) -> List<Job> {
  var jobs = copy loose, now = 0
  for at, edit job in jobs {
    now += job.duration
    if at % 10 == 0 { job = Job { ..job, due: now, firm: true } }
  }

  jobs
}

fn promised_pairs(count: Int) -> List<Job> {
  numbered(count, i => Job {
    name: "j{i}",
    duration: scattered(i),
    due: if i % 10 == 0 { 20 * i } else { 10 * i },
    weight: if i % 10 == 0 { 1 } else { i % 7 + 1 },
    after: paired(i),
    firm: i % 10 == 0,
  })
}

fn check_promises(label: Str, slots: [Slot], count: Int) {
  kept = slots.count(slot => slot.job.firm and slot.finish <= slot.job.due)
  if kept != count { panic("{label} kept {kept} of {count} promises") }
}

fn cost_of(slots: [Slot], goal: Goal) -> Int {
  match goal {
    :late_jobs => slots.count(slot => slot.is_late())
    :worst_lateness => slots.map(slot => slot.lateness).max() else 0
    :weighted_delay => slots.sum(slot => slot.job.weight * max(slot.lateness, 0))
  }
}

// Solves a list with firm jobs, and plans again when half of its jobs are done.
fn run_day(label: Str, jobs: [Job], goal: Goal, budget: Steps, expected: Method) {
  started = Clock.monotonic()
  var plan = deadlines.solve(jobs, goal, budget)
  solved = Clock.monotonic()
  if plan.method != expected { panic("{label} was solved by {plan.method.name}") }
  promises = jobs.count(job => job.firm)
  check_promises(label, plan.slots, promises)

  done = copy plan.slots[..jobs.size / 2]
  rest = copy plan.slots[done.size..]
  plan.replan(plan.slots[done.size].start, done.map(slot => slot.job.name), budget: budget)
  replanned = Clock.monotonic()
  check_promises(label, done + plan.slots, promises)
  is_kept = plan.order() == rest.map(slot => slot.job.name)
  if not is_kept and plan.cost >= cost_of(rest, goal) { panic("{label} was reordered for nothing") }
  Console.print(
    "{label}, {goal.name}, budget {budget}: solved in {(solved - started).ms()} ms, planned again in {(replanned - solved).ms()} ms"
  )
}

fn run(label: Str, jobs: [Job], goal: Goal, expected: Method) {
  started = Clock.monotonic()
  var plan = deadlines.solve(jobs, goal)
  solved = Clock.monotonic()
  if plan.method != expected { panic("{label} was solved by {plan.method.name}") }
  plan.add(Job { name: "new", duration: 500, due: plan.promise(500) })
  added = Clock.monotonic()
  Console.print(
    "{label}, {goal.name}: solved in {(solved - started).ms()} ms, promised and added in {(added - solved).ms()} ms"
  )
}

fn main() {
  count = match Env.args() {
    [text] => text.to_int() else panic("the argument is a number of jobs")
    else => 100_000
  }

  unlinked = make_jobs(count, :unlinked)
  run("unlinked", unlinked, :late_jobs, :moore_hodgson)
  run("unlinked", unlinked, :weighted_delay, :unfinished_search)
  run(
    "one duration",
    unlinked.map(job => Job { ..job, duration: 50 }),
    :weighted_delay,
    :unfinished_search,
  )
  run(
    "one weight",
    unlinked.map(job => Job { ..job, weight: 1 }),
    :weighted_delay,
    :unfinished_search,
  )

  run(
    "one due time",
    unlinked.map(job => Job { ..job, due: count * 25 }),
    :weighted_delay,
    :unfinished_search,
  )

  fixed = between_fixed_jobs(make_jobs(count / 4, :unlinked))
  run("fixed ends", fixed, :late_jobs, :moore_hodgson)
  run("fixed ends", fixed, :weighted_delay, :unfinished_search)

  for links in [Links.comb, :tree, :fan_in] {
    overdue = make_jobs(count, links).map(job => Job { ..job, due: 0 })
    run("overdue {links.name}", overdue, :weighted_delay, :series_parallel)
  }

  // Each odd job is due just before the work ends, and can't be late, since another waits for it.
  loose_pairs = promised_pairs(count).map(job => Job { ..job, firm: false })
  almost_end = loose_pairs.sum(job => job.duration) - 1
  run(
    "pairs with one overdue",
    loose_pairs.map(job => Job { ..job, due: if job.after.is_empty() { almost_end } else { 0 } }),
    :weighted_delay,
    :series_parallel,
  )

  tangle = make_jobs(count, :tangle)
  run("tangle", tangle, :worst_lateness, :earliest_due_first)
  run("tangle", tangle, :late_jobs, :unfinished_search)
  run("tangle", tangle, :weighted_delay, :unfinished_search)
  run("chain", make_jobs(count, :chain), :late_jobs, :only_order)

  pairs = promised_pairs(count)
  for budget in [0, default_budget] {
    run_day("firm pairs", pairs, :worst_lateness, budget, :earliest_due_first)
    run_day("firm pairs", pairs, :late_jobs, budget, :unfinished_search)
    run_day("firm pairs", pairs, :weighted_delay, budget, :unfinished_search)
  }

  run_day("firm unlinked", every_tenth_firm(unlinked), :late_jobs, 0, :moore_hodgson)
  run_day("firm fixed ends", every_tenth_firm(fixed), :late_jobs, 0, :moore_hodgson)
  run_day("firm tangle", every_tenth_firm(tangle), :worst_lateness, 0, :earliest_due_first)
  run_day(
    "firm tangle",
    every_tenth_firm(tangle),
    :weighted_delay,
    default_budget,
    :unfinished_search,
  )
}
