// Runs long lists of each shape through the built package, to catch work that grows too fast and
// stacks that get too deep. An argument sets how many jobs there are.
import deadlines { Goal, Job, Method }
import random

type Links = unlinked | chain | comb | tree | fan_in | tangle

fn waits_for(links: Links, at: Int, count: Int, edit rng: random.Rng) -> List<Int> {
  if at == 0 { return [] }
  match links {
    :unlinked => []
    :chain => [at - 1]
    :comb => [(at - 1) / 2 * 2]
    :tree => [rng.below(at)]
    :fan_in => if at == count - 1 { List.filled_by(at, earlier => earlier) } else { [] }
    :tangle => [rng.below(at), rng.below(at)]
  }
}

fn make_jobs(count: Int, links: Links) -> List<Job> {
  var rng = random.new(1)
  List.filled_by(count, at => Job {
    name: "job {at}",
    duration: rng.between(1, 100),
    due: rng.below(count * 35),
    weight: rng.between(1, 10),
    after: waits_for(links, at, count, edit rng).map(earlier => "job {earlier}"),
  })
}

// Has a long row of jobs go first, and another go last. Each of those also waits for a job that's
// only free once the later ones have been taken out.
fn between_fixed_jobs(work: [Job]) -> List<Job> {
  count = work.size
  var jobs = List.filled_by(count, at => Job {
    name: "setup {at}",
    duration: 1,
    due: count - at,
    after: if at == 0 { [] } else { ["setup {at - 1}"] },
  })

  jobs.extend(work.map(job => Job { ..job, after: ["setup {count - 1}"] }))
  var before = work.map(job => job.name), now = jobs.sum(job => job.duration)
  for at in 0..count {
    jobs.push(Job { name: "label {at}", duration: 1, due: now + 1 })
    jobs.push(Job { name: "ship {at}", duration: 1, due: 0, after: before + ["label {at}"] })
    before = ["ship {at}"]
    now += 2
  }

  jobs
}

fn run(label: Str, jobs: [Job], goal: Goal, expected: Method) {
  started = Clock.monotonic()
  var plan = deadlines.solve(jobs, goal)
  solved = Clock.monotonic()
  if plan.method != expected { panic("{label} was solved by {plan.method.name}") }
  plan.add(Job { name: "new", duration: 500, due: plan.promise(500) })
  added = Clock.monotonic()
  Console.print(
    "{label}, {goal.name}: solved in {(solved - started).ms()} ms, promised and added in {(added - solved).ms()} ms"
  )
}

fn main() {
  count = match Env.args() {
    [text] => text.to_int() else panic("the argument is a number of jobs")
    else => 100_000
  }

  unlinked = make_jobs(count, :unlinked)
  run("unlinked", unlinked, :late_jobs, :moore_hodgson)
  run("unlinked", unlinked, :weighted_delay, :unfinished_search)
  run(
    "one duration",
    unlinked.map(job => Job { ..job, duration: 50 }),
    :weighted_delay,
    :unfinished_search,
  )
  run(
    "one weight",
    unlinked.map(job => Job { ..job, weight: 1 }),
    :weighted_delay,
    :unfinished_search,
  )

  run(
    "one due time",
    unlinked.map(job => Job { ..job, due: count * 25 }),
    :weighted_delay,
    :unfinished_search,
  )

  fixed = between_fixed_jobs(make_jobs(count / 4, :unlinked))
  run("fixed ends", fixed, :late_jobs, :moore_hodgson)
  run("fixed ends", fixed, :weighted_delay, :unfinished_search)

  for links in [Links.comb, :tree, :fan_in] {
    overdue = make_jobs(count, links).map(job => Job { ..job, due: 0 })
    run("overdue {links.name}", overdue, :weighted_delay, :series_parallel)
  }

  tangle = make_jobs(count, :tangle)
  run("tangle", tangle, :worst_lateness, :earliest_due_first)
  run("tangle", tangle, :late_jobs, :unfinished_search)
  run("tangle", tangle, :weighted_delay, :unfinished_search)
  run("chain", make_jobs(count, :chain), :late_jobs, :only_order)
}
