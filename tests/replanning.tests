// Planning again as the day goes on.
import deadlines { Goal, Job, Plan, solve }
import random
import ./days { Report, promised_job, random_report }
import ./lists { job, print_shop, random_jobs, with_firm, with_promises }
import ./model { counted_from, least_cost, overbooking, unfinished }

fn morning() -> Plan {
  solve(with_firm(print_shop(), ["banner", "menus"]), :weighted_delay)
}

fn finishes(plan: Plan) -> List<(Text, Int)> {
  plan.slots.map(slot => (slot.job.name, slot.finish))
}

test "a promise that's added as firm outlasts a new plan" {
  firm = each(true, false)
  var plan = solve(print_shop(), :weighted_delay)
  expect plan.start == 0 and plan.promise(60) == 150
  plan.add(Job { name: "posters", duration: 60, due: 150, firm })
  plan.replan(0)
  expect finishes(plan).has(("posters", if firm { 150 } else { 200 }))
  expect plan.is_optimal() and plan.cost == if firm { 140 } else { 130 }
}

test "the rest starts now, and so do promises" {
  var plan = morning()
  plan.replan(55, done: ["banner"])
  expect finishes(plan) == [("menus", 80), ("thesis", 110), ("binding", 125), ("flyers", 145)]
  expect plan.cost == 415 and plan.is_optimal() and plan.start == 55 and plan.slots[0].start == 55
  expect plan.promise(15) == 70 and plan.promise(16) == 96
}

test "a promise that can no longer be kept has to be released" {
  var plan = morning()
  expect plan.replan(75, done: ["banner"]) fails :overbooked(["menus"], 5)
  expect plan == morning()

  plan.replan(75, done: ["banner"], release: ["menus"])
  expect finishes(plan) == [("thesis", 105), ("binding", 120), ("menus", 145), ("flyers", 165)]
  expect plan.cost == 505 and plan.start == 75 and not plan.slots.any(slot => slot.job.firm)
}

test "the clock only goes forward, and finished jobs are forgotten" {
  var plan = morning()
  plan.replan(55, done: ["banner"])
  expect plan.replan(54) fails :before_start(55)
  expect plan.replan(60, done: ["banner"]) fails :unknown_job("banner")
  expect plan.replan(60, done: ["binding"]) fails :out_of_order("binding")
  expect plan.promise(1, after: ["banner"]) fails :unknown_predecessor("banner")

  plan.replan(150, done: ["binding", "thesis", "flyers", "menus"])
  expect plan.slots.is_empty() and plan.cost == 0 and plan.promise(10) == 160
  plan.add(job("banner", 10, 160))
  expect finishes(plan) == [("banner", 160)]
}

test "the refusals come in order, and each names the first fault" {
  var plan = morning()
  plan.add(job("folding", 1, 500, after: ["flyers"]))
  expect plan.replan(-1, ["binding", "y", "x"], ["w"]) fails :before_start(0)
  expect plan.replan(99, ["binding", "y", "x"], ["w"]) fails :unknown_job("y")
  expect plan.replan(99, ["binding"], ["menus", "w", "v"]) fails :unknown_job("w")
  expect plan.replan(99, ["menus", "folding", "binding"]) fails :out_of_order("folding")
  expect plan.replan(Int.max_value()) fails :too_large
}

test "a name given twice counts once, and releasing a loose or finished job does nothing" {
  var plain = morning(), wordy = morning()
  plain.replan(55, ["banner"])
  wordy.replan(55, ["banner", "banner"], ["banner", "flyers", "flyers"])
  expect wordy == plain
}

test "planning again has a budget of its own" {
  var plan = morning()
  plan.replan(55, ["banner"], budget: 0)
  expect plan.method == :unfinished_search
  plan.replan(55)
  expect plan.method == :finished_search
}

test "the refusals of planning again read as sentences" {
  expect "{deadlines.Refusal.before_start(55)}" == "the plan can't go back before its start, 55"
  expect "{deadlines.Refusal.unknown_job("a")}" == "the plan has no job named a"
  expect "{deadlines.Refusal.out_of_order("a")}"
    == "a can't be done, since it waits for a job that isn't"
}

test "each plan of a day is the best for what's left, or is refused and changes nothing" (
  seed: Int,
  goal: Goal,
) {
  var rng = random.new(seed)
  loose = random_jobs(edit rng, 7, 0.2)
  var jobs = with_promises(edit rng, loose), plan = solve(jobs, goal)
  for round in 0..10 {
    Report { now, done: in_order, release } = random_report(edit rng, plan, jobs, done_chance: 0.2)
    done = in_order.reversed()  // A job may be named before those that it waits for.
    left = unfinished(jobs, done, release)
    from_now = counted_from(now, left)
    if overbooking(from_now) is some(expected) {
      before = copy plan
      expect plan.replan(now, done, release) fails :overbooked(names, short_by)
        and (names, short_by) == expected
      expect plan == before
      continue
    }

    plan.replan(now, done, release)
    jobs = left
    expect plan.slots.map(slot => slot.job).sorted_by(j => j.name) == jobs.sorted_by(j => j.name)
    expect plan.start == now and plan.is_optimal() and plan.cost == least_cost(from_now, goal)

    if jobs.size < 8 {
      jobs.push(promised_job(edit rng, plan, "new {round}", firm_chance: 0.5))
      plan.add(jobs[jobs.size - 1])
    }
  }
}
