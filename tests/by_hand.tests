// A plan for late jobs costs no more than the order by hand, whatever the budget.
import deadlines { Job, default_budget, solve }
import random
import ./lists { after_setup, job, random_jobs, with_firm, with_promises, with_some_ends }
import ./model { cost_as_listed, counted_from }
import ./numbered { like_pairs }

fn books_after_proofs() -> List<Job> {
  [
    job("proofs", 10, 5),
    job("books", 10, 20, after: ["proofs"]),
    job("a", 10, 10),
    job("b", 10, 20),
    job("c", 10, 30),
  ]
}

test "most of a list of like pairs is on time, with no budget" {
  expect solve(like_pairs(20), :late_jobs, budget: 0).cost <= 7
  expect solve(like_pairs(100), :late_jobs, budget: 0).cost <= 31
}

test "an overdue job that has to be first doesn't put all the others off" {
  jobs = after_setup(job("setup", 5, 0), counted_from(-5, like_pairs(100)))
  expect solve(jobs, :late_jobs, budget: 0).cost <= 1 + 31
}

test "the search still finds a better order than by hand" {
  plan = solve(like_pairs(20), :late_jobs)
  expect plan.cost == 6 and plan.is_optimal()
}

test "a job that's late anyway is put off, with the one that waits for it" {
  expect solve(books_after_proofs(), :late_jobs, budget: 0).cost == 2
}

test "a firm job isn't put off, and nor is what it waits for" {
  budget = each(0, 100, default_budget, Int.max_value())
  plan = solve(with_firm(books_after_proofs(), ["books"]), :late_jobs, budget)
  expect plan.order()[..2] == ["proofs", "books"]
  expect budget < default_budget or (plan.cost == 3 and plan.is_optimal())
}

// How many jobs the order by hand has late, or none if one of them is firm.
fn late_by_hand(jobs: [Job]) -> Int? {
  var kept = List<Job>(), put_off = List<Job>()
  for slot in solve(jobs, :worst_lateness).slots {
    next = slot.job
    is_late = kept.sum(j => j.duration) + next.duration > next.due
    if is_late or put_off.any(j => next.after.has(j.name)) {
      put_off.push(next)
    } else {
      kept.push(next)
    }
  }

  cost_as_listed(kept + put_off, :late_jobs)
}

// A job that has to be last changes the order for worst lateness, but is no part of what's
// searched.
fn crowded_jobs(edit rng: random.Rng) -> List<Job> {
  count = rng.between(3, 30)
  rest = random_jobs(edit rng, count, F64(rng.between(1, 3)) / F64(count))
  jobs = with_some_ends(edit rng, rest, setup_chance: 0.3, ship_chance: 0.5, longest: 4)
  if rng.chance(0.3) { with_promises(edit rng, jobs) } else { jobs }
}

test "no plan has more jobs late than by hand, whatever the budget" (seed: Int) {
  var rng = random.new(seed)
  for _ in 0..20 {
    jobs = crowded_jobs(edit rng)
    budget = rng.below(3) * rng.below(2000)
    var plan = solve(jobs, :late_jobs, budget)
    if late_by_hand(jobs) is some(late) { expect plan.cost <= late }

    now = rng.below(20)
    left = counted_from(now, plan.slots.map(slot => slot.job))
    plan.replan(now, budget: budget) catch :overbooked(_, _) { continue }
    if late_by_hand(left) is some(late) { expect plan.cost <= late }
  }
}
