// What happens to a plan as a day goes on, drawn at random.
import deadlines { Job, Plan }
import random

// What a caller tells `replan`.
pub data Report { now: Int, done: List<Text>, release: List<Text> }

// Each of the plan's `jobs` is done with this chance, if all that it waits for is done and listed
// before it.
pub fn random_report(edit rng: random.Rng, plan: Plan, jobs: [Job], done_chance: F64) -> Report {
  now = plan.start + rng.below(8)
  release = rng.sample(plan.order(), rng.below(2))
  var done = List<Text>()
  for j in jobs {
    if rng.chance(done_chance) and j.after.all(name => done.has(name)) { done.push(j.name) }
  }

  Report { now, done, release }
}

// A new job that's due no sooner than the plan can promise it.
pub fn promised_job(edit rng: random.Rng, plan: Plan, name: Str, firm_chance: F64) -> Job {
  duration = rng.below(8)
  Job { name, duration, due: plan.promise(duration) + rng.below(20), firm: rng.chance(firm_chance) }
}
