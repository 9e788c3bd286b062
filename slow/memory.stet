// Checks that a generous budget takes at most 500 MB more than a budget of 0. It takes about 15
// minutes, and asks Linux for the process's peak.
import deadlines { Goal, Job, Steps, solve }
import io
import random
import /tests/numbered { numbered, scattered }

const most_extra_bytes = 500_000_000

fn peak_bytes() -> Int {
  status = io.read("/proc/self/status").utf8_lossy()
  line = status.lines().first_where(each => each.starts_with("VmHWM:")) else panic("no peak")
  1024 * (line.words().get(1)?.to_int() else panic("the peak is a number of KiB"))
}

fn check(label: Str, jobs: [Job], goal: Goal, budget: Steps, baseline: Int) {
  plan = solve(jobs, goal, budget)
  extra = peak_bytes() - baseline
  Console.print("{label}: {plan.method.name}, and the peak so far is {extra / 1_000_000} MB more")
  if extra > most_extra_bytes { panic("a generous budget took too much memory") }
}

fn main() {
  // The decomposition keeps finding new parts of this list.
  one_weight = numbered(1000, i => {
    Job { name: "j{i}", duration: scattered(i), due: 20_000 + 413 * i % 10_000 }
  })

  // The search keeps finding new sets of this one, and each has a bit for every job.
  var rng = random.new(1)
  linked = List.filled_by(5000, at => Job {
    name: "job {at}",
    duration: rng.between(1, 100),
    due: rng.below(150_000),
    after: if at > 0 and rng.chance(0.5) { ["job {at - 1}"] } else { [] },
  })

  _ = solve(one_weight, :weighted_delay, budget: 0)
  _ = solve(linked, :late_jobs, budget: 0)
  baseline = peak_bytes()
  check("one weight", one_weight, :weighted_delay, 15_000_000_000, baseline)
  check("linked", linked, :late_jobs, 100_000_000_000, baseline)
}
