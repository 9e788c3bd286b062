// Numbers near the ends of Int are either refused or solved exactly, and never overflow.
import deadlines { Goal, Job, solve }
import random
import ./lists { random_jobs }
import ./model { can_keep_firm, counted_from, least_cost }

// Scales the times and the weights so that their products come close to the limit.
fn scaled(jobs: [Job], time_bits: Int, weight_bits: Int) -> List<Job> {
  jobs.map(j => Job {
    ..j,
    duration: j.duration << time_bits,
    due: j.due << time_bits,
    weight: j.weight << weight_bits,
  })
}

test "the largest numbers that are accepted get the least cost" (seed: Int, goal: Goal) {
  var rng = random.new(seed)
  for round in 0..8 {
    var small = random_jobs(edit rng, 6, F64(round % 2) * 0.2)
    for edit j in small {
      if round == 2 { j.duration = 3 }
      if round == 4 { j.weight = 1 }
    }

    time_bits = rng.between(0, 54)
    for weight_bits in reverse 0..=min(62 - time_bits, 57) {
      jobs = scaled(small, time_bits, weight_bits)
      plan = solve(jobs, goal) catch :too_large { continue }
      expect plan.is_optimal() and plan.cost == least_cost(jobs, goal)
      break
    }
  }
}

data Numbers { duration: Int, due: Int, weight: Int, is_linked: Bool }

// A negative duration or weight would only be refused, so those lose their sign bits.
fn jobs_with(numbers: [Numbers], firm: [Bool]) -> List<Job> {
  List.filled_by(numbers.size, at => Job {
    name: "j{at}",
    duration: numbers[at].duration & Int.max_value(),
    due: numbers[at].due,
    weight: numbers[at].weight & Int.max_value(),
    after: if numbers[at].is_linked and at > 0 { ["j{at / 2}"] } else { [] },
    firm: firm[at],
  })
}

test "any numbers are solved or refused" (
  numbers: [Numbers; 4],
  goal: Goal,
  extra: Int,
  extra_weight: Int,
) {
  jobs = jobs_with(numbers, firm: [false; 4])
  var plan = solve(jobs, goal) catch :too_large { return }
  expect plan.is_optimal() and plan.cost == least_cost(jobs, goal)

  duration = extra & Int.max_value()
  due = plan.promise(duration) catch :too_large { return }
  plan.add(Job { name: "new", duration, due, weight: extra_weight & Int.max_value() })
}

test "any numbers are solved or refused with firm jobs too, and planned again at any time" (
  numbers: [Numbers; 4],
  firm: [Bool; 4],
  goal: Goal,
  time: Int,
) {
  jobs = jobs_with(numbers, firm)
  var plan = solve(jobs, goal) catch refusal {
    expect refusal is :too_large or (refusal is :overbooked(_, _) and not can_keep_firm(jobs))
    return
  }

  expect plan.is_optimal() and plan.cost == least_cost(jobs, goal)

  now = time & Int.max_value()
  plan.replan(now) catch refusal {
    expect refusal is :too_large
      or (refusal is :overbooked(_, _) and not can_keep_firm(counted_from(now, jobs)))
    return
  }

  expect plan.is_optimal() and plan.cost == least_cost(counted_from(now, jobs), goal)
}

test "no time is promised for a job that would make the cost too large" {
  jobs = [Job { name: "heavy", duration: 1, due: 0, weight: 1 << 40 }]
  var plan = solve(jobs, :weighted_delay)
  expect plan.promise(1 << 30) fails :too_large
  expect plan.add(Job { name: "new", duration: 1 << 30, due: 1 << 30 }) fails :too_large
  expect solve(jobs, :late_jobs).promise(1 << 30) == 1 << 30

  longest = (1 << 23) - 2
  expect plan.promise(longest + 1) fails :too_large
  plan.add(Job { name: "new", duration: longest, due: plan.promise(longest) })
  expect plan.cost == (longest + 1) << 40
}

test "a promise is kept however heavy its job is, and so is the next one" {
  var plan = solve([Job { name: "late", duration: 3, due: 0 }], :weighted_delay)
  for name in ["x", "y"] {
    plan.add(Job { name, duration: 2, due: plan.promise(2), weight: Int.max_value() })
  }

  expect plan.order() == ["x", "y", "late"] and plan.cost == 7
}

test "jobs that can't be late are never too heavy" {
  most = Int.max_value()
  jobs = [
    Job { name: "a", duration: 1, due: 50, weight: most },
    Job { name: "b", duration: 8, due: 50, weight: most, after: ["a"] },
    Job { name: "overdue", duration: 2, due: 0, after: ["b"] },
    Job { name: "other", duration: 3, due: 0 },
  ]

  plan = solve(jobs, :weighted_delay)
  expect plan.is_optimal() and plan.cost == 3 + 14
}

test "times at both ends of Int" {
  most = Int.max_value()
  jobs = [
    Job { name: "long", duration: most - 2, due: 0, weight: 0 },
    Job { name: "someday", duration: 1, due: most, after: ["long"] },
    Job { name: "soon", duration: 1, due: 1 },
  ]

  goal = each(Goal.all)
  expect solve(jobs, goal).cost == least_cost(jobs, goal)
  expect solve([Job { name: "ancient", duration: 0, due: -most }], :worst_lateness).cost == most
}

test "carrying on is compared, even if it would cost the largest Int" {
  var plan = solve([Job { name: "first", duration: 10, due: 100 }], :weighted_delay)
  plan.add(Job { name: "heavy", duration: 1, due: 11, weight: Int.max_value() })
  expect plan.order() == ["first", "heavy"]
  expect plan.replan(2) fails :too_large
  plan.replan(1)
  expect plan.order() == ["heavy", "first"] and plan.cost == 0
}
