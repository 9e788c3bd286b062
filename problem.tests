fn job(name: Str, after: [Text] = []) -> Job { Job { name, duration: 1, due: 0, after } }

test "predecessors are moved ahead, and a repeated one counts once" {
  problem = Problem([job("bind", ["print", "print"]), job("print"), job("mail")], :late_jobs)
  expect problem.tasks.map(task => task.job) == [1, 0, 2]
  expect problem.predecessors == [[], [0], []] and problem.successors == [[1], [], []]
  expect problem.end == 3
}

test "a list that can't be scheduled is refused, with the names at fault" {
  expect Problem([job("a"), job("a")], :late_jobs) fails :duplicate_name("a")
  expect Problem([job("a", ["b"])], :late_jobs) fails :unknown_predecessor("b")
  expect Problem([job("a", ["a"])], :late_jobs) fails :cycle(["a"])
  expect Problem([job("a", ["b"]), job("b", ["c"]), job("c", ["b"])], :late_jobs) fails :cycle([
    "b", "c",
  ])
  expect Problem([Job { ..job("a"), duration: -1 }], :late_jobs) fails :negative_duration("a")
  expect Problem([Job { ..job("a"), weight: -1 }], :late_jobs) fails :negative_weight("a")
}

test "a list is refused as a cycle just if it has one, and each job named waits for the next" (
  links: [(u8, u8); 6],
) {
  var jobs = List.filled_by(6, at => job("j{at}"))
  for (later, earlier) in links { jobs[later % 6].after.push("j{earlier % 6}") }

  var done = Set<Text>()
  for _ in jobs {
    for next in jobs {
      if next.after.all(name => done.has(name)) { done.add(next.name) }
    }
  }

  if done.size == jobs.size {
    expect Problem(jobs, :late_jobs) succeeds
  } else {
    expect Problem(jobs, :late_jobs) fails :cycle(names) and is_cycle(jobs, names)
  }
}

fn is_cycle(jobs: [Job], names: [Text]) -> Bool {
  not names.is_empty() and List.filled_by(names.size, at => at).all(at => {
    jobs.any(one => one.name == names[at] and one.after.has(names[(at + 1) % names.size]))
  })
}

test "numbers that could overflow are refused" {
  most = Int.max_value()
  expect Problem([Job { ..job("a"), duration: most }], :late_jobs) succeeds
  expect Problem([Job { ..job("a"), duration: most }, job("b")], :late_jobs) fails :too_large
  expect Problem([Job { ..job("a"), due: -most }], :late_jobs) fails :too_large

  heavy = [Job { ..job("a"), weight: most / 2 }, job("b")]
  expect Problem(heavy, :weighted_delay) fails :too_large
  expect Problem(heavy, :late_jobs) succeeds
}

test "a refusal reads as a sentence" {
  expect "{Refusal.cycle(["a", "b"])}" == "these jobs wait for each other: a, b"
}
