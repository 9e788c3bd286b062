// Answers that follow from the rules, but that a caller might not expect.
import deadlines { Job, solve }
import ./lists { job, with_firm }

test "releasing one of the jobs that are named can be enough, and keeps more promises" {
  names = List.filled_by(10, at => "j{at}")
  jobs = with_firm(names.map(name => job(name, 10, 100)), names) + [job("rush", 50, 50, 100)]
  var one = solve(jobs, :weighted_delay), all = copy one
  expect one.replan(1) fails :overbooked(named, 1) and named == names

  released = names[each(0..10)]
  one.replan(1, release: [released])
  expect one.slots.count(slot => slot.job.firm and not slot.is_late()) == 9
  expect one.cost == 9151 and one.is_optimal()

  all.replan(1, release: names)
  expect all.slots.count(slot => names.has(slot.job.name) and slot.is_late()) == 6
  expect all.cost == 256 and all.is_optimal()
}

test "a job that's under way counts as not begun" {
  jobs = with_firm([job("banner", 50, 60), job("cards", 10, 100)], ["banner"])
  var plan = solve(jobs, :late_jobs)
  expect plan.replan(20) fails :overbooked(["banner"], 10)

  plan.replan(50, done: ["banner"])
  expect plan.slots.map(slot => (slot.job.name, slot.start, slot.finish)) == [("cards", 50, 60)]
  expect plan.cost == 0 and plan.promise(15) == 65
}

test "a promise reserves nothing" {
  var plan = solve([job("a", 3, 5), job("b", 4, 10)], :late_jobs)
  expect plan.promise(2) == 2 and plan.promise(2) == 2
  plan.add(job("x", 2, 2))
  expect plan.order() == ["x", "a", "b"]
  expect plan.add(job("y", 2, 2)) fails :too_soon(11)
}

test "a promise may hold up a late job by any amount" {
  var plan = solve([job("a", 10, 9, 100)], :weighted_delay)
  expect plan.promise(1000) == 1000
  plan.add(job("new", 1000, 1000))
  expect plan.order() == ["new", "a"] and plan.slots[1].lateness == 1001 and plan.cost == 100_100
}

test "names are compared and sorted by their bytes" {
  names: List<Text> = ["b", "a2", "B", "a10"]
  jobs = with_firm(names.map(name => job(name, 10, 30)), names)
  expect solve(jobs, :weighted_delay) fails :overbooked(["B", "a10", "a2", "b"], 10)

  misspelled = [job("bind", 1, 9, after: ["Print"]), job("print", 1, 9)]
  expect solve(misspelled, :weighted_delay) fails refusal
    and "{refusal}" == "a job waits for Print, but no job has that name"
}

test "one duration with one due time goes to the assignment if no quick rule fits" {
  jobs = [job("a", 10, 20, 5), job("b", 10, 20, 3), job("c", 10, 20, 1)]
  loose = solve(jobs, :weighted_delay)
  expect loose.cost == 10 and loose.method == :agreeable_order

  firm = solve(with_firm(jobs, ["c"]), :weighted_delay)
  expect firm.order()[2] == "b" and firm.cost == 30 and firm.method == :assignment
}

test "for late jobs, weight makes no difference" {
  jobs = [job("long", 5, 5, 1000), job("a", 2, 6, 0), job("b", 2, 6, 0)]
  counted = solve(jobs, :late_jobs)
  expect counted.order() == ["a", "b", "long"] and counted.cost == 1

  weighed = solve(jobs, :weighted_delay)
  expect weighed.order() == ["long", "a", "b"] and weighed.cost == 0
}
