// A list is refused if its firm jobs can't all be on time.
import deadlines { Goal, Job, Refusal, solve }
import random
import ./lists { job, print_shop, random_jobs, with_firm }
import ./model { can_keep_firm, overbooking }

test "the earliest firm due time that can't be met is the one that's reported" {
  goal = each(Goal.all)
  three = with_firm(print_shop(), ["banner", "binding", "menus"])
  expect solve(three, goal) fails :overbooked(["banner", "binding"], 25)

  five = with_firm(three, ["flyers", "thesis"])
  expect solve(five, goal) fails :overbooked(["banner", "flyers"], 10)
}

test "all the firm jobs that are due at that time count, and no later one is named" {
  jobs = [job("c", 6, 5), job("b", 1, 5, after: ["d"]), job("a", 0, 2), job("d", 3, 50)]
  expect solve(with_firm(jobs, ["a", "b", "c", "d"]), :late_jobs) fails :overbooked(
    ["a", "b", "c"],
    5,
  )
}

test "a firm job whose time has passed is overbooked, even if it takes no time" {
  expect solve(with_firm([job("a", 0, -3, 0)], ["a"]), each(Goal.all)) fails :overbooked(["a"], 3)
}

test "the other refusals come first" {
  hopeless = with_firm([job("a", 5, 1)], ["a"])
  expect solve(hopeless + [job("a", 1, 9)], :late_jobs) fails :duplicate_name("a")
  expect solve(hopeless + [job("b", -1, 9)], :late_jobs) fails :negative_duration("b")
  expect solve(hopeless + [job("b", 1, 9, -1)], :late_jobs) fails :negative_weight("b")
  expect solve(hopeless + [job("b", 1, 9, 1, ["c"])], :late_jobs) fails :unknown_predecessor("c")
  expect solve(hopeless + [job("b", 1, 9, 1, ["b"])], :late_jobs) fails :cycle(["b"])
  expect solve(hopeless + [job("b", Int.max_value(), 9)], :late_jobs) fails :too_large
}

test "the message gives the names and the overrun" {
  expect "{Refusal.overbooked(["a", "b"], 25)}"
    == "these firm jobs, with all that they wait for, overrun by 25: a, b"
}

test "a list is overbooked just if no order keeps its firm jobs on time" (seed: Int, goal: Goal) {
  var rng = random.new(seed)
  for round in 0..24 {
    var jobs = random_jobs(edit rng, round % 8, F64(round % 3) * 0.15)
    for edit j in jobs { j.firm = rng.chance(0.25) }
    expect can_keep_firm(jobs) == (overbooking(jobs) is none)
    if overbooking(jobs) is some(expected) {
      expect solve(jobs, goal, budget: 0) fails :overbooked(names, short_by)
        and (names, short_by) == expected
    } else {
      expect solve(jobs, goal, budget: 0) succeeds
    }
  }
}
