import sim
import tasks

const booklet: List<Job> = [
  Job { name: "print", duration: 4, due: 4 },
  Job { name: "bind", duration: 2, due: 5, weight: 3, after: ["print"] },
  Job { name: "mail", duration: 1, due: 3, weight: 2 },
]

fn plan_of(order: [Int], goal: Goal = :late_jobs) -> Plan {
  make_plan(booklet, order, 0, goal, :unfinished_search)
}

test "jobs run back to back, and one that ends at its due time is on time" {
  plan = plan_of([0, 1, 2])
  expect plan.order() == ["print", "bind", "mail"]
  expect plan.slots.map(slot => (slot.start, slot.finish)) == [(0, 4), (4, 6), (6, 7)]
  expect plan.slots.map(slot => slot.lateness) == [0, 1, 4]
  expect plan.slots.map(slot => slot.is_late()) == [false, true, true]
}

test "each goal has its own cost" {
  expect plan_of([2, 0, 1], :late_jobs).cost == 2
  expect plan_of([0, 1, 2], :worst_lateness).cost == 4
  expect plan_of([2, 0, 1], :weighted_delay).cost == 1 + 3 * 2
}

test "a plan of no jobs costs nothing" {
  expect make_plan([], [], 0, each(Goal.all), :unfinished_search).cost == 0
}

test "a wrong order never becomes a plan" {
  sim.allow_panics(4)
  expect tasks.isolated(() => plan_of([1, 0, 2]).cost) fails tasks.StopReport { .. }
  expect tasks.isolated(() => plan_of([0, 1]).cost) fails tasks.StopReport { .. }
  expect tasks.isolated(() => plan_of([0, 1, 1]).cost) fails tasks.StopReport { .. }

  all_firm = booklet.map(job => Job { ..job, firm: true })
  expect tasks.isolated(() => {
    make_plan(all_firm, [0, 1, 2], 0, :late_jobs, :unfinished_search).cost
  }) fails tasks.StopReport { .. }
}
