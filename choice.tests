import ./input { Job }
import /tests/model { hundred_due_together }

test "one due time that the budget can't pay for is searched with the whole budget" {
  unit = each(1, 1_000_000_000)
  jobs =
    hundred_due_together().map(j => Job { ..j, duration: j.duration * unit, due: j.due * unit })
  problem = Problem(jobs, :weighted_delay)
  steps = each(0, 1000, 300_000)
  var budget = Budget(steps), alone = Budget(steps)
  expect find_order(problem, edit budget) == search.find_order(problem, edit alone)
  expect budget.left == alone.left
}
