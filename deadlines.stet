// Orders jobs on one resource to minimize late jobs, worst lateness or weighted delay.

pub module

import ./choice
import ./input
import ./method
import ./plan
import ./problem { Problem }

pub type Job = input.Job
pub type Goal = input.Goal
pub type Refusal = input.Refusal
pub type Method = method.Method
pub type Plan = plan.Plan
pub type Slot = plan.Slot

// Returns the best order that it finds for the goal.
pub fn solve(jobs: [Job], goal: Goal) -> Plan fails Refusal {
  claim if succeeds { plan.has_exactly(result.slots, jobs) and result.goal == goal }

  whole = Problem(jobs, goal)
  found = choice.find_order(whole)
  plan.make_plan(jobs, found.order.map(task => whole.tasks[task].job), goal, found.method)
}
