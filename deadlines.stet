// Orders jobs on one resource to minimize late jobs, worst lateness or weighted delay.

pub module

import ./budget { Budget }
import ./choice
import ./firm
import ./input
import ./method
import ./plan
import ./problem { Problem }
import ./proofs/worst_lateness

pub type Steps = budget.Steps

pub type Job = input.Job
pub type Goal = input.Goal
pub type Refusal = input.Refusal
pub type Method = method.Method
pub type Plan = plan.Plan
pub type Slot = plan.Slot

// Enough for about a second of searching, or longer on a very long list.
pub const default_budget = 100_000_000

// Returns the best order that it finds for the goal, and the plan says whether it's optimal. The
// budget limits the steps of work, where a step is about one look at one job. Rules that take about
// as long as a sort don't count against it.
pub fn solve(jobs: [Job], goal: Goal, budget: Steps = default_budget) -> Plan fails Refusal {
  // A list is only refused for a fault in it. Finding a cycle is left to the graph library.
  claim if input.is_well_formed(jobs, goal) {
    succeeds or fails :cycle(_) | :overbooked(_, _)
  } else {
    fails
  }

  claim if succeeds { plan.has_exactly(result.slots, jobs) and result.goal == goal }
  claim if succeeds {
    any choice.find_order(asked, _) returned found {
      asked.goal == goal and found.method == result.method
    }
  }

  // No plan of these jobs has a smaller worst lateness.
  claim if succeeds and goal is :worst_lateness {
    result.is_optimal() and every other: Plan {
      if plan.has_exactly(other.slots, jobs) and other.goal == goal { result.cost <= other.cost }
    }
  }

  claim before choice.find_order(_, given) { given.left == budget }
  claim choice.find_order.calls.size <= 1

  whole = Problem(jobs, goal)
  firm.check_not_overbooked(jobs, whole)
  var steps = Budget(budget)
  found = choice.find_order(whole, edit steps)
  made = plan.make_plan(jobs, found.order.map(task => whole.tasks[task].job), goal, found.method)
  proof if goal is :worst_lateness { worst_lateness.is_least(jobs, whole, found.order, made) }
  made
}
