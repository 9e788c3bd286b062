// Orders jobs on one resource to minimize late jobs, worst lateness or weighted delay.

pub module

import ./budget
import ./choice
import ./input
import ./method
import ./plan
import ./solving

pub type Steps = budget.Steps

pub type Job = input.Job
pub type Goal = input.Goal
pub type Refusal = input.Refusal
pub type Method = method.Method
pub type Plan = plan.Plan
pub type Slot = plan.Slot

// Enough for about a second of searching, or longer on a very long list.
pub const default_budget = budget.default_budget

// Returns the best order that it finds for the goal, of those that have every firm job on time, and
// the plan says whether it's optimal. The budget limits the steps of work, where a step is about
// one look at one job. Rules that take about as long as a sort don't count against it.
// Steps beyond the default are only spent if it gives no optimal plan, and never add to the cost.
pub fn solve(jobs: [Job], goal: Goal, budget: Steps = default_budget) -> Plan fails Refusal {
  // A list is only refused for a fault in it. Finding a cycle is left to the graph library.
  claim if input.is_well_formed(jobs, goal, 0) {
    succeeds or fails :cycle(_) | :overbooked(_, _)
  } else {
    fails
  }

  claim if succeeds {
    plan.has_exactly(result.slots, jobs) and result.goal == goal and result.start == 0
  }

  claim if succeeds {
    any choice.find_order(asked, _) returned found {
      asked.goal == goal and found.method == result.method
    }
  }

  // No Plan has a firm job late, and a list is only overbooked if every order would.
  claim if fails :overbooked(_, _) { not plan.can_be_planned(jobs, 0) }

  // No plan of these jobs has a smaller worst lateness.
  claim if succeeds and goal is :worst_lateness {
    result.is_optimal() and every other: Plan {
      if plan.has_exactly(other.slots, jobs) and other.start == 0 and other.goal == goal {
        result.cost <= other.cost
      }
    }
  }

  claim before choice.find_order(_, given) { given.left == budget }
  claim choice.find_order.calls.size <= 1

  solving.solve_from(0, jobs, goal, budget)
}
