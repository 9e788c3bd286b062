// Takes a list of jobs to a plan, for `solve` and for planning again.
import ./budget { Budget, Steps }
import ./choice
import ./firm
import ./input { Goal, Job, Refusal, is_well_formed }
import ./plan { Plan, can_be_planned, has_exactly, make_plan }
import ./problem { Problem }
import ./proofs/any_plan
import ./proofs/worst_lateness

// Solves the jobs as work that begins at `start`.
pub fn solve_from(start: Int, jobs: [Job], goal: Goal, budget: Steps) -> Plan fails Refusal {
  proved require start >= 0
  claim if is_well_formed(jobs, goal, start) {
    succeeds or fails :cycle(_) | :overbooked(_, _)
  } else {
    fails
  }

  claim if succeeds {
    has_exactly(result.slots, jobs) and result.goal == goal and result.start == start
  }

  claim if succeeds {
    any choice.find_order(asked, _) returned found {
      asked.goal == goal and found.method == result.method
    }
  }

  claim if succeeds {
    every slot in result.slots { jobs.has(slot.job) }
  }

  claim if fails :overbooked(_, _) { not can_be_planned(jobs, start) }

  claim if succeeds and goal is :worst_lateness {
    result.is_optimal() and every other: Plan {
      if has_exactly(other.slots, jobs) and other.start == start and other.goal == goal {
        result.cost <= other.cost
      }
    }
  }

  claim before choice.find_order(_, given) { given.left == budget }
  claim choice.find_order.calls.size <= 1

  whole = Problem(jobs, goal, start)
  proof any_plan.none_is_overbooked(jobs, whole)
  firm.check_not_overbooked(jobs, whole)
  var steps = Budget(budget)
  found = choice.find_order(whole, edit steps)
  made = make_plan(jobs, found.order.map(task => whole.tasks[task].job), start, goal, found.method)
  proof if goal is :worst_lateness { worst_lateness.is_least(jobs, whole, found.order, made) }
  made
}
