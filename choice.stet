// Chooses a method by the problem's shape.
import ./method { Solution }
import ./methods/backward
import ./methods/due_order
import ./methods/moore_hodgson
import ./problem { Problem }

pub fn find_order(problem: Problem) -> Solution {
  by_due = due_order.earliest_due_first(problem)
  if problem.goal is :worst_lateness or problem.cost(by_due) == 0 {
    return Solution { order: by_due, method: :earliest_due_first }
  }

  // A task that costs nothing when it's last is last in some best order (Elmaghraby 1968). Setting
  // those aside makes the problem smaller, and keeps them from hiding the shape of the rest.
  tail = backward.fill_from_end(problem, free_until(problem))
  head = problem.all_except(tail)
  found = find_core_order(problem.only(head))
  Solution { order: found.order.map(task => head[task]) + tail, method: found.method }
}

// Returns the last time at which each task can finish at no cost.
fn free_until(problem: Problem) -> List<Int> {
  List.filled_by(problem.tasks.size, task => {
    if problem.penalty(task, problem.end) == 0 { problem.end } else { problem.tasks[task].due }
  })
}

fn find_core_order(problem: Problem) -> Solution {
  if problem.goal is :late_jobs {
    // Precedence only takes orders away, so an order that's best without it, and keeps it, is best.
    order = moore_hodgson.fewest_late(problem)
    if problem.allows(order) { return Solution { order, method: :moore_hodgson } }
  }

  Solution { order: due_order.earliest_due_first(problem), method: :unfinished_search }
}
