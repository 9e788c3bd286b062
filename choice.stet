// Chooses a method by the problem's shape.
import ./method { Solution }
import ./methods/due_order
import ./problem { Problem }

pub fn find_order(problem: Problem) -> Solution {
  order = due_order.earliest_due_first(problem)
  if problem.goal is :worst_lateness { return Solution { order, method: :earliest_due_first } }
  Solution { order, method: :unfinished_search }
}
