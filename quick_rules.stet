// The exact rules for late jobs and weighted delay that take about as long as a sort, and so need
// no budget.
import ./method { Method, Solution, if_allowed }
import ./methods/moore_hodgson
import ./methods/ratio
import ./methods/series_parallel
import ./problem { Problem }

// Returns the order of the first rule that fits.
pub fn find_order(problem: Problem) -> Solution? {
  proved require problem.goal is not :worst_lateness

  // An order only gets a method's name if it's that method's answer, on a shape where it's exact.
  claim if result is some(Solution { order, method }) {
    match method {
      :only_order => order == range_list(0, problem.tasks.size)
        and every task in 1..problem.tasks.size { problem.is_linked(task - 1, task) }
      :moore_hodgson => problem.goal is :late_jobs
        and order == moore_hodgson.fewest_late(problem)
        and problem.allows(order)
      :smith_ratio => problem.goal is :weighted_delay
        and order == ratio.densest_first(problem)
        and ratio.is_never_early(problem, order)
        and problem.allows(order)
      :agreeable_order => problem.goal is :weighted_delay
        and ratio.agreeable_order(problem) == order
        and problem.allows(order)
      :series_parallel => problem.goal is :weighted_delay
        and series_parallel.least_weighted_finish(problem) == order
        and ratio.is_never_early(problem, order)
        and problem.allows(order)
      else => false
    }
  }

  exact = if problem.goal is :late_jobs { late_jobs_rule(problem) } else { delay_rule(problem) }
  exact else only_order(problem)
}

// A task that others wait for may be on time in every order, and then its weight only hides the
// shape. This tries the rules without such weights.
pub fn without_idle_weights(problem: Problem) -> Solution? {
  proved require problem.goal is not :worst_lateness
  claim if result is some(solution) {
    any find_order(lighter) returned some(found) {
      found == solution and lighter.goal == problem.goal
    }
  }

  if problem.goal is not :weighted_delay or not problem.has_precedence() { return none }
  lighter = problem.finishing_by(try series_parallel.latest_finishes(problem))
  if lighter.tasks == problem.tasks { none } else { find_order(lighter) }
}

fn late_jobs_rule(problem: Problem) -> Solution? {
  if_allowed(problem, moore_hodgson.fewest_late(problem), :moore_hodgson)
}

fn delay_rule(problem: Problem) -> Solution? {
  if_never_early(problem, ratio.densest_first(problem), :smith_ratio)
    else if_allowed(problem, ratio.agreeable_order(problem), :agreeable_order)
    else if_never_early(problem, series_parallel.least_weighted_finish(problem), :series_parallel)
}

// For an order with the least weighted sum of finish times, which only then has the least delay.
fn if_never_early(problem: Problem, take order: List<Int>?, method: Method) -> Solution? {
  if ratio.is_never_early(problem, try order) { if_allowed(problem, order, method) } else { none }
}

fn only_order(problem: Problem) -> Solution? {
  order = problem.all_tasks()
  is_chain = order.all(task => task == 0 or problem.is_linked(task - 1, task))
  if is_chain { Solution { order, method: :only_order } } else { none }
}
