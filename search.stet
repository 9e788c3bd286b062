// The search for problems that no exact rule fits.
import ./budget { Budget }
import ./method { Solution }
import ./methods/backward
import ./methods/due_order
import ./methods/local_search
import ./methods/moore_hodgson
import ./methods/ratio
import ./problem { Problem }

pub fn find_order(problem: Problem, edit budget: Budget) -> Solution {
  order = local_search.improve(problem, first_guess(problem), edit budget)
  Solution { order, method: :unfinished_search }
}

// This takes about as long as a sort, so even a budget of 0 gets it.
fn first_guess(problem: Problem) -> List<Int> {
  guide = if problem.goal is :late_jobs {
    moore_hodgson.fewest_late(problem)
  } else {
    ratio.densest_first(problem)
  }

  guess = backward.guess_from_end(problem, guide)
  by_due = due_order.earliest_due_first(problem)
  if problem.cost(guess) < problem.cost(by_due) { guess } else { by_due }
}
