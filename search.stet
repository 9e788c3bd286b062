// The search for problems that no exact rule fits.
import ./budget { Budget }
import ./method { Solution }
import ./methods/backward
import ./methods/branch_and_bound
import ./methods/due_order
import ./methods/local_search
import ./methods/moore_hodgson
import ./methods/ratio
import ./problem { Problem }

const warm_up_passes = 100

// It starts from the `known` order, or else from a guess.
pub fn find_order(problem: Problem, edit budget: Budget, known: [Int]? = none) -> Solution {
  claim budget.left <= old budget.left
  claim result.method is :finished_search | :unfinished_search
  claim if result.method.is_optimal {
    any branch_and_bound.find_order(_, _, _, _) returned found { found == result }
  }

  // The better the order that the exhaustive search starts from, the more it can skip.
  count = problem.tasks.size
  warm_up = Int(min(i128(count) * count * warm_up_passes, budget.left / 3))
  guess = copy known else first_guess(problem)
  good = budget.lend(warm_up, (edit share) => local_search.improve(problem, guess, edit share))
  found = budget.lend(
    budget.left / 3 * 2,
    (edit share) => branch_and_bound.find_order(problem, good, edit share),
  )
  if found.method.is_optimal { return found }

  Solution {
    order: local_search.improve(problem, found.order, edit budget),
    method: :unfinished_search,
  }
}

// This takes about as long as a sort, so even a budget of 0 gets it.
fn first_guess(problem: Problem) -> List<Int> {
  var guides: List<List<Int>> = []
  if problem.goal is :late_jobs {
    // Moore and Hodgson's choice suits a few links. With many, it's better to give up long tasks.
    guides.push(moore_hodgson.fewest_late(problem))
    guides.push(problem.order_by(task => problem.tasks[task].duration))
  } else {
    guides.push(ratio.densest_first(problem))
  }

  var best = due_order.keeping_firm(problem)
  for guide in guides {
    guess = backward.guess_from_end(problem, guide)
    if problem.cost(guess) < problem.cost(best) { best = guess }
  }

  best
}
