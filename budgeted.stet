// The methods that spend the budget: three exact ones for weighted delay without precedence, and
// the search for any other list.
import ./budget { Budget, default_budget }
import ./method { Solution, if_allowed }
import ./methods/assignment
import ./methods/common_due
import ./methods/decomposition
import ./problem { Problem }
import ./search

pub type ExactMethod = assignment | common_due | decomposition

// Whether a list has this method's shape. One that has several is left to the assignment if that's
// among them, since it's exact whatever is firm.
pub fn fits(exact: ExactMethod, problem: Problem) -> Bool {
  has_shape = match exact {
    :assignment => assignment.applies(problem)
    :common_due => common_due.applies(problem) and not assignment.applies(problem)
    :decomposition => decomposition.applies(problem) and not assignment.applies(problem)
  }

  has_shape and problem.goal is :weighted_delay and not problem.has_precedence()
}

// The methods size their work by their budget, so a larger one can be slower or unluckier. That's
// why a list is first tried with just the default.
pub fn find_order(problem: Problem, edit budget: Budget) -> Solution {
  claim budget.left <= old budget.left

  // More than the default budget only goes on a list that a search has failed to finish.
  claim old budget.left - budget.left <= default_budget
    or any search.find_order(_, _, _) returned found { not found.method.is_optimal }

  claim any exact_or_search(asked, _, _) returned found { asked == problem and found == result }

  // A larger budget first does just what the default does, and stops there if that's optimal.
  claim before exact_or_search(asked, given, known) {
    if exact_or_search.calls.size == 0 {
      asked == problem and known is none and given.left == min(old budget.left, default_budget)
    } else {
      every exact_or_search(_, _, _) returned found { not found.method.is_optimal }
    }
  }

  // Going on never adds to the cost.
  claim every exact_or_search(_, _, _) returned found {
    problem.cost(result.order) <= problem.cost(found.order)
  }

  is_generous = budget.left > default_budget
  usual = budget.lend(default_budget, (edit share) => exact_or_search(problem, edit share, none))
  if usual.method.is_optimal or not is_generous { return usual }
  further = exact_or_search(problem, edit budget, usual.order)
  if problem.cost(further.order) <= problem.cost(usual.order) { further } else { usual }
}

// Tries each exact method for the shape, and then the search, which goes on from any `known` order.
fn exact_or_search(problem: Problem, edit budget: Budget, known: [Int]?) -> Solution {
  claim budget.left <= old budget.left

  // As for the quick rules, an order only gets the name of the method that found it, on its shape.
  claim match result.method {
    :assignment => is_unlinked_delay(problem)
      and (every task in problem.tasks { task.duration == problem.tasks[0].duration })
      and any assignment.cheapest_order(_, _) returned some(order) { order == result.order }
    :decomposition => is_unlinked_delay(problem)
      and (every task in problem.tasks { task.weight == problem.tasks[0].weight })
      and any decomposition.cheapest_order(_, _) returned some(order) { order == result.order }
    :common_due => is_unlinked_delay(problem)
      and (every task in problem.tasks { task.due == problem.tasks[0].due })
      and any common_due.cheapest_order(_, _) returned some(order) { order == result.order }
    :finished_search | :unfinished_search => any search.find_order(_, _, _) returned found {
      found == result
    }
    else => false
  }

  // Only the assignment, the decomposition and an order that has a firm task late can leave the
  // search less than the whole budget.
  claim before search.find_order(_, given, _) {
    fits(:assignment, problem)
      or fits(:decomposition, problem)
      or given.left == old budget.left
      or any common_due.cheapest_order(_, _) returned some(order) { not problem.allows(order) }
  }

  by_assignment(problem, edit budget)
    else by_common_due(problem, edit budget)
    else by_decomposition(problem, edit budget)
    else search.find_order(problem, edit budget, known)
}

// This can run out of steps partway, so half of them are held back for the search.
fn by_assignment(problem: Problem, edit budget: Budget) -> Solution? {
  if not fits(:assignment, problem) { return none }
  order = budget.lend(budget.left / 2, (edit half) => assignment.cheapest_order(problem, edit half))
  Solution { order: try order, method: :assignment }
}

// This spends nothing unless it can finish, so it needs nothing held back.
fn by_common_due(problem: Problem, edit budget: Budget) -> Solution? {
  if not fits(:common_due, problem) { return none }
  if_allowed(problem, common_due.cheapest_order(problem, edit budget), :common_due)
}

// Like the assignment, this only gets half.
fn by_decomposition(problem: Problem, edit budget: Budget) -> Solution? {
  if not fits(:decomposition, problem) { return none }
  order =
    budget.lend(budget.left / 2, (edit half) => decomposition.cheapest_order(problem, edit half))
  if_allowed(problem, order, :decomposition)
}

spec fn is_unlinked_delay(problem: Problem) -> Bool {
  problem.goal is :weighted_delay and every earlier in problem.predecessors { earlier.size == 0 }
}
