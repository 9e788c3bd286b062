// Chooses a method by the problem's shape.
import ./budget { Budget, default_budget }
import ./method { Solution, if_allowed }
import ./methods/assignment
import ./methods/backward
import ./methods/by_hand
import ./methods/common_due
import ./methods/decomposition
import ./methods/due_order
import ./methods/fixed_ends
import ./problem { Problem }
import ./quick_rules
import ./search

// Taking out a last task can let others be set aside, which can leave a new last task, and so on.
// Each round takes about as long as a sort, and isn't budgeted, so only this many go one by one.
const single_rounds = 3

pub fn find_order(problem: Problem, edit budget: Budget) -> Solution {
  // No method gets steps from anywhere but the caller's budget.
  claim never uses Budget.new except [Budget.lend]
  claim budget.left <= old budget.left

  claim if problem.goal is :worst_lateness {
    result.method is :earliest_due_first
      and due_order.is_by_due_time(problem, result.order)
      and result.order == due_order.keeping_firm(problem)
  } else {
    any order_list(asked, _, _) returned found { asked == problem and found == result }
  }

  if problem.goal is :worst_lateness {
    return Solution { order: due_order.keeping_firm(problem), method: :earliest_due_first }
  }

  order_list(problem, 0, edit budget)
}

// Orders the caller's list, or what's left of one between the tasks that have to be first and last.
fn order_list(problem: Problem, round: Int, edit budget: Budget) -> Solution {
  proved require problem.goal is not :worst_lateness
  claim budget.left <= old budget.left

  // A list that's all on time goes by due time. Any other gets its method's name from its core, or
  // from the rest between its fixed tasks.
  claim if problem.cost(due_order.earliest_due_first(problem)) == 0
      and problem.allows(due_order.earliest_due_first(problem)) {
    result.method is :earliest_due_first and result.order == due_order.earliest_due_first(problem)
  } else {
    (any quick_rules.find_order(core) returned some(found) {
      found.method == result.method and core.goal == problem.goal
    })
      or (any budgeted_order(core, _) returned found {
        found.method == result.method and core.goal == problem.goal
      })
      or any order_between_ends(list, _, _) returned some(found) {
        found.method == result.method and list.goal == problem.goal
      }
  }

  claim if problem.goal is :late_jobs and by_hand.putting_off_late(problem) is some(order) {
    result.method.is_optimal or problem.cost(result.order) <= problem.cost(order)
  }

  // A firm task that weighs nothing can be late at no cost.
  by_due = due_order.earliest_due_first(problem)
  if problem.cost(by_due) == 0 and problem.allows(by_due) {
    return Solution { order: by_due, method: :earliest_due_first }
  }

  // A task that costs nothing when it's last is last in some best order (Elmaghraby 1968). Setting
  // those aside makes the problem smaller, and keeps them from hiding the shape of the rest.
  tail = if round < single_rounds {
    backward.fill_from_end(problem, problem.free_until())
  } else {
    fixed_ends.settled_tail(problem)
  }

  head = problem.all_except(tail)
  core = problem.only(head)
  var found = quick_rules.find_order(core)

  // The whole list's ends go before the core's, since a rule may fit the rest with those still in.
  if found is none and not has_slow_method(core) {
    if order_between_ends(problem, round, edit budget) is some(whole) {
      return or_by_hand(problem, whole)
    }

    found = order_between_ends(core, round, edit budget)
  }

  solution =
    found else quick_rules.without_idle_weights(core) else budgeted_order(core, edit budget)
  order = solution.order.map(task => head[task]) + tail
  or_by_hand(problem, Solution { order, method: solution.method })
}

// The search doesn't start from the order by hand, since it tends to get stuck there. Both a list
// and its rest are compared, since the fixed tasks change what's put off.
fn or_by_hand(problem: Problem, take found: Solution) -> Solution {
  claim result.method == (old found).method
  claim result == old found
    or (not result.method.is_optimal
      and problem.cost(result.order) < problem.cost((old found).order))

  if found.method.is_optimal or problem.goal is not :late_jobs { return found }
  order = by_hand.putting_off_late(problem) else return found
  if problem.cost(order) < problem.cost(found.order) {
    Solution { order, method: found.method }
  } else {
    found
  }
}

// The fixed tasks cost the same in every order, so the best order of the rest is the best of all.
// Returns none if there are no such tasks.
fn order_between_ends(problem: Problem, round: Int, edit budget: Budget) -> Solution? {
  proved require problem.goal is not :worst_lateness
  claim budget.left <= old budget.left
  claim if result is some(solution) {
    any order_list(rest, _, _) returned found {
      found.method == solution.method and rest.goal == problem.goal
    }
  } else {
    budget.left == old budget.left
  }

  ends = try fixed_ends.find(problem)

  // Some rules depend on how ties are broken, so the rest is listed as the caller listed it.
  listed = ends.rest.sorted_by(task => problem.tasks[task].job)
  rest = problem.part(listed, ends.first.sum(task => problem.tasks[task].duration))

  // allow(may-not-terminate): the round after the single ones leaves no fixed task.
  found = order_list(rest, round + 1, edit budget)
  middle = found.order.map(task => listed[rest.tasks[task].job])
  Solution { order: ends.first + middle + ends.last, method: found.method }
}

// The methods size their work by their budget, so a larger one can be slower or unluckier. That's
// why a list is first tried with just the default.
fn budgeted_order(problem: Problem, edit budget: Budget) -> Solution {
  claim budget.left <= old budget.left

  // More than the default budget only goes on a list that a search has failed to finish.
  claim old budget.left - budget.left <= default_budget
    or any search.find_order(_, _, _) returned found { not found.method.is_optimal }

  claim any attempt(asked, _, _) returned found { asked == problem and found == result }

  // A larger budget first does just what the default does, and stops there if that's optimal.
  claim before attempt(asked, given, known) {
    if attempt.calls.size == 0 {
      asked == problem and known is none and given.left == min(old budget.left, default_budget)
    } else {
      every attempt(_, _, _) returned found { not found.method.is_optimal }
    }
  }

  // Going on never adds to the cost.
  claim every attempt(_, _, _) returned found {
    problem.cost(result.order) <= problem.cost(found.order)
  }

  is_generous = budget.left > default_budget
  usual = budget.lend(default_budget, (edit share) => attempt(problem, edit share, none))
  if usual.method.is_optimal or not is_generous { return usual }
  further = attempt(problem, edit budget, usual.order)
  if problem.cost(further.order) <= problem.cost(usual.order) { further } else { usual }
}

// Tries the exact method for the shape, and then the search, which goes on from any `known` order.
fn attempt(problem: Problem, edit budget: Budget, known: [Int]?) -> Solution {
  claim budget.left <= old budget.left

  // As for the quick rules, an order only gets the name of the method that found it, on its shape.
  claim match result.method {
    :assignment => is_unlinked_delay(problem)
      and (every task in problem.tasks { task.duration == problem.tasks[0].duration })
      and any assignment.cheapest_order(_, _) returned some(order) { order == result.order }
    :decomposition => is_unlinked_delay(problem)
      and (every task in problem.tasks { task.weight == problem.tasks[0].weight })
      and any decomposition.cheapest_order(_, _) returned some(order) { order == result.order }
    :common_due => is_unlinked_delay(problem)
      and (every task in problem.tasks { task.due == problem.tasks[0].due })
      and any common_due.cheapest_order(_, _) returned some(order) { order == result.order }
    :finished_search | :unfinished_search => any search.find_order(_, _, _) returned found {
      found == result
    }
    else => false
  }

  // Only the assignment, the decomposition and an order that has a firm task late can leave the
  // search less than the whole budget.
  claim before search.find_order(_, given, _) {
    has_slow_method(problem)
      or given.left == old budget.left
      or any common_due.cheapest_order(_, _) returned some(order) { not problem.allows(order) }
  }

  // This spends nothing unless it can finish, so it needs nothing held back for the search. Tasks
  // of one duration are left to the assignment, which is exact whatever is firm.
  if problem.goal is :weighted_delay
      and not problem.has_precedence()
      and common_due.applies(problem)
      and not assignment.applies(problem)
      and common_due.cheapest_order(problem, edit budget) is some(order)
      and problem.allows(order) {
    return Solution { order, method: :common_due }
  }

  // Half is held back, so that a method that can't finish leaves something for the search.
  slow = budget.lend(budget.left / 2, (edit share) => slow_exact_method(problem, edit share))
  slow else search.find_order(problem, edit budget, known)
}

// These are for weighted delay without precedence. They take too long to run without a budget.
fn has_slow_method(problem: Problem) -> Bool {
  problem.goal is :weighted_delay
    and not problem.has_precedence()
    and (assignment.applies(problem) or decomposition.applies(problem))
}

fn slow_exact_method(problem: Problem, edit share: Budget) -> Solution? {
  if not has_slow_method(problem) { return none }
  if assignment.applies(problem) {
    order = try assignment.cheapest_order(problem, edit share)
    Solution { order, method: :assignment }
  } else {
    order = try decomposition.cheapest_order(problem, edit share)
    if_allowed(problem, order, :decomposition)
  }
}

spec fn is_unlinked_delay(problem: Problem) -> Bool {
  problem.goal is :weighted_delay and every earlier in problem.predecessors { earlier.size == 0 }
}
