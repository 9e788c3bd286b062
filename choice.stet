// Chooses a method by the problem's shape, as README.md's table does. quick_rules.stet has the
// exact rules that need no budget, and budgeted.stet has the methods that do.
import ./budget { Budget }
import ./budgeted
import ./method { Solution, if_allowed }
import ./methods/backward
import ./methods/by_hand
import ./methods/due_order
import ./methods/fixed_ends
import ./problem { Problem }
import ./quick_rules

// Taking out a last task can let others be set aside, which can leave a new last task, and so on.
// Each round takes about as long as a sort, and isn't budgeted, so only this many go one by one.
const single_rounds = 3

pub fn find_order(problem: Problem, edit budget: Budget) -> Solution {
  // No method gets steps from anywhere but the caller's budget.
  claim never uses Budget.new except [Budget.lend]
  claim budget.left <= old budget.left

  claim if problem.goal is :worst_lateness {
    result.method is :earliest_due_first
      and due_order.is_by_due_time(problem, result.order)
      and result.order == due_order.keeping_firm(problem)
  } else {
    any order_list(asked, _, _) returned found { asked == problem and found == result }
  }

  if problem.goal is :worst_lateness {
    return Solution { order: due_order.keeping_firm(problem), method: :earliest_due_first }
  }

  order_list(problem, 0, edit budget)
}

// Orders the caller's list, or what's left of one between the tasks that have to be first and last.
fn order_list(problem: Problem, round: Int, edit budget: Budget) -> Solution {
  proved require problem.goal is not :worst_lateness
  claim budget.left <= old budget.left

  // A list that's all on time goes by due time. Any other gets its method's name from its core, or
  // from the rest between its fixed tasks.
  claim if problem.cost(due_order.earliest_due_first(problem)) == 0
      and problem.allows(due_order.earliest_due_first(problem)) {
    result.method is :earliest_due_first and result.order == due_order.earliest_due_first(problem)
  } else {
    (any quick_rules.find_order(core) returned some(found) {
      found.method == result.method and core.goal == problem.goal
    })
      or (any budgeted.find_order(core, _) returned found {
        found.method == result.method and core.goal == problem.goal
      })
      or any order_between_ends(list, _, _) returned some(found) {
        found.method == result.method and list.goal == problem.goal
      }
  }

  claim if problem.goal is :late_jobs and by_hand.putting_off_late(problem) is some(order) {
    result.method.is_optimal or problem.cost(result.order) <= problem.cost(order)
  }

  found = all_on_time(problem) else order_by_shape(problem, round, edit budget)
  or_by_hand(problem, found)
}

fn all_on_time(problem: Problem) -> Solution? {
  by_due = due_order.earliest_due_first(problem)
  if problem.cost(by_due) != 0 { return none }

  // A firm task that weighs nothing can be late at no cost.
  if_allowed(problem, by_due, :earliest_due_first)
}

// Gives the first answer that it gets. The methods that spend the budget come last.
fn order_by_shape(problem: Problem, round: Int, edit budget: Budget) -> Solution {
  proved require problem.goal is not :worst_lateness

  // The tasks that cost nothing at the end would hide the shape of the others.
  core = set_aside(problem, round)
  if quick_rules.find_order(core.problem) is some(found) { return core.put_back(found) }

  // So would the tasks that have to be first or last. The rest goes through all these steps again.
  if without_fixed_ends(problem, core, round, edit budget) is some(whole) { return whole }

  // So would a weight that can't matter. It's left in until now, since it may make a rule fit.
  if quick_rules.without_idle_weights(core.problem) is some(found) { return core.put_back(found) }

  core.put_back(budgeted.find_order(core.problem, edit budget))
}

// What's left of a list once its `tail` is set aside. `head` has each task's index in that list.
type Core { problem: Problem, head: List<Int>, tail: List<Int> }

// A task that costs nothing when it's last is last in some best order (Elmaghraby 1968).
fn set_aside(problem: Problem, round: Int) -> Core {
  tail = if round < single_rounds {
    backward.fill_from_end(problem, problem.free_until())
  } else {
    backward.settled_tail(problem)
  }

  head = problem.all_except(tail)
  Core { problem: problem.only(head), head, tail }
}

// Turns an order of the core into one of the whole list.
fn Core.put_back(self, found: Solution) -> Solution {
  Solution { order: found.order.map(task => @head[task]) + @tail, method: found.method }
}

// Orders the whole list by taking out its fixed ends, or else its core's. The list's go first,
// since a rule may fit the rest with the core's still in. Returns none if it takes nothing out.
fn without_fixed_ends(problem: Problem, core: Core, round: Int, edit budget: Budget) -> Solution? {
  proved require problem.goal is not :worst_lateness and core.problem.goal == problem.goal

  if fits_with_ends_in(core.problem) { return none }
  order_between_ends(problem, round, edit budget)
    else core.put_back(try order_between_ends(core.problem, round, edit budget))
}

// Whether a budgeted method takes the core as it is, though the whole list has fixed ends. A core
// for :common_due doesn't count, so its ties are broken as they are in the rest between those ends.
fn fits_with_ends_in(core: Problem) -> Bool {
  budgeted.fits(:assignment, core) or budgeted.fits(:decomposition, core)
}

// The fixed tasks cost the same in every order, so the best order of the rest is the best of all.
// Returns none if there are no such tasks.
fn order_between_ends(problem: Problem, round: Int, edit budget: Budget) -> Solution? {
  proved require problem.goal is not :worst_lateness
  claim budget.left <= old budget.left
  claim if result is some(solution) {
    any order_list(rest, _, _) returned found {
      found.method == solution.method and rest.goal == problem.goal
    }
  } else {
    budget.left == old budget.left
  }

  ends = try fixed_ends.find(problem)

  // Some rules depend on how ties are broken, so the rest is listed as the caller listed it.
  listed = ends.rest.sorted_by(task => problem.tasks[task].job)
  rest = problem.part(listed, ends.first.sum(task => problem.tasks[task].duration))

  // allow(may-not-terminate): the round after the single ones leaves no fixed task.
  found = order_list(rest, round + 1, edit budget)
  middle = found.order.map(task => listed[rest.tasks[task].job])
  Solution { order: ends.first + middle + ends.last, method: found.method }
}

// The search doesn't start from the order by hand, since it tends to get stuck there. Both a list
// and its rest are compared, since the fixed tasks change what's put off.
fn or_by_hand(problem: Problem, take found: Solution) -> Solution {
  claim result.method == (old found).method
  claim result == old found
    or (not result.method.is_optimal
      and problem.cost(result.order) < problem.cost((old found).order))

  if found.method.is_optimal or problem.goal is not :late_jobs { return found }
  order = by_hand.putting_off_late(problem) else return found
  if problem.cost(order) < problem.cost(found.order) {
    Solution { order, method: found.method }
  } else {
    found
  }
}
