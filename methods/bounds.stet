// Lower bounds on the cost of doing a set of tasks first. They let the search skip orders.
import bitset { BitSet }
import ../budget { Budget }
import ../problem { Problem }
import ./moore_hodgson
import ./ratio

// The tasks in the order that the goal's bound reads them. A task is doomed if it's late in every
// order, since it and all that it waits for take too long.
pub type Bounds { order: List<Int>, pub readonly is_doomed: List<Bool> }

// Returns none if the budget runs out.
pub fn prepare(problem: Problem, edit budget: Budget) -> Bounds? {
  claim budget.left <= old budget.left
  claim (result is none) == (Budget.spend returned false)

  is_doomed = try find_doomed(problem, edit budget)
  order = if problem.goal is :late_jobs {
    problem.order_by(task => problem.tasks[task].due)
  } else {
    ratio.densest_first(problem)
  }

  Bounds { order, is_doomed }
}

fn find_doomed(problem: Problem, edit budget: Budget) -> List<Bool>? {
  claim budget.left <= old budget.left
  claim (result is none) == (Budget.spend returned false)

  // It pays for each link that it follows.
  claim mark_seen.calls.size <= old budget.left - budget.left

  var is_doomed = List<Bool>(), seen_for = List.filled(problem.tasks.size, -1)
  for task in 0..problem.tasks.size {
    var needed: List<Int> = [task], time = 0
    while needed.pop() is some(next) {
      if not budget.spend(1 + problem.predecessors[next].size) { return none }
      time += problem.tasks[next].duration
      for earlier in problem.predecessors[next] {
        if mark_seen(edit seen_for[earlier], task) { needed.push(earlier) }
      }
    }

    is_doomed.push(time > problem.tasks[task].due)
  }

  is_doomed
}

// Returns whether this task's walk is here for the first time.
fn mark_seen(edit seen_for: Int, task: Int) -> Bool { replace(edit seen_for, task) != task }

// No order of these tasks, starting at time 0, costs less than this.
pub fn Bounds.least_cost(self, problem: Problem, tasks: BitSet) -> Int {
  if problem.goal is :late_jobs {
    @least_late(problem, tasks)
  } else {
    @least_delay(problem, tasks)
  }
}

// Apart from finding doomed tasks, this ignores precedence.
fn Bounds.least_late(self, problem: Problem, tasks: BitSet) -> Int {
  hopeful = @order.filter(task => tasks.has(task) and not @is_doomed[task])
  tasks.count() - hopeful.size + moore_hodgson.tasks_to_give_up(problem.tasks, hopeful).size
}

// Potts and Van Wassenhove's bound (1985). It lowers each weight and lets earliness earn a reward,
// neither of which can raise the cost. The lower weights keep the tasks densest first, which by
// Smith's rule is then the best order. A stretch that's late on balance gets the density of its
// last task, and what follows the last such stretch gets 0.
fn Bounds.least_delay(self, problem: Problem, tasks: BitSet) -> Int {
  var bound = 0, now = 0, balance = i128(0)
  for at in @order {
    if not tasks.has(at) { continue }
    task = problem.tasks[at]
    now += task.duration
    balance += i128(task.duration) * (now - task.due)
    if balance > 0 {
      bound += Int(balance * task.weight / task.duration)
      balance = 0
    }
  }

  bound
}
