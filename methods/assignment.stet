// The exact method for tasks of one duration, without precedence. Each position in the order then
// has a fixed finish time, so the best order is the cheapest assignment of tasks to positions. A
// firm task is never offered a position where it would be late.
//
// graph.min_cost_assignment would need a table of n² costs of 32 bits, and can't stop at a budget.
import ../budget { Budget }
import ../problem { Problem }

pub fn applies(problem: Problem) -> Bool {
  problem.tasks.all(task => task.duration == problem.tasks[0].duration)
}

// The Hungarian method, which takes fewer than n³ steps. It returns none if the budget runs out.
pub fn cheapest_order(problem: Problem, edit budget: Budget) -> List<Int>? {
  // It pays a step each time that it prices a task at a position.
  claim Problem.penalty.calls.size <= old budget.left - budget.left

  count = problem.tasks.size
  var matching = Matching {
    holders: List.filled(count, none),
    task_prices: List.filled(count, i128(0)),
    position_prices: List.filled(count, i128(0)),
  }

  for task in 0..count {
    if not matching.place(problem, task, edit budget) { return none }
  }

  matching.holders.map(holder => holder else panic("there are as many tasks as positions"))
}

// A placed task's price plus a position's never exceeds the task's penalty there, and equals it at
// the position that the task holds. That's what makes the matching a cheapest one.
type Matching { holders: List<Int?>, task_prices: List<i128>, position_prices: List<i128> }

// Places one more task, by the cheapest chain of moves that ends at a free position. There is one,
// since the list isn't overbooked.
fn Matching.place(edit self, problem: Problem, newcomer: Int, edit budget: Budget) -> Bool {
  claim Problem.penalty.calls.size <= old budget.left - budget.left

  count = @holders.size
  duration = problem.tasks[newcomer].duration
  var distances = List.filled(count, i128.max_value())
  var came_from = List<Int?>.filled(count, none), is_reached = List.filled(count, false)
  var mover = newcomer, vacated: Int? = none, distance = i128(0)
  loop {
    if not budget.spend(count) { return false }
    var nearest = 0, least = i128.max_value()
    for position in 0..count {
      if is_reached[position] { continue }
      finish = (position + 1) * duration
      penalty = problem.penalty(mover, finish)
      through = distance + penalty - @task_prices[mover] - @position_prices[position]
      if through < distances[position] and problem.tasks[mover].may_finish_at(finish) {
        distances[position] = through
        came_from[position] = vacated
      }

      // A free position wins a tie, since it ends the chain.
      if distances[position] < least
          or (distances[position] == least and @holders[position] is none) {
        nearest = position
        least = distances[position]
      }
    }

    is_reached[nearest] = true
    vacated = nearest
    distance = least
    mover = @holders[nearest] else break
  }

  @task_prices[newcomer] += distance
  for position, holder in @holders {
    if is_reached[position] and holder is some(task) {
      @task_prices[task] += distance - distances[position]
      @position_prices[position] -= distance - distances[position]
    }
  }

  while vacated is some(position) {
    vacated = came_from[position]
    @holders[position] = if vacated is some(from) { @holders[from] } else { newcomer }
  }

  true
}
