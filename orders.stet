// The terms in which claims describe an order of a problem's tasks. None of this runs.
import ./problem { Problem }

pub spec fn duration_of(problem: Problem, task: Int) -> Int {
  claim result >= 0

  if 0 <= task < problem.tasks.size { problem.tasks[task].duration } else { 0 }
}

pub spec fn time_for(problem: Problem, tasks: [Int]) -> Int {
  claim result >= 0

  tasks.sum(task => duration_of(problem, task))
}

pub spec fn waits_for(problem: Problem, later: Int, earlier: Int) -> Bool {
  0 <= later < problem.predecessors.size and problem.predecessors[later].has(earlier)
}

// Whether these are different numbers in 0..count.
pub spec fn are_positions(order: [Int], count: Int) -> Bool {
  (every task in order { 0 <= task < count }) and every i in 0..order.size {
    every j in 0..i { order[j] != order[i] }
  }
}

// Whether an order can end with these tasks: each is followed by all that wait for it.
pub spec fn is_tail(problem: Problem, tail: [Int]) -> Bool {
  are_positions(tail, problem.tasks.size) and every at, task in tail {
    every later in 0..problem.tasks.size {
      if waits_for(problem, later, task) { tail[at + 1..].has(later) }
    }
  }
}

// Whether each of these tasks meets its deadline, when they come last.
pub spec fn ends_on_time(problem: Problem, deadlines: [Int], tail: [Int]) -> Bool {
  every at, task in tail {
    meets(deadlines, task, problem.end - time_for(problem, tail[at + 1..]))
  }
}

// Whether a task can go just before a tail, as far as precedence goes.
pub spec fn is_ready(problem: Problem, task: Int, tail: [Int]) -> Bool {
  not tail.has(task) and every later in 0..problem.tasks.size {
    if waits_for(problem, later, task) { tail.has(later) }
  }
}

// Whether each task that could go just before a tail would be late there.
pub spec fn cannot_grow(problem: Problem, deadlines: [Int], tail: [Int]) -> Bool {
  every task in 0..problem.tasks.size {
    if is_ready(problem, task, tail) {
      not meets(deadlines, task, problem.end - time_for(problem, tail))
    }
  }
}

// Whether an order of all the tasks keeps their precedence and their deadlines.
pub spec fn is_feasible(problem: Problem, deadlines: [Int], order: [Int]) -> Bool {
  order.size == problem.tasks.size
    and is_tail(problem, order)
    and ends_on_time(problem, deadlines, order)
}

pub spec fn meets(deadlines: [Int], task: Int, finish: Int) -> Bool {
  0 <= task < deadlines.size and finish <= deadlines[task]
}

// Some of a list's items add up to no more than all of them.
proof fn sum_of_fewer(few: [Int], many: [Int], amount: fn(Int) -> Int) {
  require few.all_distinct(item => item), every item in few { many.has(item) }
  require every item in many { amount(item) >= 0 }
  decreases few.size
  claim few.sum(amount) <= many.sum(amount)

  if few.last() is some(last) and many.find_where(item => item == last) is some(at) {
    rest = few[..few.size - 1]
    others = many[..at] + many[at + 1..]
    sum_of_fewer(rest, others, amount)
  }
}

pub proof fn sum_within_range(few: [Int], count: Int, amount: fn(Int) -> Int) {
  require are_positions(few, count), every item in 0..count { amount(item) >= 0 }
  claim few.sum(amount) <= range_list(0, count).sum(amount)

  all = range_list(0, count)
  prove every item in few { all[item] == item and all.has(item) }
  sum_of_fewer(few, all, amount)
}

pub proof fn fewer_take_less(problem: Problem, few: [Int], many: [Int]) {
  require are_positions(few, problem.tasks.size), every task in few { many.has(task) }
  claim time_for(problem, few) <= time_for(problem, many)

  sum_of_fewer(few, many, task => duration_of(problem, task))
}

pub proof fn first_tasks_take(problem: Problem, count: Int) {
  require 0 <= count <= problem.tasks.size
  decreases count
  claim time_for(problem, range_list(0, count)) == problem.tasks[..count].sum(task => task.duration)

  if count > 0 { first_tasks_take(problem, count - 1) }
}

pub proof fn none_outlast_the_end(problem: Problem, tasks: [Int]) {
  require are_positions(tasks, problem.tasks.size)
  claim time_for(problem, tasks) <= problem.end

  sum_within_range(tasks, problem.tasks.size, task => duration_of(problem, task))
}

pub proof fn tail_grows(problem: Problem, deadlines: [Int], task: Int, tail: [Int]) {
  require is_tail(problem, tail), 0 <= task < problem.tasks.size, is_ready(problem, task, tail)
  claim is_tail(problem, [task] + tail)
  claim time_for(problem, [task] + tail) == problem.tasks[task].duration + time_for(problem, tail)
  claim time_for(problem, [task] + tail) <= problem.end
  claim if ends_on_time(problem, deadlines, tail)
      and meets(deadlines, task, problem.end - time_for(problem, tail)) {
    ends_on_time(problem, deadlines, [task] + tail)
  }

  longer = [task] + tail
  none_outlast_the_end(problem, longer)
}

pub proof fn full_has_all(order: [Int], count: Int) {
  require count >= 0, are_positions(order, count)
  claim order.size <= count
  claim (order.size == count) == every task in 0..count { order.has(task) }

  pigeonhole_in_range(order, task => task, 0, count)
  if every task in 0..count { order.has(task) } {
    pigeonhole(range_list(0, count), task => task, order)
  }
}

pub proof fn full_has_no_repeat(order: [Int]) {
  require every task in 0..order.size { order.has(task) }
  claim every i in 0..order.size {
    every j in 0..i { order[j] != order[i] }
  } by {
    if order[..i].has(order[i]) {
      pigeonhole(range_list(0, order.size), task => task, order.without(i))
    }
  }
}

// If a tail leaves tasks out, then in any order the last of those finishes no sooner than the tail
// starts. So a tail that can't grow shows that no order is feasible.
pub proof fn stuck_is_infeasible(problem: Problem, deadlines: [Int], tail: [Int], order: [Int]) {
  require is_tail(problem, tail),
    cannot_grow(problem, deadlines, tail),
    tail.size < problem.tasks.size
  claim not is_feasible(problem, deadlines, order)

  if is_feasible(problem, deadlines, order) {
    ends_within(problem, deadlines, tail, order, 0)
    pigeonhole(order, task => task, tail)
  }
}

proof fn ends_within(problem: Problem, deadlines: [Int], tail: [Int], order: [Int], from: Int) {
  require cannot_grow(problem, deadlines, tail),
    is_feasible(problem, deadlines, order),
    0 <= from <= order.size
  decreases order.size - from
  claim every task in order[from..] { tail.has(task) }

  if from < order.size {
    ends_within(problem, deadlines, tail, order, from + 1)
    fewer_take_less(problem, order[from + 1..], tail)

    // This task would be on time just before the tail, so the tail has to have it already.
    prove meets(deadlines, order[from], problem.end - time_for(problem, tail))
  }
}

// Puts the tasks below `count` that a tail lacks in front of it, in the problem's own order.
pub spec fn completed(tail: [Int], count: Int) -> [Int] {
  decreases count

  if count <= 0 { return tail }
  completed(if tail.has(count - 1) { tail } else { [count - 1] + tail }, count - 1)
}

// A task that's put in front finishes by the tail's start, and no later than it does in the
// problem's own order.
pub proof fn completed_is_feasible(problem: Problem, deadlines: [Int], tail: [Int], count: Int) {
  require is_tail(problem, tail),
    ends_on_time(problem, deadlines, tail),
    0 <= count <= problem.tasks.size
  require every task in count..problem.tasks.size { tail.has(task) }
  require every task in 0..count {
    meets(deadlines, task, problem.end - time_for(problem, tail))
      or meets(deadlines, task, time_for(problem, range_list(0, task + 1)))
  }

  decreases count
  claim is_feasible(problem, deadlines, completed(tail, count))

  next = count - 1
  if count == 0 {
    full_has_all(tail, problem.tasks.size)
  } else if tail.has(next) {
    completed_is_feasible(problem, deadlines, tail, next)
  } else {
    rest = range_list(count, problem.tasks.size)
    fewer_take_less(problem, rest, tail)
    first_tasks_take(problem, problem.tasks.size)
    prove range_list(0, problem.tasks.size) == range_list(0, count) + rest
    prove problem.end == time_for(problem, range_list(0, count)) + time_for(problem, rest)
    completed_is_feasible(problem, deadlines, [next] + tail, next)
  }
}

// Reads a whole order from its start.
pub spec fn runs_on_time(problem: Problem, deadlines: [Int], order: [Int]) -> Bool {
  every at, task in order {
    meets(deadlines, task, time_for(problem, order[..at + 1]))
      and every earlier in 0..problem.tasks.size {
        if waits_for(problem, task, earlier) { order[..at].has(earlier) }
      }
  }
}

pub proof fn feasible_from_start(problem: Problem, deadlines: [Int], order: [Int]) {
  require order.size == problem.tasks.size, are_positions(order, order.size)
  claim is_feasible(problem, deadlines, order) == runs_on_time(problem, deadlines, order)
  claim time_for(problem, order) == problem.end

  full_has_all(order, order.size)
  none_outlast_the_end(problem, order)
  first_tasks_take(problem, order.size)
  fewer_take_less(problem, range_list(0, order.size), order)
  prove every at in 0..order.size {
    time_for(problem, order[..at + 1]) == problem.end - time_for(problem, order[at + 1..])
  }

  prove every i in 0..order.size {
    every j in 0..order.size { order[..j].has(order[i]) == (i < j) }
  }

  prove every i in 0..order.size {
    every j in 0..order.size { order[i + 1..].has(order[j]) == (i < j) }
  }

  prove if is_feasible(problem, deadlines, order) { runs_on_time(problem, deadlines, order) }
  prove if runs_on_time(problem, deadlines, order) { is_tail(problem, order) }
}
