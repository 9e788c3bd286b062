// A list of jobs that has been checked, in the form that the methods work on.
import graph
import ./input { Goal, Job, Refusal, delay_at, has_valid_names, has_valid_numbers, is_well_formed }
import ./names { positions_by_name, positions_of }
import ./orders

// The deadline of a task that may finish at any time.
pub const no_deadline = Int.max_value()

// A job's numbers. `job` is its position in the list that its problem was made from, which is the
// caller's jobs for `Problem.new`, and the members for `Problem.part`.
pub data Task { job: Int, duration: Int, due: Int, weight: Int, firm: Bool }

pub fn Task.may_finish_at(self, time: Int) -> Bool { not @firm or time <= @due }

// The task, given that it's done by `end` in every order. If it's due no sooner, it can't be late.
fn Task.ending_by(self, end: Int) -> Task {
  Task { ..self, weight: if @due < end { @weight } else { 0 } }
}

// An order is a list of indexes into tasks. Each task comes after its predecessors in tasks itself,
// so a stable sort of the indexes never breaks a precedence over a tie.
pub type Problem {
  pub readonly goal: Goal,
  pub readonly tasks: List<Task>,
  pub readonly predecessors: List<List<Int>>,
  // Each of these lists is in ascending order.
  pub readonly successors: List<List<Int>>,
  // When the last task finishes, which is the same in every order.
  pub readonly end: Int,
}
  claim @predecessors.size == @tasks.size and @successors.size == @tasks.size
  claim every task in @tasks { task.duration >= 0 }
  claim @end == @tasks.sum(task => task.duration)
  // A task that can't be late has no weight, so that it hides no shape. Each other weight is part
  // of the worst cost, so their sum fits in an Int.
  claim weights_all_count(@tasks, @end)
  claim links_go_back(@predecessors)
  claim every task, later in @successors { later.size == links_to(@predecessors, task) }
  claim are_among_links(@successors, @predecessors)

// Keeps the jobs in their listed order, apart from moving predecessors ahead where that's needed.
// The problem's times count from `start`, so the methods can all begin at 0.
pub fn Problem.new(jobs: [Job], goal: Goal, start: Int = 0) -> Problem {
  proved require start >= 0
  claim if is_well_formed(jobs, goal, start) { succeeds or fails :cycle(_) } else { fails }
  claim never fails :overbooked(_, _)
  claim if succeeds { result.goal == goal and result.stands_for(jobs, start) }

  check_numbers(jobs, goal, start)
  predecessors = find_predecessors(jobs)
  order = graph.Graph.of_lists(predecessors).reverse_toposort() catch cycle {
    fail Refusal.cycle(cycle.nodes.map(at => jobs[at].name))
  }

  tasks = List.filled_by(jobs.size, at => {
    job = jobs[at]
    Task {
      job: at,
      duration: job.duration,
      due: job.due - start,
      weight: job.weight,
      firm: job.firm,
    }
  })

  positions = order.map(at => Int(at))
  prove positions.size == jobs.size
  prove every at in 0..jobs.size { positions.has(at) }
  proof orders.full_has_no_repeat(positions)
  renumbered(goal, tasks, predecessors, positions)
}

// Refuses the jobs unless every time and cost, in every order, fits in an Int. The methods rely on
// this, and do their sums without further checks.
fn check_numbers(jobs: [Job], goal: Goal, start: Int) {
  proved require start >= 0
  claim succeeds == has_valid_numbers(jobs, goal, start)

  var end = start
  for at, job in jobs {
    invariant end == start + jobs[..at].sum(each => each.duration)
    invariant every each in jobs[..at] { each.duration >= 0 and each.weight >= 0 }

    if job.duration < 0 { fail Refusal.negative_duration(job.name) }
    if job.weight < 0 { fail Refusal.negative_weight(job.name) }
    end = end.checked_add(job.duration) else fail Refusal.too_large
  }

  var worst_cost = 0
  for at, job in jobs {
    invariant if goal is :weighted_delay {
      worst_cost == jobs[..at].sum(each => delay_at(each, end))
    }

    worst_lateness = end.checked_sub(job.due) else fail Refusal.too_large
    if goal is :weighted_delay {
      cost = job.weight.checked_mul(max(worst_lateness, 0)) else fail Refusal.too_large
      worst_cost = worst_cost.checked_add(cost) else fail Refusal.too_large
    }
  }
}

// Returns the positions of the jobs that each job waits for, with no repeats.
fn find_predecessors(jobs: [Job]) -> List<List<Int>> {
  claim succeeds == has_valid_names(jobs)
  claim if succeeds {
    result.size == jobs.size and every later, earlier in result {
      every each in earlier { is_named_by(jobs, each, later) }
    }
  }

  positions = positions_by_name(jobs, job => job.name)
  jobs.map(job => positions_of(job.after, positions))
}

// Makes a problem of the tasks in `order`, which has to list each one after all its predecessors.
fn renumbered(goal: Goal, tasks: [Task], predecessors: [List<Int>], order: [Int]) -> Problem {
  proved require every task in tasks { task.duration >= 0 }
  claim result.goal == goal and result.tasks.size == order.size
  claim every at, task in order {
    0 <= task < tasks.size and result.tasks[at] == tasks[task].ending_by(result.end)
  }

  claim are_renumbered(result.predecessors, predecessors, order)

  var new_index = List<Int?>.filled(tasks.size, none)
  var new_predecessors = List<List<Int>>()
  for at, task in order {
    invariant every other, index in new_index {
      if index is some(known) { 0 <= known < at and order[known] == other }
    }

    // Each link so far is one of the original links, under its new numbers.
    invariant are_renumbered(new_predecessors, predecessors, order)

    earlier = predecessors[task].map(each => new_index[each] else panic("predecessors come first"))
    new_predecessors.push(earlier)
    new_index[task] = at
  }

  end = order.sum(task => tasks[task].duration)
  Problem.of_tasks(goal, order.map(task => tasks[task].ending_by(end)), new_predecessors)
}

// Makes a problem of tasks that each come after their predecessors already.
pub fn Problem.of_tasks(
  goal: Goal,
  take tasks: List<Task>,
  take predecessors: List<List<Int>>,
) -> Problem {
  proved require predecessors.size == tasks.size and links_go_back(predecessors)
  proved require every task in tasks { task.duration >= 0 }
  proved require weights_all_count(tasks, tasks.sum(task => task.duration))
  claim result.goal == goal
    and result.tasks == old tasks
    and result.predecessors == old predecessors

  var successors = List.filled(tasks.size, List<Int>())
  for task, earlier in predecessors {
    invariant successors.size == tasks.size and are_among_links(successors, predecessors)
    invariant every other, later in successors {
      later.size == links_to(predecessors[..task], other)
    }

    for at, each in earlier {
      invariant successors.size == tasks.size and are_among_links(successors, predecessors)
      invariant every other, later in successors {
        later.size == links_to(predecessors[..task], other) + earlier[..at].count_of(other)
      }

      successors[each].push(task)
    }
  }

  Problem { goal, end: tasks.sum(task => task.duration), tasks, predecessors, successors }
}

// Returns every task's index, in the problem's own order.
pub fn Problem.all_tasks(self) -> List<Int> { List.filled_by(@tasks.size, task => task) }

// Returns every task's index, sorted by a key.
pub fn Problem.order_by<K: Ordered>(self, key: fn(Int) -> K) -> List<Int> {
  @all_tasks().sorted_by(key)
}

// Returns the indexes that aren't in `some_tasks`, in ascending order.
pub fn Problem.all_except(self, some_tasks: [Int]) -> List<Int> {
  left_out = Set.of(some_tasks)
  @all_tasks().filter(task => not left_out.has(task))
}

// Returns the problem of just these tasks, which have to follow all their predecessors.
pub fn Problem.only(self, order: [Int]) -> Problem {
  renumbered(@goal, @tasks, @predecessors, order)
}

// Returns the problem that these tasks would be as a list of their own, whose work starts at this
// time. That list has them in the order given, and only their links to each other.
pub fn Problem.part(self, members: [Int], start: Int) -> Problem {
  claim result.goal == @goal and result.tasks.size == members.size

  // Each task is one of the members, with its due time counted from the start.
  claim every task in result.tasks {
    0 <= task.job < members.size
      and 0 <= members[task.job] < @tasks.size
      and task.duration == @tasks[members[task.job]].duration
      and task.due == @tasks[members[task.job]].due - start
      and task.firm == @tasks[members[task.job]].firm
      and task.weight == (if task.due < result.end { @tasks[members[task.job]].weight } else { 0 })
  }

  var positions = List<Int?>.filled(@tasks.size, none)
  for at, task in members { positions[task] = at }
  predecessors = members.map(task => @predecessors[task].filter_map(each => positions[each]))
  order = graph.Graph.of_lists(predecessors).reverse_toposort() catch _ {
    panic("a problem has no cycle")
  }

  tasks = List.filled_by(members.size, at => {
    Task { ..@tasks[members[at]], job: at, due: @tasks[members[at]].due - start }
  })

  renumbered(@goal, tasks, predecessors, order.map(at => Int(at)))
}

// Returns the same problem, but with no weight on a task that isn't late at its latest finish.
pub fn Problem.finishing_by(self, latest: [Int]) -> Problem {
  claim result.goal == @goal

  tasks = List.filled_by(@tasks.size, task => @tasks[task].ending_by(latest[task]))
  Problem.of_tasks(@goal, tasks, @predecessors)
}

pub fn Problem.has_precedence(self) -> Bool { @predecessors.any(earlier => not earlier.is_empty()) }

pub fn Problem.has_firm(self) -> Bool { @tasks.any(task => task.firm) }

// Whether `later` waits directly for `earlier`.
pub fn Problem.is_linked(self, earlier: Int, later: Int) -> Bool {
  waiting = @successors[earlier]
  waiting.get(waiting.partition_point(task => task < later)) == later
}

// Whether an order of all the tasks has each one after its predecessors, and the firm ones on time.
pub fn Problem.allows(self, order: [Int]) -> Bool {
  var is_done = List.filled(@tasks.size, false), now = 0
  for task in order {
    now += @tasks[task].duration
    if not @tasks[task].may_finish_at(now) { return false }
    if not @predecessors[task].all(earlier => is_done[earlier]) { return false }
    is_done[task] = true
  }

  true
}

// What a task adds to the cost if it finishes at this time.
pub fn Problem.penalty(self, task: Int, finish: Int) -> Int {
  if finish <= @tasks[task].due { return 0 }
  match @goal {
    :late_jobs => 1
    :weighted_delay => @tasks[task].weight * (finish - @tasks[task].due)
    :worst_lateness => panic("worst lateness isn't a sum")
  }
}

// Returns the last time at which each task can finish at no cost, and on time if it's firm.
pub fn Problem.free_until(self) -> List<Int> {
  List.filled_by(@tasks.size, task => {
    is_free_last = @penalty(task, @end) == 0 and @tasks[task].may_finish_at(@end)
    if is_free_last { @end } else { @tasks[task].due }
  })
}

// The sum of the penalties in an order.
pub fn Problem.cost(self, order: [Int]) -> Int {
  var cost = 0, now = 0
  for task in order {
    now += @tasks[task].duration
    cost += @penalty(task, now)
  }

  cost
}

spec fn weights_all_count(tasks: [Task], end: Int) -> Bool {
  every task in tasks { task.due < end or task.weight == 0 }
}

pub spec fn links_go_back(predecessors: [List<Int>]) -> Bool {
  every task, earlier in predecessors {
    every each in earlier { 0 <= each < task }
  }
}

pub spec fn links_to(predecessors: [List<Int>], task: Int) -> Int {
  predecessors.sum(earlier => earlier.count_of(task))
}

spec fn are_among_links(successors: [List<Int>], predecessors: [List<Int>]) -> Bool {
  every task, later in successors {
    every next in later {
      task < next < predecessors.size and predecessors[next].has(task)
    }
  }
}

// Each task has a job of its own, with its times and its firmness, and each link is one that the
// caller asked for.
pub spec fn Problem.stands_for(self, jobs: [Job], start: Int) -> Bool {
  (every task in @tasks {
    0 <= task.job < jobs.size
      and task.duration == jobs[task.job].duration
      and task.due == jobs[task.job].due - start
      and task.firm == jobs[task.job].firm
  })
    and (every at, task in @tasks {
      every earlier in 0..at { jobs[@tasks[earlier].job].name != jobs[task.job].name }
    })
    and every task, earlier in @predecessors {
      every each in earlier { is_named_by(jobs, @tasks[each].job, @tasks[task].job) }
    }
}

spec fn is_named_by(jobs: [Job], earlier: Int, later: Int) -> Bool {
  0 <= earlier < jobs.size and 0 <= later < jobs.size and jobs[later].after.has(jobs[earlier].name)
}

spec fn are_renumbered(links: [List<Int>], original: [List<Int>], order: [Int]) -> Bool {
  links.size <= order.size and every at, earlier in links {
    every each in earlier {
      0 <= each < at and 0 <= order[at] < original.size and original[order[at]].has(order[each])
    }
  }
}
