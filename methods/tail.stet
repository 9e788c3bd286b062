// The end of an order, which grows toward the start. It keeps the precedence and the time, and
// leaves the choice of each task to its user.
import ../orders { is_ready, is_tail, tail_grows, time_for }
import ../problem { Problem }
import ./waiting {
  count_waiting, counts_waiting, free_is_ready, none_waiting, release_predecessors,
}

pub type Tail {
  // When the first of its tasks starts, which is when the next one to be placed would finish.
  pub readonly start: Int,
  last_first: List<Int>,
  is_placed: List<Bool>,
  waited_for_by: List<Int>,
  // The tasks that have become free, and that the user hasn't been told of yet.
  released: List<Int>,
}

pub fn Tail.new(problem: Problem) -> Tail {
  claim never panics
  claim result.is_for(problem) and result.tasks().size == 0
  claim every task: Int { result.is_released(task) == result.is_free(task) }

  waited_for_by = count_waiting(problem)
  Tail {
    start: problem.end,
    last_first: [],
    is_placed: List.filled(problem.tasks.size, false),
    released: none_waiting(problem, waited_for_by),
    waited_for_by,
  }
}

// Returns each task once, when nothing that's left waits for it any more.
pub fn Tail.next_released(edit self) -> Int? { @released.pop() }

// Puts a task in front of the others, unless it has been placed already.
pub fn Tail.place(edit self, problem: Problem, task: Int) {
  proved require @is_for(problem) and @is_free(task) and @has_none_released()
  claim never panics
  claim @is_for(problem)
  claim @tasks()
    == if (old self).tasks().has(task) { (old self).tasks() } else { [task] + (old self).tasks() }
  claim every other: Int {
    @is_free(other) == ((old self).is_free(other) or @is_released(other))
  }

  if @is_placed[task] { return }
  spec placed = @tasks()
  proof free_is_ready(@waited_for_by, problem, placed, task)
  proof tail_grows(problem, [], task, placed)
  release_predecessors(problem, task, edit @waited_for_by, edit @released, proof_only(placed))
  @is_placed[task] = true
  @last_first.push(task)
  @start -= problem.tasks[task].duration
}

// Returns its tasks, in the order that they'd run.
pub fn Tail.into_order(take self) -> List<Int> {
  claim result == (old self).tasks()

  var order = take @last_first
  order.reverse()
  order
}

pub spec fn Tail.tasks(self) -> [Int] { @last_first.reversed() }

// Whether nothing waits for a task, apart from those in the tail.
pub spec fn Tail.is_free(self, task: Int) -> Bool { waiting.is_free(@waited_for_by, task) }

pub spec fn Tail.is_released(self, task: Int) -> Bool { @released.has(task) }

pub spec fn Tail.has_none_released(self) -> Bool { @released.size == 0 }

// Whether it's the end of some order of this problem, and its counts are true.
pub spec fn Tail.is_for(self, problem: Problem) -> Bool {
  is_tail(problem, @tasks())
    and @start == problem.end - time_for(problem, @tasks())
    and @start >= 0
    and @is_placed.size == problem.tasks.size
    and (every task in 0..problem.tasks.size { @is_placed[task] == @tasks().has(task) })
    and @waited_for_by.size == problem.tasks.size
    and counts_waiting(@waited_for_by, problem, @tasks())
    and every task in @released { @is_free(task) }
}

pub proof fn ready_is_free(tail: Tail, problem: Problem) {
  require tail.is_for(problem)
  claim every task in 0..problem.tasks.size {
    if is_ready(problem, task, tail.tasks()) { tail.is_free(task) }
  } by {
    free_is_ready(tail.waited_for_by, problem, tail.tasks(), task)
  }
}
