// Builds an order from its end.
import ../problem { Problem }

// Keeps putting last a task that nothing left waits for, and that meets its deadline there, until
// there's no such task. Returns those tasks, in the order that they'd run.
//
// Placing a task never stops another from being placed, so the same tasks are left over whichever
// is chosen. It chooses the highest index, which keeps the problem's own order where it can.
pub fn fill_from_end(problem: Problem, deadlines: [Int]) -> List<Int> {
  fill(problem, deadlines, none)
}

// Returns a guess at a good order. Where no task can go last for free, it gives up the one that's
// latest in `guide`, which is an order of all the tasks that needn't keep their precedence.
pub fn guess_from_end(problem: Problem, guide: [Int]) -> List<Int> {
  var ranks = List.filled(guide.size, 0)
  for rank, task in guide { ranks[task] = rank }
  fill(problem, problem.free_until(), ranks)
}

fn fill(problem: Problem, deadlines: [Int], ranks: [Int]?) -> List<Int> {
  var waited_for_by = problem.successors.map(later => later.size)
  var released =
    List.filled_by(deadlines.size, task => task).filter(task => waited_for_by[task] == 0)
  var by_deadline = Heap<(Int, Int)>(), by_rank = Heap<(Int, Int)>(), on_time = Heap<Int>()
  var tail = List<Int>(), is_placed = List.filled(deadlines.size, false), now = problem.end
  loop {
    while released.pop() is some(task) {
      by_deadline.push((deadlines[task], task), (a, b) => a > b)
      if ranks is some(rank_of) { by_rank.push((rank_of[task], task), (a, b) => a > b) }
    }

    while by_deadline.peek() is some((deadline, task)) and deadline >= now {
      on_time.push(task, (a, b) => a > b)
      by_deadline.pop((a, b) => a > b)
    }

    last = on_time.pop((a, b) => a > b) else by_rank.pop((a, b) => a > b)?.1 else break
    if is_placed[last] { continue }
    is_placed[last] = true
    tail.push(last)
    now -= problem.tasks[last].duration
    for task in problem.predecessors[last] {
      waited_for_by[task] -= 1
      if waited_for_by[task] == 0 { released.push(task) }
    }
  }

  tail.reverse()
  tail
}
