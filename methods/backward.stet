// Builds an order from its end.
import ../orders { cannot_grow, ends_on_time, is_ready, is_tail, tail_grows, time_for, waits_for }
import ../problem { Problem }
import ./deadline_queue { DeadlineQueue }
import ./waiting {
  count_waiting, counts_waiting, free_is_ready, is_free, none_waiting, release_predecessors,
}

// Keeps putting last a task that nothing left waits for, and that meets its deadline there, until
// there's no such task. Returns those tasks, in the order that they'd run.
//
// Placing a task never stops another from being placed, so the same tasks are left over whichever
// is chosen. It chooses the highest index, which keeps the problem's own order where it can.
pub fn fill_from_end(problem: Problem, deadlines: [Int]) -> List<Int> {
  proved require deadlines.size == problem.tasks.size
  claim never panics
  claim is_tail(problem, result) and ends_on_time(problem, deadlines, result)
  claim cannot_grow(problem, deadlines, result)

  fill(problem, deadlines, none)
}

// Returns a guess at a good order. Where no task can go last for free, it gives up the one that's
// latest in `guide`, which is an order of all the tasks that needn't keep their precedence. It
// never gives up a firm task, and never has to unless the list is overbooked.
pub fn guess_from_end(problem: Problem, guide: [Int]) -> List<Int> {
  claim is_tail(problem, result)

  var ranks = List.filled(problem.tasks.size, 0)
  for rank, task in guide { ranks[task] = rank }
  fill(problem, problem.free_until(), ranks)
}

fn fill(problem: Problem, deadlines: [Int], ranks: [Int]?) -> List<Int> {
  spec count = problem.tasks.size

  proved require deadlines.size == count and if ranks is some(rank_of) { rank_of.size == count }
  claim never panics
  claim is_tail(problem, result)
  claim if ranks is none {
    ends_on_time(problem, deadlines, result) and cannot_grow(problem, deadlines, result)
  }

  var waited_for_by = count_waiting(problem)
  var released = none_waiting(waited_for_by)
  var by_deadline = DeadlineQueue(), by_rank = Heap<(Int, Int)>()
  var tail = List<Int>(), is_placed = List.filled(deadlines.size, false), now = problem.end
  spec var placed: [Int] = []
  loop {
    invariant placed == tail.reversed() and is_tail(problem, placed)
    invariant now == problem.end - time_for(problem, placed) and now >= 0
    invariant is_placed.size == count
      and every task in 0..count { is_placed[task] == placed.has(task) }
    invariant waited_for_by.size == count and counts_waiting(waited_for_by, problem, placed)
    invariant by_deadline.agrees_with(deadlines, now)
    invariant if ranks is none {
      by_rank.size == 0 and ends_on_time(problem, deadlines, placed)
    }

    // Only a task that nothing waits for is on offer, and none of those is lost.
    invariant every task in released { is_free(waited_for_by, task) }
    invariant every task: Int {
      if by_deadline.has(task) { is_free(waited_for_by, task) }
    }

    invariant every entry in by_rank.items() { is_free(waited_for_by, entry.1) }
    invariant every task in 0..count {
      if is_free(waited_for_by, task) {
        is_placed[task] or released.has(task) or by_deadline.has(task)
      }
    }

    if released.pop() is some(task) {
      by_deadline.push(task, deadlines, now)
      if ranks is some(rank_of) and not problem.tasks[task].firm {
        by_rank.push((rank_of[task], task), (a, b) => a > b)
      }

      continue
    }

    last = by_deadline.pop(deadlines, now) else by_rank.pop((a, b) => a > b)?.1 else break
    prove is_free(waited_for_by, last)
    if is_placed[last] { continue }
    proof free_is_ready(waited_for_by, problem, placed, last)
    proof tail_grows(problem, deadlines, last, placed)
    release_predecessors(problem, last, edit waited_for_by, edit released, proof_only(placed))
    is_placed[last] = true
    tail.push(last)
    now -= problem.tasks[last].duration
    spec placed = [last] + placed
  }

  prove every task in 0..count {
    if is_ready(problem, task, placed) { is_free(waited_for_by, task) }
  }

  tail.reverse()
  tail
}
