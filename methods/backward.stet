// The rules that build an order from its end. They share a Tail, and differ in which of its free
// tasks they put last.
import ../orders { cannot_grow, ends_on_time, is_tail }
import ../problem { Problem }
import ./deadline_queue { DeadlineQueue }
import ./tail { Tail, ready_is_free }

// Keeps putting last a task that nothing left waits for, and that meets its deadline there, until
// there's no such task. Returns those tasks, in the order that they'd run.
//
// Placing a task never stops another from being placed, so the same tasks are left over whichever
// is chosen. It chooses the highest index, which keeps the problem's own order where it can.
pub fn fill_from_end(problem: Problem, deadlines: [Int]) -> List<Int> {
  proved require deadlines.size == problem.tasks.size
  claim never panics
  claim is_tail(problem, result) and ends_on_time(problem, deadlines, result)
  claim cannot_grow(problem, deadlines, result)

  var tail = Tail(problem), queue = DeadlineQueue()
  loop {
    invariant tail.is_for(problem) and ends_on_time(problem, deadlines, tail.tasks())
    invariant queue.agrees_with(deadlines, tail.start)

    // Only a free task is on offer, and none of those is lost.
    invariant every task: Int {
      if queue.has(task) { tail.is_free(task) }
    }

    invariant every task in 0..problem.tasks.size {
      if tail.is_free(task) {
        tail.tasks().has(task) or tail.is_released(task) or queue.has(task)
      }
    }

    if tail.next_released() is some(task) {
      queue.push(task, deadlines, tail.start)
    } else {
      last = queue.pop(deadlines, tail.start) else break
      tail.place(problem, last)
    }
  }

  proof ready_is_free(tail, problem)
  tail.into_order()
}

// Returns a guess at a good order. Where no task can go last for free, it gives up the one that's
// latest in `guide`, which is an order of all the tasks that needn't keep their precedence. It
// never gives up a firm task, and never has to unless the list is overbooked.
pub fn guess_from_end(problem: Problem, guide: [Int]) -> List<Int> {
  claim is_tail(problem, result)

  var ranks = List.filled(problem.tasks.size, 0)
  for rank, task in guide { ranks[task] = rank }
  give_up_by_rank(problem, problem.free_until(), ranks)
}

// A task is offered both ways, so one that's chosen may have been placed already.
fn give_up_by_rank(problem: Problem, free_until: [Int], ranks: [Int]) -> List<Int> {
  proved require free_until.size == problem.tasks.size and ranks.size == problem.tasks.size
  claim never panics
  claim is_tail(problem, result)

  var tail = Tail(problem), queue = DeadlineQueue(), by_rank = Heap<(Int, Int)>()
  loop {
    invariant tail.is_for(problem) and queue.agrees_with(free_until, tail.start)
    invariant every task: Int {
      if queue.has(task) { tail.is_free(task) }
    }

    invariant every entry in by_rank.items() { tail.is_free(entry.1) }

    if tail.next_released() is some(task) {
      queue.push(task, free_until, tail.start)
      if not problem.tasks[task].firm { by_rank.push((ranks[task], task), (a, b) => a > b) }
    } else {
      last = queue.pop(free_until, tail.start) else by_rank.pop((a, b) => a > b)?.1 else break
      tail.place(problem, last)
    }
  }

  tail.into_order()
}

// Keeps putting last a task that costs nothing there, or that's the only one that could go there.
// Some best order ends with these tasks, which it returns in the order that they'd run.
pub fn settled_tail(problem: Problem) -> List<Int> {
  claim is_tail(problem, result)

  free_until = problem.free_until()
  var tail = Tail(problem), ready = Heap<(Int, Int)>()
  loop {
    invariant tail.is_for(problem) and every entry in ready.items() { tail.is_free(entry.1) }

    if tail.next_released() is some(task) {
      ready.push((free_until[task], task), (a, b) => a > b)
    } else {
      (until, last) = ready.pop((a, b) => a > b) else break
      if tail.start > until and ready.size > 0 { break }
      tail.place(problem, last)
    }
  }

  tail.into_order()
}
