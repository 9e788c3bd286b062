// A guess at few late jobs, which someone could work out by hand.
import ../problem { Problem }
import ./due_order

// Goes by due time, but puts off to the end each task that would be late if it went next, or that
// waits for one that's put off. Returns none if that has a firm task late.
pub fn putting_off_late(problem: Problem) -> List<Int>? {
  var kept = List<Int>(), put_off = List<Int>(), now = 0
  var is_put_off = List.filled(problem.tasks.size, false)
  for task in due_order.keeping_firm(problem) {
    finish = now + problem.tasks[task].duration
    if finish > problem.tasks[task].due
        or problem.predecessors[task].any(earlier => is_put_off[earlier]) {
      is_put_off[task] = true
      put_off.push(task)
    } else {
      kept.push(task)
      now = finish
    }
  }

  order = kept + put_off
  if problem.allows(order) { order } else { none }
}
