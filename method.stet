// How an order was found, which decides whether it may be called optimal. A plan that kept its
// order when it was planned again has the method of the fresh order, which cost no less.
import ./problem { Problem }

pub table Method     | is_optimal: Bool {
  // Earliest due time first, where a job is also due in time for those that wait for it.
  earliest_due_first | true
  // Precedence leaves no choice, apart from jobs that cost nothing at the end.
  only_order         | true
  // Go by due time, and give up the longest job so far whenever one would be late.
  moore_hodgson      | true
  // Most weight for each unit of time first, which is exact if that leaves no job early.
  smith_ratio        | true
  // Each job is as short, as heavy and as urgent as the next.
  agreeable_order    | true
  // Smith's ratio for precedence that's made of chains, trees or stages.
  series_parallel    | true
  // The cheapest assignment of jobs to positions, for jobs that all take the same time.
  assignment         | true
  // Lawler's splitting around the longest job, for jobs that all have the same weight.
  decomposition      | true
  // Lawler and Moore's table of which jobs to make late, for jobs that are all due at one time.
  common_due         | true
  // A search that ruled out every better order.
  finished_search    | true
  // The best order that had been seen when the budget ran out.
  unfinished_search  | false
  // An earlier plan with a job added, which protects on-time jobs and doesn't minimize anything.
  job_added          | false
}

// An order of a problem's tasks.
pub data Solution { order: List<Int>, method: Method }

// Precedence and firm due times only take orders away. So where a method ignores them, but finds an
// order that happens to keep them, that order is still the best.
pub fn if_allowed(problem: Problem, take found: List<Int>?, method: Method) -> Solution? {
  order = try found
  if problem.allows(order) { Solution { order, method } } else { none }
}
