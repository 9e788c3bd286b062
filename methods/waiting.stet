// Counts how many unplaced tasks wait for each task, as an order is built from its end.
import ../orders { is_ready, waits_for }
import ../problem { Problem, links_to }

pub fn count_waiting(problem: Problem) -> List<Int> {
  claim result.size == problem.tasks.size and counts_waiting(result, problem, [])

  problem.successors.map(later => later.size)
}

pub fn none_waiting(problem: Problem, waited_for_by: [Int]) -> List<Int> {
  proved require waited_for_by.size == problem.tasks.size
  claim every task in result { is_free(waited_for_by, task) }
  claim every task in 0..waited_for_by.size {
    if is_free(waited_for_by, task) { result.has(task) }
  }

  problem.all_tasks().filter(task => waited_for_by[task] == 0)
}

// Stops counting `last` as waiting, and releases each task that only it still waited for.
pub fn release_predecessors(
  problem: Problem,
  last: Int,
  edit waited_for_by: List<Int>,
  edit released: List<Int>,
  placed: ProofOnly<List<Int>>,
) {
  proved require 0 <= last < problem.tasks.size and not placed.has(last) and released.size == 0
  proved require counts_waiting(waited_for_by, problem, placed)
  claim never panics
  claim waited_for_by.size == problem.tasks.size
    and counts_waiting(waited_for_by, problem, [last] + placed)
  claim every task: Int {
    is_free(waited_for_by, task) == (is_free(old waited_for_by, task) or released.has(task))
  }

  earlier = problem.predecessors[last]
  spec before = waited_for_by
  proof one_less_waits(before, problem, placed, last)
  for at, task in earlier {
    invariant every other in 0..before.size {
      waited_for_by[other]
        == waiting(problem, [last] + placed, other) + earlier[at..].count_of(other)
    }

    prove earlier[at..] == [task] + earlier[at + 1..]
    waited_for_by[task] -= 1
    if waited_for_by[task] == 0 { released.push(task) }
  }
}

pub spec fn is_free(waited_for_by: [Int], task: Int) -> Bool {
  0 <= task < waited_for_by.size and waited_for_by[task] == 0
}

pub spec fn counts_waiting(waited_for_by: [Int], problem: Problem, placed: [Int]) -> Bool {
  opaque
  waited_for_by.size == problem.tasks.size
    and every task, count in waited_for_by { count == waiting(problem, placed, task) }
}

// How many links lead to a task from those that haven't been placed.
spec fn waiting(problem: Problem, placed: [Int], task: Int) -> Int {
  opaque

  claim result >= 0

  links_to(links_left(problem, placed), task)
}

spec fn links_left(problem: Problem, placed: [Int]) -> [List<Int>] {
  claim result.size == problem.tasks.size
  claim every task in 0..result.size {
    if placed.has(task) {
      result[task].size == 0
    } else {
      result[task] == problem.predecessors[task]
    }
  }

  range_list(0, problem.tasks.size).map(task => links_from(problem, placed, task))
}

spec fn links_from(problem: Problem, placed: [Int], task: Int) -> List<Int> {
  if 0 <= task < problem.predecessors.size and not placed.has(task) {
    problem.predecessors[task]
  } else {
    []
  }
}

proof fn one_less_waits(waited_for_by: [Int], problem: Problem, placed: [Int], last: Int) {
  require counts_waiting(waited_for_by, problem, placed),
    0 <= last < problem.tasks.size,
    not placed.has(last)
  claim waited_for_by.size == problem.tasks.size and every task, count in waited_for_by {
    count == waiting(problem, [last] + placed, task) + problem.predecessors[last].count_of(task)
  }

  links = links_left(problem, placed)
  prove links_left(problem, [last] + placed) == links.with_item_at(last, [])
}

pub proof fn free_is_ready(waited_for_by: [Int], problem: Problem, placed: [Int], task: Int) {
  require counts_waiting(waited_for_by, problem, placed), 0 <= task < problem.tasks.size
  claim is_ready(problem, task, placed) == (is_free(waited_for_by, task) and not placed.has(task))

  links = links_left(problem, placed)
  no_links(links, task)
}

proof fn no_links(links: [List<Int>], task: Int) {
  claim links_to(links, task) >= 0
  claim (links_to(links, task) == 0) == every earlier in links { not earlier.has(task) }
}
