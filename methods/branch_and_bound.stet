// The exhaustive search. It chooses the last task, then the one before it, and so on, and skips
// only choices that are shown to be no better than one that it does try.
import bitset { BitSet }
import ../budget { Budget, most_table_bytes }
import ../method { Solution }
import ../problem { Problem }
import ./bounds { Bounds }
import ./ratio
import ./waiting { count_waiting }

// The most sets to remember, if they fit. Past that the search is only slower.
const most_sets = 1 << 20

// What a choice costs besides its looks at each task, mostly to look its set up.
const steps_per_choice = 40

// Returns an order that costs no more than `known`, which is optimal if the search finishes.
pub fn find_order(
  problem: Problem,
  known: [Int],
  edit budget: Budget,
  most_remembered: Size = most_sets,
) -> Solution {
  claim budget.left <= old budget.left
  claim result.method is :finished_search | :unfinished_search

  // The order is called optimal just when the budget never cut the search short.
  claim result.method.is_optimal == (Budget.spend never returned false)
  claim if result.method.is_optimal { Search.run returned true }

  // However long the list is, the sets that it may remember fit in memory.
  claim before Search.run(started, _, _) {
    started.most_remembered * bytes_per_set(known.size) <= most_table_bytes
  }

  limits = bounds.prepare(problem, edit budget)
    else return Solution { order: known, method: :unfinished_search }

  var search = Search {
    limits,
    candidates: known.reversed(),
    best: known,
    best_cost: problem.cost(known),
    unplaced: BitSet.new().complement(known.size),
    waited_for_by: count_waiting(problem),
    now: problem.end,
    most_remembered: min(most_remembered, most_table_bytes / bytes_per_set(known.size)),
  }

  is_finished = search.run(problem, edit budget)
  Solution {
    order: search.best,
    method: if is_finished { :finished_search } else { :unfinished_search },
  }
}

// What it takes to remember a set: a bit for each task, its cost and its place in the table.
fn bytes_per_set(task_count: Size) -> Int { task_count / 8 + 64 }

// It builds from the end too, but keeps no Tail. It takes choices back, and looks at every task for
// each choice, so it has no use for being told which have just become free.
type Search {
  limits: Bounds,
  // Every task, in the order to try them.
  candidates: List<Int>,
  best: List<Int>,
  best_cost: Int,
  // The tasks that have been placed, last first, and their cost.
  tail: List<Int> = [],
  tail_cost: Int = 0,
  unplaced: BitSet,
  // For each task, how many unplaced ones wait for it.
  waited_for_by: List<Int>,
  // When the unplaced tasks end and the tail starts.
  now: Int,
  // The cheapest tail that has been tried after each set of unplaced tasks.
  cheapest_tails: Map<List<u64>, Int> = Map(),
  most_remembered: Size,
}
  claim @cheapest_tails.size <= @most_remembered

// The candidates that are still to be tried for one position, as a range of their list.
data Choices { next: Int, end: Int, is_forced: Bool }

// Returns whether it finished. It keeps its own stack, since that gets as deep as there are tasks.
fn Search.run(edit self, problem: Problem, edit budget: Budget) -> Bool {
  spec count = old @candidates.size

  proved require @tail.is_empty()
  claim budget.left <= old budget.left
  claim result == (Budget.spend never returned false)

  // It hasn't finished until it has come back from every choice that it made.
  claim if result { @tail.is_empty() }

  // It pays for a look at every task whenever it weighs a choice, and for two more if it makes it.
  claim count * (Search.gains_by_waiting.calls.size + 2 * Search.place.calls.size)
    <= old budget.left - budget.left
  claim before Search.has_better_rival(_, _, _) {
    Search.has_better_rival.calls.size < Search.gains_by_waiting.calls.size
  }

  claim before Bounds.least_cost(_, _, _) {
    Bounds.least_cost.calls.size < Search.place.calls.size + 1
  }

  if @limits.least_cost(problem, @unplaced) >= @best_cost { return true }
  var stack: List<Choices> = [@choices(problem)]
  while stack.pop() is some(choices) {
    invariant @candidates.size == count and @tail.size == max(stack.size - 1, 0)
    invariant count * (Search.gains_by_waiting.calls.size + 2 * Search.place.calls.size)
      <= old budget.left - budget.left

    at = @next_ready(problem, choices) else {
      if not @tail.is_empty() { @take_back(problem) }
      continue
    }

    stack.push(Choices { ..choices, next: at + 1 })
    task = @candidates[at]
    if not budget.spend(@candidates.size) { return false }
    if not choices.is_forced
        and (@gains_by_waiting(problem, task) or @has_better_rival(problem, task)) {
      continue
    }

    if not budget.spend(2 * @candidates.size + steps_per_choice) { return false }
    @place(problem, task)
    if @is_promising(problem) { stack.push(@choices(problem)) } else { @take_back(problem) }
  }

  true
}

// Whether a task can go just before the tail. That only moves the others earlier, so it never
// leaves them overbooked.
fn Search.is_ready(self, problem: Problem, task: Int) -> Bool {
  @waited_for_by[task] == 0 and @unplaced.has(task) and problem.tasks[task].may_finish_at(@now)
}

fn Search.next_ready(self, problem: Problem, choices: Choices) -> Int? {
  choices.next
    + try @candidates[choices.next..choices.end].find_where(task => @is_ready(problem, task))
}

// A task that costs no more here than anywhere else is the only choice that has to be tried.
fn Search.choices(self, problem: Problem) -> Choices {
  forced = @candidates.find_where(task => {
    @is_ready(problem, task)
      and (problem.penalty(task, @now) == 0
        or (problem.goal is :late_jobs and @limits.is_doomed[task]))
  })

  at = forced else return Choices { next: 0, end: @candidates.size, is_forced: false }
  Choices { next: at, end: at + 1, is_forced: true }
}

// Whether the tail would be strictly cheaper with this task further back in it than at its front.
fn Search.gains_by_waiting(self, problem: Problem, task: Int) -> Bool {
  duration = problem.tasks[task].duration
  cost_here = problem.penalty(task, @now)
  var finish = @now, saved = 0
  for passed in reverse @tail {
    if problem.is_linked(task, passed) { return false }
    finish += problem.tasks[passed].duration
    if not problem.tasks[task].may_finish_at(finish) { return false }
    saved += problem.penalty(passed, finish) - problem.penalty(passed, finish - duration)
    if problem.penalty(task, finish) - cost_here < saved { return true }
  }

  false
}

// Whether some other task could always trade places with this one, and go last, for no more cost.
// A rival has to rank higher, so that two alike don't rule each other out.
fn Search.has_better_rival(self, problem: Problem, task: Int) -> Bool {
  if not problem.predecessors[task].is_empty() { return false }
  a = problem.tasks[task]
  @candidates.any(rival => {
    b = problem.tasks[rival]
    @is_ready(problem, rival)
      and (a.duration, task) < (b.duration, rival)
      and if problem.goal is :late_jobs {
        // Both would be late here, and this one is on time in any place where its rival is.
        a.due - a.duration >= b.due - b.duration
      } else {
        ratio.goes_before(a, b)
      }
  })
}

// Whether the unplaced tasks are worth ordering. It also records what this tail has shown.
fn Search.is_promising(edit self, problem: Problem) -> Bool {
  if @tail_cost >= @best_cost { return false }
  if @tail.size == @candidates.size {
    @best = @tail.reversed()
    @best_cost = @tail_cost
    return false
  }

  if edit @cheapest_tails.get(@unplaced.key()) is some(cheapest) {
    if cheapest <= @tail_cost { return false }
    cheapest = @tail_cost
  } else if @cheapest_tails.size < @most_remembered {
    @cheapest_tails[@unplaced.key()] = @tail_cost
  }

  @tail_cost + @limits.least_cost(problem, @unplaced) < @best_cost
}

fn Search.place(edit self, problem: Problem, task: Int) {
  @tail.push(task)
  @tail_cost += problem.penalty(task, @now)
  @now -= problem.tasks[task].duration
  @unplaced.remove(task)
  for earlier in problem.predecessors[task] { @waited_for_by[earlier] -= 1 }
}

fn Search.take_back(edit self, problem: Problem) {
  task = @tail.pop() else panic("only a placed task is taken back")
  @now += problem.tasks[task].duration
  @tail_cost -= problem.penalty(task, @now)
  @unplaced.add(task)
  for earlier in problem.predecessors[task] { @waited_for_by[earlier] += 1 }
}
