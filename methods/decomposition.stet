// The exact method for tasks of one weight, without precedence (Lawler 1977). Some best order has
// the longest task right after all the others that are due by some time, and before all the rest.
// That splits the problem into two of the same kind, and their answers are worth remembering.
import ../budget { Budget, most_table_bytes }
import ../problem { Problem }

// What a visit to a part costs besides its looks at each task, mostly to look parts up.
const steps_per_visit = 60

// What it takes to hold a part, with its answer and its place in the table's index.
const bytes_per_part = 64

// A split takes the room of this many parts, with the lists that are made from it.
const parts_per_split = 5

pub fn applies(problem: Problem) -> Bool {
  problem.tasks.all(task => task.weight == problem.tasks[0].weight)
}

// Returns none if the budget runs out, or it would have to hold too many parts.
pub fn cheapest_order(problem: Problem, edit budget: Budget) -> List<Int>? {
  claim budget.left <= old budget.left

  by_due = problem.order_by(task => (problem.tasks[task].due, problem.tasks[task].duration))
  sorted = problem.only(by_due)
  whole = part_of(sorted, sorted.all_tasks(), 0) else return by_due
  answers = try solve_parts(sorted, whole, most_table_bytes / bytes_per_part, edit budget)
  assemble(sorted, whole, answers).map(task => by_due[task])
}

// The tasks from `first` to `last` that are no longer than `longest`, run from the time `start`.
// From here on, tasks are numbered by due time, and the later of two alike counts as the longer.
data Part { first: Int, last: Int, longest: Int, start: Int }

// One place for a part's longest task, with `ahead` others before it, and what it costs there.
data Split { ahead: Int, before: Part?, after: Part?, penalty: Int }

// There can be millions of these, so one has just enough to make its split again.
data Answer { ahead: Int, cost: Int }

fn length(problem: Problem, task: Int) -> (Int, Int) { (problem.tasks[task].duration, task) }

fn part_of(problem: Problem, members: [Int], start: Int) -> Part? {
  longest = try members.max_by(task => length(problem, task))
  Part { first: members[0], last: members[members.size - 1], longest, start }
}

// It keeps its own stack, since that gets as deep as there are tasks.
fn solve_parts(
  problem: Problem,
  whole: Part,
  most_parts: Int,
  edit budget: Budget,
) -> Map<Part, Answer>? {
  proved require 1 <= most_parts <= most_table_bytes / bytes_per_part

  var answers = Map<Part, Answer>(), stack: List<Part> = [whole]
  while stack.pop() is some(part) {
    // This is the limit on memory, which holds whatever the budget.
    invariant answers.size + stack.size <= most_parts

    if answers.has(part) { continue }
    room = most_parts - answers.size - stack.size - 1
    splits = try splits_of(problem, part, room / parts_per_split, edit budget)
    unsolved = all_sides(splits).filter(side => not answers.has(side))
    if unsolved.is_empty() {
      options = splits.map(split => {
        Answer {
          ahead: split.ahead,
          cost: split.penalty + sides(split).sum(side => answers[side].cost),
        }
      })

      answers[part] = options.min_by(option => option.cost) else panic("one place always remains")
    } else {
      stack.push(part)
      stack.extend(unsolved)
    }
  }

  answers
}

fn all_sides(splits: [Split]) -> List<Part> {
  claim result.size <= 2 * splits.size

  splits.flat_map(split => sides(split))
}

fn sides(split: Split) -> List<Part> { [split.before, split.after].filter_map(side => side) }

// Returns the places for the longest task that can't be ruled out (Szwarc 1993). It has to finish
// before the next task is due, and no sooner than the due time plus the duration of each less
// urgent task that it lets go first. It returns none if there are too many, or the budget runs out.
fn splits_of(problem: Problem, part: Part, most_splits: Size, edit budget: Budget) -> List<Split>? {
  claim budget.left <= old budget.left
  claim if result is some(splits) { splits.size <= most_splits }

  // It pays for each two lengths that it compares.
  claim length.calls.size <= 2 * (old budget.left - budget.left)

  if not budget.spend(part.last - part.first + steps_per_visit) { return none }
  others = others_in(problem, part)
  var splits = List<Split>(), not_before = i128.min_value()
  var finish = part.start + problem.tasks[part.longest].duration
  for count in 0..=others.size {
    next = others.get(count)
    is_ruled_out = next is some(task) and (task < part.longest or finish >= problem.tasks[task].due)
    if not is_ruled_out and finish >= not_before {
      if splits.size == most_splits or not budget.spend(others.size + steps_per_visit) {
        return none
      }

      splits.push(split_at(problem, part, others, count, finish))
    }

    if next is some(task) {
      passing = problem.tasks[task]
      finish += passing.duration
      if task > part.longest {
        not_before = max(not_before, i128(passing.due) + passing.duration)
      }
    }
  }

  splits
}

// Returns a part's tasks, apart from its longest.
inline fn others_in(problem: Problem, part: Part) -> List<Int> {
  var others = List<Int>()
  for task in part.first..=part.last {
    if length(problem, task) < length(problem, part.longest) { others.push(task) }
  }

  others
}

inline fn split_at(problem: Problem, part: Part, others: [Int], ahead: Int, finish: Int) -> Split {
  Split {
    ahead,
    before: part_of(problem, others[..ahead], part.start),
    after: part_of(problem, others[ahead..], finish),
    penalty: problem.penalty(part.longest, finish),
  }
}

// Lists each part's tasks before its longest, then that one, and then those after it.
fn assemble(problem: Problem, whole: Part, answers: Map<Part, Answer>) -> List<Int> {
  var order = List<Int>(), opened = List<(Int, Part?)>(), next: Part? = whole
  loop {
    while next is some(part) {
      others = others_in(problem, part)
      ahead = answers[part].ahead
      start = part.start + others[..ahead].sum(task => problem.tasks[task].duration)
      split = split_at(problem, part, others, ahead, start + problem.tasks[part.longest].duration)
      opened.push((part.longest, split.after))
      next = split.before
    }

    (longest, after) = opened.pop() else return order
    order.push(longest)
    next = after
  }
}
