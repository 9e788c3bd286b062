// The bookkeeping for series_parallel. A run is some tasks that a best order does back to back. A
// group is some runs, joined far enough that doing the densest first keeps their precedence.
import ../problem { Problem }
import ./ratio

data Run { id: Int, weight: Int, duration: Int, first_task: Int, last_task: Int }

fn is_denser(a: Run, b: Run) -> Bool { ratio.is_denser(a.weight, a.duration, b.weight, b.duration) }
fn is_thinner(a: Run, b: Run) -> Bool { is_denser(b, a) }

// Each run is in both heaps. One that has been joined to another is dropped when it reaches a top.
pub type Group { densest: Heap<Run>, thinnest: Heap<Run> }

// Moves the smaller group's runs into the larger, so that no run moves more than log n times.
pub fn Group.absorb(edit self, take other: Group) {
  var smaller = other
  if smaller.densest.size + smaller.thinnest.size > @densest.size + @thinnest.size {
    swap(edit self, edit smaller)
  }

  for run in smaller.densest.unordered() { @densest.push(run, is_denser) }
  for run in smaller.thinnest.unordered() { @thinnest.push(run, is_thinner) }
}

// is_joined has a flag for each run's id, and next_task links the tasks within each run.
pub type Runs { is_joined: List<Bool>, next_task: List<Int?> }

pub fn Runs.new(task_count: Int) -> Runs {
  Runs { is_joined: List.filled(task_count, false), next_task: List.filled(task_count, none) }
}

pub fn group_of(problem: Problem, task: Int) -> Group {
  weight = problem.tasks[task].weight
  duration = problem.tasks[task].duration
  alone(Run { id: task, weight, duration, first_task: task, last_task: task })
}

fn alone(run: Run) -> Group {
  Group { densest: Heap.of([run], is_denser), thinnest: Heap.of([run], is_thinner) }
}

// Returns the group in which all of `first` precedes all of `second`. The runs that would be out of
// order around the border become one run.
pub fn Runs.in_series(edit self, take first: Group, take second: Group) -> Group {
  var before = first, after = second
  var middle = @top(edit before.thinnest, is_thinner) else panic("a group has a run")
  @is_joined[middle.id] = true
  loop {
    if @top(edit after.densest, is_denser) is some(next) and not is_denser(middle, next) {
      middle = @join(middle, next)
    } else if @top(edit before.thinnest, is_thinner) is some(last) and not is_denser(last, middle) {
      middle = @join(last, middle)
    } else {
      break
    }
  }

  before.absorb(after)
  before.absorb(alone(Run { ..middle, id: @is_joined.size }))
  @is_joined.push(false)
  before
}

fn Runs.top(self, edit heap: Heap<Run>, before: fn(Run, Run) -> Bool) -> Run? {
  while heap.peek() is some(run) and @is_joined[run.id] { heap.pop(before) }
  copy try heap.peek()
}

fn Runs.join(edit self, a: Run, b: Run) -> Run {
  @is_joined[a.id] = true
  @is_joined[b.id] = true
  @next_task[a.last_task] = b.first_task
  Run {
    ..a,
    weight: a.weight + b.weight,
    duration: a.duration + b.duration,
    last_task: b.last_task,
  }
}

// Returns the group's tasks, with the densest run first.
pub fn Runs.order(self, group: Group) -> List<Int> {
  var runs = group.densest.unordered().filter(run => not @is_joined[run.id])
  runs.sort_with(is_denser)
  var order = List<Int>()
  for run in runs {
    var next: Int? = run.first_task
    while next is some(task) {
      order.push(task)
      next = @next_task[task]
    }
  }

  order
}
