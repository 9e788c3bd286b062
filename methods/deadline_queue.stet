// Tasks that wait for the time to fall to their deadlines, as an order is built from its end.
import ../orders { meets }

pub type DeadlineQueue { too_late: Heap<(Int, Int)>, on_time: Heap<Int> }
  claim is_heap(@too_late.items(), has_later_deadline)

// Ties need no order, since tasks with one deadline all become on time together.
fn has_later_deadline(a: (Int, Int), b: (Int, Int)) -> Bool { a.0 > b.0 }

pub fn DeadlineQueue.new() -> DeadlineQueue {
  claim every task: Int { not result.has(task) }

  DeadlineQueue { too_late: Heap(), on_time: Heap() }
}

pub fn DeadlineQueue.push(edit self, task: Int, deadlines: [Int], now: Int) {
  proved require @agrees_with(deadlines, now) and 0 <= task < deadlines.size
  claim @agrees_with(deadlines, now)
  claim every other: Int { @has(other) == (other == task or (old self).has(other)) }

  if deadlines[task] >= now {
    @on_time.push(task, (a, b) => a > b)
  } else {
    @too_late.push((deadlines[task], task), has_later_deadline)
  }
}

// Removes the highest task that would meet its deadline if it finished now.
pub fn DeadlineQueue.pop(edit self, deadlines: [Int], now: Int) -> Int? {
  proved require @agrees_with(deadlines, now)
  claim @agrees_with(deadlines, now)
  claim if result is some(task) { (old self).has(task) and meets(deadlines, task, now) }
  claim if result is none {
    every task: Int { not (@has(task) and meets(deadlines, task, now)) }
  }

  claim every other: Int { result == other or @has(other) == (old self).has(other) }

  while @too_late.peek() is some((deadline, task)) and deadline >= now {
    invariant every other: Int { @has(other) == (old self).has(other) }

    @on_time.push(task, (a, b) => a > b)
    @too_late.pop(has_later_deadline)
  }

  @on_time.pop((a, b) => a > b)
}

pub spec fn DeadlineQueue.has(self, task: Int) -> Bool {
  @on_time.items().has(task) or any entry in @too_late.items() { entry.1 == task }
}

pub spec fn DeadlineQueue.agrees_with(self, deadlines: [Int], now: Int) -> Bool {
  (every entry in @too_late.items() { deadlines.get(entry.1) == entry.0 })
    and every task in @on_time.items() { meets(deadlines, task, now) }
}
