// Shows that an order and a start settle a plan's times and cost, so there's one way to carry on.
part of plan

proof fn only_layout(slots: [Slot], cost: Int, jobs: [Job], fresh: Plan) {
  require are_listed(slots, jobs),
    has_true_times(slots, fresh.start),
    is_cost_of(cost, slots, fresh.goal)
  claim every other: Plan {
    if runs_as_listed(other, jobs, fresh) { other.slots == slots and other.cost == cost }
  } by {
    if runs_as_listed(other, jobs, fresh) {
      same_times(slots, other.slots, jobs, fresh.start, slots.size)
    }
  }
}

proof fn same_times(ours: [Slot], theirs: [Slot], jobs: [Job], start: Int, count: Int) {
  require are_listed(ours, jobs), are_listed(theirs, jobs), 0 <= count <= jobs.size
  require has_true_times(ours, start), has_true_times(theirs, start)
  decreases count
  claim every at in 0..count { ours[at] == theirs[at] }

  if count > 0 { same_times(ours, theirs, jobs, start, count - 1) }
}
