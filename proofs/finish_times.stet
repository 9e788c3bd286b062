// Shows that a job finishes at the start plus the durations so far.
import ../input { Job }
import ../plan { Slot, has_true_times }

// `items` stand for the first slots, as jobs, tasks or positions do, and have their durations.
pub proof fn finish_is_sum<T: Exact>(
  slots: [Slot],
  start: Int,
  items: [T],
  duration: fn(T) -> Int,
) {
  require has_true_times(slots, start), items.size <= slots.size
  require every at, item in items { duration(item) == slots[at].job.duration }
  decreases items.size
  claim start + items.sum(duration)
    == if items.size == 0 { start } else { slots[items.size - 1].finish }

  if items.size > 0 {
    finish_is_sum(slots, start, items[..items.size - 1], duration)
  }
}

pub spec fn duration_at(jobs: [Job], at: Int) -> Int {
  if 0 <= at < jobs.size { jobs[at].duration } else { 0 }
}
