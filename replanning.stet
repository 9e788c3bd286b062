// Works out which jobs are left to plan, once some are finished or released.
import ./input { Job, Refusal }
import ./plan { Slot }

// Returns the unfinished jobs, in the plan's order.
pub fn jobs_left(slots: [Slot], done: [Text], release: [Text]) -> List<Job> {
  positions = positions_by_name(slots)
  for name in done + release {
    if not positions.has(name) { fail Refusal.unknown_job(name) }
  }

  finished = Set.of(done)
  for name in done {
    if not slots[positions[name]].job.after.all(earlier => finished.has(earlier)) {
      fail Refusal.out_of_order(name)
    }
  }

  released = Set.of(release)
  var left = List<Job>()
  for slot in slots {
    job = slot.job
    if finished.has(job.name) { continue }
    left.push(Job {
      ..job,
      after: job.after.filter(name => not finished.has(name)),
      firm: job.firm and not released.has(job.name),
    })
  }

  left
}

fn positions_by_name(slots: [Slot]) -> Map<Text, Int> {
  var positions = Map<Text, Int>()
  for at, slot in slots { positions[slot.job.name] = at }
  positions
}
