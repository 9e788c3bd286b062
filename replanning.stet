// Works out which jobs are left to plan, once some are finished or released.
import ./input { Job, Refusal }
import ./names { positions_by_name }
import ./plan { Slot, has_unique_names }
import ./safety { are_known }

// Returns the unfinished jobs, in the plan's order.
pub fn jobs_left(slots: [Slot], done: [Text], release: [Text]) -> List<Job> {
  proved require has_unique_names(slots)
  claim succeeds == is_valid_report(slots, done, release)
  claim if fails { fails :unknown_job(_) | :out_of_order(_) }
  claim if succeeds { are_jobs_left(slots, result, done, release) }

  positions = positions_by_name(slots, slot => slot.job.name)
  check_known(done, positions)
  check_known(release, positions)

  prove are_known(slots, done) and are_known(slots, release)
  finished = Set.of(done)
  for at, name in done {
    invariant every slot in slots {
      if done[..at].has(slot.job.name) { may_be_done(slot.job, done) }
    }

    if not slots[positions[name]].job.after.all(earlier => finished.has(earlier)) {
      fail Refusal.out_of_order(name)
    }
  }

  released = Set.of(release)
  var left = List<Job>()
  for at, slot in slots {
    invariant are_jobs_left(slots[..at], left, done, release)

    job = slot.job
    if finished.has(job.name) { continue }
    left.push(Job {
      ..job,
      after: job.after.filter(name => not finished.has(name)),
      firm: job.firm and not released.has(job.name),
    })
  }

  left
}

fn check_known(names: [Text], positions: Map<Text, Int>) {
  claim succeeds == every name in names { positions.has(name) }

  for name in names {
    if not positions.has(name) { fail Refusal.unknown_job(name) }
  }
}

// Each name is in the plan, and no finished job waits for one that isn't finished.
pub spec fn is_valid_report(slots: [Slot], done: [Text], release: [Text]) -> Bool {
  are_known(slots, done) and are_known(slots, release) and every slot in slots {
    if done.has(slot.job.name) { may_be_done(slot.job, done) }
  }
}

spec fn may_be_done(job: Job, done: [Text]) -> Bool {
  every name in job.after { done.has(name) }
}

// The job is unfinished, and `kept` is the same but for a release and the links to finished jobs.
pub spec fn stays_as(job: Job, kept: Job, done: [Text], release: [Text]) -> Bool {
  not done.has(job.name)
    and kept.name == job.name
    and kept.duration == job.duration
    and kept.due == job.due
    and kept.weight == job.weight
    and kept.firm == (job.firm and not release.has(job.name))
    and kept.after == job.after.filter(name => not done.has(name))
}

// Whether `jobs` are what the unfinished jobs of `slots` stay as, in the same order.
pub spec fn are_jobs_left(slots: [Slot], jobs: [Job], done: [Text], release: [Text]) -> Bool {
  left = unfinished(slots, done)
  jobs.size == left.size and every at, slot in left { stays_as(slot.job, jobs[at], done, release) }
}

// Whether a later plan runs the jobs that are left in that order.
pub spec fn carries_on(slots: [Slot], later: [Slot], done: [Text], release: [Text]) -> Bool {
  are_jobs_left(slots, later.map(slot => slot.job), done, release)
}

spec fn unfinished(slots: [Slot], done: [Text]) -> [Slot] {
  slots.filter(slot => not done.has(slot.job.name))
}

pub proof fn none_is_lost(slots: [Slot], jobs: [Job], done: [Text], release: [Text]) {
  require are_jobs_left(slots, jobs, done, release)
  claim every slot in slots {
    done.has(slot.job.name) or any kept in jobs { stays_as(slot.job, kept, done, release) }
  }
}
