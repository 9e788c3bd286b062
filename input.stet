// What a caller describes: the jobs, what to minimize, and the ways that a list can be wrong.

// Times are whole numbers in any one unit, and the resource is free from time 0, or from when it's
// planned again.
pub data Job {
  name: Text,
  duration: Int,
  // A job that finishes exactly at this time is on time. It's negative if it has already passed.
  due: Int,
  // What each unit of delay costs. Only the goal :weighted_delay reads it.
  weight: Int = 1,
  // The names of the jobs that have to finish before this one starts.
  after: List<Text> = [],
  // A firm job is never late in any plan.
  firm: Bool = false,
}

pub type Goal =
  // How many jobs finish after their due times.
  | late_jobs
  // The largest lateness of any job, which is negative if they're all early.
  | worst_lateness
  // The sum of weight times lateness, over the jobs that are late.
  | weighted_delay

pub type Refusal =
  | duplicate_name(Text)
  | negative_duration(Text)
  | negative_weight(Text)
  // Holds the name that no job has.
  | unknown_predecessor(Text)
  // Each of these jobs waits for the next, and the last waits for the first.
  | cycle(List<Text>)
  // A time or a cost might not fit in an Int.
  | too_large
  // The job being added can't be on time without making another late. Holds the earliest due time
  // that would do.
  | too_soon(Int)
  // No order has every firm job on time. Holds the firm jobs that are due by the earliest time that
  // can't be met, sorted, and how long they overrun it, with all that they wait for.
  | overbooked(List<Text>, Int)
  // Planning again can't go back in time. Holds the plan's start.
  | before_start(Int)
  // A job that was said to be done or released isn't in the plan.
  | unknown_job(Text)
  // This job was said to be done, but it waits for one that wasn't.
  | out_of_order(Text)

Refusal is Shown {
  fn text(self) -> Text {
    match self {
      :duplicate_name(name) => "two jobs are named {name}"
      :negative_duration(name) => "{name} has a negative duration"
      :negative_weight(name) => "{name} has a negative weight"
      :unknown_predecessor(name) => "a job waits for {name}, but no job has that name"
      :cycle(names) => "these jobs wait for each other: {names.join(", ")}"
      :too_large => "the times or weights are too large to add up in 64 bits"
      :too_soon(earliest) => "the new job can't be promised before {earliest}"
      :overbooked(names, short_by) => {
        "these firm jobs, with all that they wait for, overrun by {short_by}: {names.join(", ")}"
      }
      :before_start(start) => "the plan can't go back before its start, {start}"
      :unknown_job(name) => "the plan has no job named {name}"
      :out_of_order(name) => "{name} can't be done, since it waits for a job that isn't"
    }
  }
}

// Whether a list has none of the faults that it can be refused for, apart from a cycle.
pub spec fn is_well_formed(jobs: [Job], goal: Goal, start: Int) -> Bool {
  has_valid_names(jobs) and has_valid_numbers(jobs, goal, start)
}

pub spec fn has_valid_names(jobs: [Job]) -> Bool {
  every at, job in jobs {
    (every earlier in 0..at { jobs[earlier].name != job.name }) and every name in job.after {
      any other in jobs { other.name == name }
    }
  }
}

// The times and the cost have to fit in an Int, even if each job came last.
pub spec fn has_valid_numbers(jobs: [Job], goal: Goal, start: Int) -> Bool {
  end = start + jobs.sum(job => job.duration)
  end <= Int.max_value()
    and (every job in jobs {
      job.duration >= 0 and job.weight >= 0 and end - job.due <= Int.max_value()
    })
    and if goal is :weighted_delay { jobs.sum(job => delay_at(job, end)) <= Int.max_value() }
}

pub spec fn delay_at(job: Job, finish: Int) -> Int { job.weight * max(finish - job.due, 0) }
