// Checks the answers for lists that take too long without an optimized build.
import deadlines { Job, solve }

fn numbered(count: Int, job: fn(Int) -> Job) -> List<Job> {
  List.filled_by(count, at => job(at + 1))
}

// Each even job waits for the one before it.
fn paired(i: Int) -> List<Text> {
  if i % 2 == 0 { ["job {i - 1}"] } else { [] }
}

fn check_like_pairs() {
  jobs = numbered(20_000, i => Job { name: "job {i}", duration: 10, due: 7 * i, after: paired(i) })
  late = solve(jobs, :late_jobs).cost
  if late > 6001 {
    panic("like pairs have {late} jobs late, which is more than by hand")
  }
}

fn main() { check_like_pairs() }
