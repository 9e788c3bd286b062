// The parts of lists whose jobs are numbered from 1. It isn't a .tests file, so that the scripts in
// test/ and slow/ can import it too.
import deadlines { Job }

pub fn numbered(count: Int, job: fn(Int) -> Job) -> List<Job> {
  List.filled_by(count, at => job(at + 1))
}

// Durations from 1 to 100, in a scattered order.
pub fn scattered(i: Int) -> Int { 37 * i % 100 + 1 }

// Each even job waits for the one before it, where job i is named "j{i}".
pub fn paired(i: Int) -> List<Text> {
  if i % 2 == 0 { ["j{i - 1}"] } else { [] }
}

// There's more work than fits, and at best 3 jobs in 10 are late.
pub fn like_pairs(count: Int) -> List<Job> {
  numbered(count, i => Job { name: "j{i}", duration: 10, due: 7 * i, after: paired(i) })
}
