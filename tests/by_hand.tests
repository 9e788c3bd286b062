// A plan for late jobs costs no more than the order by hand, whatever the budget.
import deadlines { Job, default_budget, solve }
import ./model { job, with_firm }

// There's more work than fits, and at best 3 jobs in 10 are late.
fn like_pairs(count: Int) -> List<Job> {
  List.filled_by(count, at => at + 1).map(i => {
    job("j{i}", 10, 7 * i, after: if i % 2 == 0 { ["j{i - 1}"] } else { [] })
  })
}

fn behind_proofs() -> List<Job> {
  [
    job("proofs", 10, 5),
    job("books", 10, 20, after: ["proofs"]),
    job("a", 10, 10),
    job("b", 10, 20),
    job("c", 10, 30),
  ]
}

test "most of a list of like pairs is on time, with no budget" {
  expect solve(like_pairs(20), :late_jobs, budget: 0).cost <= 7
  expect solve(like_pairs(100), :late_jobs, budget: 0).cost <= 31
}

test "the search still finds a better order than by hand" {
  plan = solve(like_pairs(20), :late_jobs)
  expect plan.cost == 6 and plan.is_optimal()
}

test "a job that's late anyway is put off, with the one that waits for it" {
  expect solve(behind_proofs(), :late_jobs, budget: 0).cost == 2
}

test "a firm job isn't put off, and nor is what it waits for" {
  budget = each(0, 100, default_budget, Int.max_value())
  plan = solve(with_firm(behind_proofs(), ["books"]), :late_jobs, budget)
  expect plan.order()[..2] == ["proofs", "books"]
  expect budget < default_budget or (plan.cost == 3 and plan.is_optimal())
}
