# deadlines

A Stet package for one printer, crew or thread that has more work than it can finish on time. It orders the jobs to minimize late jobs, worst lateness or weighted delay, and says how soon a new job can safely be promised.

Add it with `stet add PATH/TO/THIS/FOLDER shop/deadlines`, and then:

```stet
import shop/deadlines { Job }

fn main() {
  jobs = [
    Job { name: "banner", duration: 50, due: 60 },
    Job { name: "thesis", duration: 30, due: 75 },
    Job { name: "binding", duration: 15, due: 70, weight: 5, after: ["thesis"] },
  ]

  var plan = deadlines.solve(jobs, :weighted_delay)
  Console.print("cost {plan.cost}, optimal: {plan.is_optimal()}")  // cost 35, optimal: true
  for slot in plan.slots { Console.print("{slot.job.name} {slot.lateness}") }

  due = plan.promise(10)  // 10, since the thesis and its binding can wait that long
  plan.add(Job { name: "posters", duration: 10, due })
  Console.print(plan.order().join(", "))  // posters, thesis, binding, banner
}
```

Times are whole numbers in any one unit, and work starts at 0. Lateness is finish minus due time, so it's negative for an early job. demo/main.stet is a longer example, which `stet build demo/main.stet -o tmp/demo && tmp/demo` builds and runs.

| Call | What it does |
|-|-|
| `solve(jobs, goal, budget)` | Returns a `Plan`, with its `slots` in order, its `cost` and its `method`. The budget is optional. |
| `plan.is_optimal()` | Says whether an exact method applied or the search finished. |
| `plan.promise(duration, after)` | Returns the earliest due time for a new job that leaves every on-time job on time. `after` is optional. |
| `plan.add(job)` | Adds a job so that it's on time and no on-time job becomes late, or else fails with `:too_soon(earliest)`. Jobs that were already late may get later. |

**Keep a promise with `add`.** Calling `solve` again minimizes the goal afresh, and may give up a job that was on time.

The calls fail with a `Refusal` for a repeated or unknown name, a cycle, a negative duration or weight, or numbers whose sums might not fit in an Int.

## Which method it uses
It first sets aside the jobs that cost nothing at the end, and then looks at the shape of the rest.

| Goal | Shape | `plan.method` |
|-|-|-|
| `:worst_lateness`, the largest lateness | Any | `:earliest_due_first` |
| `:late_jobs`, how many are late | No precedence | `:moore_hodgson` |
| `:weighted_delay`, the sum of weight × lateness over late jobs | No precedence, and no job can be early | `:smith_ratio` |
| | Chains, trees or other series-parallel precedence, and no job can be early | `:series_parallel` |
| | No precedence, and shorter jobs are also heavier and due sooner | `:agreeable_order` |
| | No precedence, and all have one duration | `:assignment`, budgeted |
| | No precedence, and all have one weight | `:decomposition`, budgeted |
| Either of the last two | Every job can be on time | `:earliest_due_first` |
| | A single chain | `:only_order` |
| | Anything else | `:finished_search` or `:unfinished_search`, budgeted |

`:moore_hodgson`, `:smith_ratio` and `:agreeable_order` also apply with precedence, if their order happens to keep it. The methods that aren't budgeted take a few seconds at most for a million jobs, as do `promise` and `add`.

The budget counts steps and not time, so the same call always gives the same plan. The default, 100 million, takes about a second. On random jobs, that was usually enough for the search to finish 30 jobs, the decomposition 100 and the assignment 300. If it runs out, you get the best order found, which isn't called optimal. A larger budget also takes more memory.

## What's proved and what's tested
**Proved** of every plan:
- Jobs run back to back from time 0, each for its whole duration, and never overlap.
- Each lateness, and the cost, is the true one for that order.
- An `add` that's refused changes nothing.

**Checked on every call,** by checks that are proved to be enough. A bug in a method would panic, and not return a wrong plan:
- The plan has each of your jobs exactly once, and none starts before its predecessors finish.
- After `add`, the new job is on time, and so is every job that was.

**Only tested,** against exhaustive answers for up to 10 jobs:
- An order that's called optimal has the least cost, and each shape gets its exact method.
- `promise` gives the earliest safe time, and `add` accepts that time.
- Numbers near the limits of Int are refused or solved, and don't overflow.

That the search stops at its budget is only tested too, on up to 100,000 jobs.
