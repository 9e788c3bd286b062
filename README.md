# deadlines

A Stet package for one printer, crew or thread that has more work than it can finish on time. It orders the jobs to minimize late jobs, worst lateness or weighted delay, and says how soon a new job can safely be promised.

Add it with `stet add PATH/TO/THIS/FOLDER shop/deadlines`, and then:

```stet
import shop/deadlines { Job }

fn main() {
  jobs = [
    Job { name: "banner", duration: 50, due: 60 },
    Job { name: "thesis", duration: 30, due: 75 },
    Job { name: "binding", duration: 15, due: 70, weight: 5, after: ["thesis"] },
  ]

  var plan = deadlines.solve(jobs, :weighted_delay)
  Console.print("cost {plan.cost}, optimal: {plan.is_optimal()}")  // cost 35, optimal: true
  for slot in plan.slots { Console.print("{slot.job.name} {slot.lateness}") }

  due = plan.promise(10)  // 10, since the thesis and its binding can wait that long
  plan.add(Job { name: "posters", duration: 10, due })
  Console.print(plan.order().join(", "))  // posters, thesis, binding, banner
}
```

Times are whole numbers in any one unit, and work starts at 0 until you plan again. Lateness is finish minus due time, so it's negative for an early job. demo/main.stet is a longer example, which `stet build demo/main.stet -o tmp/demo && tmp/demo` builds and runs.

| Call | What it does |
|-|-|
| `solve(jobs, goal, budget)` | Returns a `Plan`, with its `slots` in order, its `start`, its `cost` and its `method`. The budget is optional. |
| `plan.is_optimal()` | Says whether an exact method applied or the search finished. |
| `plan.promise(duration, after)` | Returns the earliest due time for a new job that leaves every on-time job on time. `after` is optional. |
| `plan.add(job)` | Adds a job so that it's on time and no on-time job becomes late, or else fails with `:too_soon(earliest)`. Jobs that were already late may get later. |
| `plan.replan(now, done, release, budget)` | Plans the unfinished jobs as work that starts at `now`, and keeps their order unless there's a reason to change it. Only `now` is required. |

**Add a promise as a firm job.** `promise` and `add` protect every on-time job. But `solve` and `replan` minimize the goal afresh, and may give up any job that isn't firm.

The calls fail with a `Refusal` for a repeated or unknown name, a cycle, a negative duration or weight, or numbers whose sums might not fit in an Int. If `add` would refuse a duration as too large, so does `promise`.

## Firm jobs, and planning again
A job with `firm: true` is never late. The goal is minimized over just the orders that have every firm job on time, and "optimal" means best among those. If there's such an order you get one, even with a budget of 0. Here is a day with a firm promise:

```stet
import shop/deadlines { Job }

fn main() {
  jobs = [
    Job { name: "banner", duration: 50, due: 60, firm: true },
    Job { name: "thesis", duration: 30, due: 75 },
    Job { name: "binding", duration: 15, due: 70, weight: 5, after: ["thesis"] },
  ]

  var plan = deadlines.solve(jobs, :weighted_delay)
  Console.print("{plan.promise(25)}")  // 75, so it's safe to promise menus by 95
  plan.add(Job { name: "menus", duration: 25, due: 95, firm: true })

  // The banner runs 5 over. The binding is costly, but the promise holds.
  plan.replan(55, done: ["banner"])
  Console.print(plan.order().join(", "))  // menus, thesis, binding

  // The printer jams until 75, which is too late for the menus.
  plan.replan(75) catch :overbooked(names, short_by) {
    Console.print("{names.join(", ")} would be {short_by} late")  // menus would be 5 late
    plan.replan(75, release: names)
  }

  Console.print(plan.order().join(", "))  // thesis, binding, menus
}
```

If no order has every firm job on time, the call fails with `:overbooked(names, short_by)`. That's for the earliest firm due time that can't be met. `names` are the firm jobs due by then, sorted, and `short_by` is how long they overrun it, with all that they wait for. Every other refusal comes first.

In `replan`, the jobs named in `done` leave the plan and the others' `after`, and their names are forgotten. They needn't be the first jobs. Those named in `release` stop being firm for good. Each job that's left needs its whole duration, and due times stay as they are. `plan.start` becomes `now`, and promises and added jobs count from it. A refusal leaves the plan as it was. Before those of `solve`, they are:
1. `:before_start(start)`, if `now` is before `plan.start`;
2. `:unknown_job(name)`, for the first name in `done`, or else in `release`, that isn't in the plan;
3. `:out_of_order(name)`, for the first job in `done` that waits directly for one that isn't.

### When your order is kept
`replan` solves afresh, and compares that with **carrying on**: the unfinished jobs, in the order that the plan has them, back to back from `now`. It keeps your order if carrying on has every firm job on time and costs no more. Otherwise you get the fresh order, which may cost more if that's what it takes to keep a firm job on time.

Cost is the plan's goal alone, over the unfinished jobs, and a tie keeps your order. For `:worst_lateness`, finishing earlier is a gain even if no job is late. The comparison takes nothing from the budget, and happens with a budget of 0 too.

Either way, the times, lateness and cost are those of the order that you get. `plan.method` and `plan.is_optimal()` are what solving afresh gave, since they say how much is known about the cost. So a kept order needn't be the one that its method would make.

## Which method it uses
It first sets aside the jobs that cost nothing at the end, unless they're firm and would be late there, and then looks at the shape of the rest.

| Goal | Shape | `plan.method` |
|-|-|-|
| `:worst_lateness`, the largest lateness | Any | `:earliest_due_first` |
| `:late_jobs`, how many are late | No precedence | `:moore_hodgson` |
| `:weighted_delay`, the sum of weight × lateness over late jobs | No precedence, and no job can be early | `:smith_ratio` |
| | Chains, trees or other series-parallel precedence, and no job that can be late can be early | `:series_parallel` |
| | No precedence, and shorter jobs are also heavier and due sooner | `:agreeable_order` |
| | No precedence, and all have one duration | `:assignment`, budgeted |
| | No precedence, and all have one weight | `:decomposition`, budgeted |
| | No precedence, and all have one due time | `:common_due`, budgeted |
| Either of the last two | Every job can be on time | `:earliest_due_first` |
| | A single chain | `:only_order` |
| | Jobs that have to be first or last, around any of these shapes | The method for the rest |
| | Anything else | `:finished_search` or `:unfinished_search`, budgeted |

For the last two goals, a job that every other waits for, or that waits for all the others, has no choice of place, even if the waiting is through others. There may be several in a row, and at both ends. If no exact method fits with those jobs in, the rest is solved as a list of its own that starts when the first jobs end. The fixed jobs' lateness still counts, so `:earliest_due_first` can then mean that only they are late.

Worst lateness, `:moore_hodgson` and `:assignment` are exact whatever is firm, also between jobs that have to be first or last. Any other method counts if its order happens to have the firm jobs on time, and otherwise the list is searched.

For `:series_parallel`, a job can't be late if it's on time even when only the jobs that wait for it come after it, directly or through others. Such a job may weigh anything.

`:moore_hodgson`, `:smith_ratio` and `:agreeable_order` also apply with precedence, if their order happens to keep it. The methods that aren't budgeted take a few seconds at most for a million jobs, as do `promise` and `add`.

The budget counts steps and not time, so the same call always gives the same plan. The default, 100 million, takes about a second for up to 10,000 jobs, and about ten for a million. On random jobs, that was usually enough for the search to finish 30 jobs, the decomposition 100 and the assignment 300. It's always enough for `:common_due` on 100 jobs with durations up to 100. That method's price is about n² times the work before the due time or after it, whichever is less. If the budget can't pay that, or its table would take over 64 MiB, the list is searched with the whole budget.

A larger budget first does just what the default does. If that gives an optimal plan, you get it in the same time, even with `Int.max_value()`. Otherwise it goes on with the steps that are left, and never gives a costlier plan than the default. An exact method has to be paid for from those steps, and a hard list may use them all.

**No budget takes over 500 MB more memory than a budget of 0 does.** Where an exact method would need more, the list is searched.

If the budget runs out, you get the best order found, which isn't called optimal. **An unfinished search may still be far from the best.** But for `:late_jobs`, with any budget, a plan costs no more than the **order by hand**, if that has the firm jobs on time. That order goes down the one that `:worst_lateness` gives, and puts off each job that would be late if it were done next, or that waits for one that's put off. It does those at the end, in the same order.

## What's proved and what's tested
### Every plan
**Proved:** jobs run back to back from the plan's start, each for its whole duration, and never overlap. Each lateness, and the cost, is the true one for that order, also when `replan` keeps it. `solve` refuses a list with a repeated or unknown name, a negative duration or weight, or a time or cost that wouldn't fit in an Int if each job came last. It refuses no other list, except as a cycle or as overbooked.

**Checked on every call of `solve` and `replan`,** by checks that are proved to be enough: the plan has each of your jobs exactly once, none starts before its predecessors finish, and no firm job is late. A bug that broke one of those rules would panic, and not return the plan.

**Only tested:** that a cycle which `solve` or `replan` reports is a real one, that a refusal names the right fault, and that neither call panics or overflows, even near the limits of Int.

### Firm jobs
**Proved:** no plan has a firm job late. For `solve` and `replan` that rests on the check above, and `add` needs no check. `solve` and `replan` fail with `:overbooked` only if no order has every firm job on time.

**Only tested:** that you get a plan whenever there is such an order, and `:overbooked` whenever there's none, and never a panic in place of either. So are the names and the overrun that it reports.

### Planning again
**Proved,** given the checks above:
- The new plan has each unfinished job exactly once, and no other. Each is as it was, but for a release and its links to finished jobs.
- It has the same goal, its start is `now`, and no job starts before that.
- It either carries on or is the fresh plan. That's what solving gives for the unfinished jobs, from `now`, with the plan's goal and the budget that you gave.
- It has the fresh plan's method and costs no more, so its label "optimal" can be trusted as far as `solve`'s.
- If carrying on has the firm jobs on time, your order only changes for one that costs less.
- `replan` refuses a time before the start, a name that isn't in the plan, and a finished job that waits for an unfinished one. Otherwise it refuses the jobs that are left just for the reasons that `solve` has, counted from `now`.
- A `replan` that's refused changes nothing.

**Only tested:** which refusal and which name you get for a fault in `done` or `release`.

### Promises
**Proved,** for any number of jobs and of names in `after`. safety.stet defines the terms.
- `promise` gives the earliest safe time. Some order finishes the new job by then and leaves every on-time job on time, and no order does that sooner.
- `promise` refuses only a negative duration, an unknown name, or a duration that could make a time or the cost too large if each late job came last.
- `add` accepts the promised time, or any later one, if the job has a new name and a weight that isn't negative. For an earlier time, it fails with `:too_soon` and the promised one.
- After `add`, the plan has each job once and keeps their precedence. The new job is on time, and so is every job that was. The goal and the start are the same, and the plan isn't called optimal.
- An `add` that's refused changes nothing, and neither call panics, short of running out of memory.

**Only tested:** that they finish, on up to 100,000 jobs, and that `add` leaves the others in their order if the new job fits between them, and puts it in the last such place.

### The label "optimal"
A plan that's called optimal costs no more than any order that has the firm jobs on time. That's proved for worst lateness, and only tested for late jobs and weighted delay. A plan that isn't called optimal may cost much more than the best.

**Proved:**
- For `:worst_lateness`, the plan from `solve` is always called optimal, and it is.
- For the other goals, a plan is called optimal only if an exact method answered after the test for its shape passed, or the search ended without the budget cutting it short.
- The jobs that are found to have to be first or last have no other place, among the jobs that weren't set aside.

**Only tested,** for late jobs and weighted delay:
- The method is given your jobs, with their weights and links, and the plan has the order that it found. That includes taking out the jobs that are set aside or have to be first or last, and putting them back, and dropping the weights of just the jobs that can't be late.
- Each shape is recognized and gets its exact method, and every job that has to be first or last is found.
- Each exact method finds the least cost, and the search skips no better order, with or without firm jobs.

The tests compare the costs with:
- exhaustive answers, on up to 9 jobs of any shape, with and without firm ones, 10 with series-parallel precedence, and 13 with jobs that have to be first or last;
- exact answers on 30 to 100 jobs that form three linked chains, or are copies of four kinds, and on up to 65 in chains with firm ones;
- each other, for the search, the assignment, the decomposition and `:common_due`, on 30 unlinked jobs of one duration, one weight or one due time.

### The order by hand
**Proved:** for late jobs, an order that isn't called optimal costs no more than the one that the package works out by hand, if it has one.

**Only tested,** for `solve` and `replan`: that this is the order described above, that it has one whenever the firm jobs are on time in it, and that the plan has the order which was chosen.

### The budget
Solving stops soon after your budget is spent. What's proved is the counting of steps, and not the time that they take.

**Proved:**
- `solve` starts with just the budget that you gave, and no method can add to it.
- The search and each budgeted method pay for the main work of their inner loops.
- With a budget above the default, the jobs that need a budgeted method are first tried with just the default. They're only tried again if that isn't optimal, and you get the cheaper of the two orders.
- `:common_due` spends nothing unless it finds an order. It starts no table that's over 64 MiB by its own estimate.
- The parts that the decomposition holds, and the sets that the search remembers, never take over 300 MB by their own estimates.

**Only tested:**
- The work that isn't counted stays small. test/scale.stet runs 100,000 jobs, with and without firm ones, and prints the times, but sets no limit on them.
- The whole plan, with the jobs that were taken out put back, then costs no more than the default's, and an easy list takes about as long. test/long_lists.stet checks both.
- Those estimates are close enough, and nothing else grows with the budget, so the limit of 500 MB holds. slow/memory.stet measures that on two lists. It takes about 15 minutes, so `stet test` doesn't run it.
- The default budget pays for `:common_due` on 100 jobs with durations up to 100.

`replan` solves once, and so spends at most one budget, but no claim says so.
