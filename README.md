# deadlines

This Stet package is for one printer, crew or thread that has more work than it can finish on time. You list the jobs, and choose what to minimize. It gives you an order to do them in, says how late each will be, and works out how soon you can safely promise a new job.

## Ordering your jobs
Make a program beside this folder, and add the package to it. These commands suppose that this folder is called deadlines.

```sh
stet new shop tool empty
cd shop
stet add ../deadlines shop/deadlines
```

Put this in src/main.stet, and run it with `stet run`:

```stet
import shop/deadlines { Job }

fn main() {
  jobs = [
    Job { name: "banner", duration: 50, due: 60 },
    Job { name: "thesis", duration: 30, due: 75 },
    Job { name: "binding", duration: 15, due: 70, weight: 5, after: ["thesis"] },
  ]

  var plan = deadlines.solve(jobs, :weighted_delay)
  Console.print("cost {plan.cost}, optimal: {plan.is_optimal()}")
  for slot in plan.slots { Console.print("{slot.job.name} has a lateness of {slot.lateness}") }

  due = plan.promise(10)  // The thesis and its binding can wait that long.
  Console.print("posters can be promised by {due}")
  plan.add(Job { name: "posters", duration: 10, due })
  Console.print(plan.order().join(", "))
}
```

It prints:

```text
cost 35, optimal: true
thesis has a lateness of -45
binding has a lateness of -25
banner has a lateness of 35
posters can be promised by 10
posters, thesis, binding, banner
```

Times are whole numbers in any one unit, and work starts at 0 until you plan again. Lateness is finish minus due time, so it's negative for an early job. A job weighs 1 unless you say otherwise, and `after` names the jobs that it waits for. There's a longer example in this folder, which `stet run demo/main.stet` runs.

| Goal | What it minimizes, which is the plan's `cost` |
|-|-|
| `:late_jobs` | How many jobs are late. |
| `:worst_lateness` | The largest lateness of any job. |
| `:weighted_delay` | The sum of weight × lateness, over the late jobs. |

| Call | What it does |
|-|-|
| `solve(jobs, goal, budget)` | Returns a `Plan`, with its `slots` in order, its `start`, its `cost` and its `method`. The budget is optional. |
| `plan.is_optimal()` | Says whether an exact method applied or the search finished. |
| `plan.promise(duration, after)` | Returns the earliest due time for a new job that leaves every on-time job on time. `after` is optional. A promise reserves nothing until you add its job. |
| `plan.add(job)` | Adds a job so that it's on time and no on-time job becomes late, or else fails with `:too_soon(earliest)`. Jobs that were already late may get later, by any amount, and the plan is no longer called optimal. |
| `plan.replan(now, done, release, budget)` | Plans the unfinished jobs as work that starts at `now`, and keeps their order unless there's a reason to change it. Only `now` is required. |

If a new job fits between the others as they are, `add` puts it in the last such place. It only reorders them where there's none.

**Add a promise as a firm job.** `promise` and `add` protect every on-time job. But `solve` and `replan` minimize the goal afresh, and may give up any job that isn't firm.

The calls fail with a `Refusal` for a repeated or unknown name, a cycle, a negative duration or weight, or numbers whose sums might not fit in an Int. If `add` would refuse a duration as too large, so does `promise`.

## Firm jobs, and planning again
A job with `firm: true` is never late. The goal is minimized over just the orders that have every firm job on time, and "optimal" means best among those. If there's such an order you get one, even with a budget of 0. Here is a day with a firm promise:

```stet
import shop/deadlines { Job }

fn main() {
  jobs = [
    Job { name: "banner", duration: 50, due: 60, firm: true },
    Job { name: "thesis", duration: 30, due: 75 },
    Job { name: "binding", duration: 15, due: 70, weight: 5, after: ["thesis"] },
  ]

  var plan = deadlines.solve(jobs, :weighted_delay)
  Console.print("{plan.promise(25)}")  // 75, so it's safe to promise menus by 95
  plan.add(Job { name: "menus", duration: 25, due: 95, firm: true })

  // The banner runs 5 over. The binding is costly, but the promise holds.
  plan.replan(55, done: ["banner"])
  Console.print(plan.order().join(", "))  // menus, thesis, binding

  // The printer jams until 75, which is too late for the menus.
  plan.replan(75) catch :overbooked(names, short_by) {
    Console.print("{names.join(", ")} would be {short_by} late")  // menus would be 5 late
    plan.replan(75, release: names)
  }

  Console.print(plan.order().join(", "))  // thesis, binding, menus
}
```

If no order has every firm job on time, the call fails with `:overbooked(names, short_by)`. That's for the earliest firm due time that can't be met. `names` are the firm jobs due by then, sorted, and `short_by` is how long they overrun it, with all that they wait for. Every other refusal comes first.

**You may not have to release every job that's named.** The example does, but releasing fewer may be enough, and can keep more promises. Say that ten firm jobs each take 10 and are due at 100, and a rush job takes 50, is due at 50 and weighs 100. Planning again at 1 is overbooked by 1, and names all ten. If you release one, the other nine stay on time. If you release all ten, six of them are late, since that lowers the weighted delay.

**A job that's under way counts as not begun,** so plan again from when it will end, with it done. Say that you start the firm banner, which takes 50 and is due at 60, at 0. `plan.replan(20)` is then overbooked by 10, since it allows the banner another 50. Call `plan.replan(50, done: ["banner"])` instead.

In `replan`, the jobs named in `done` leave the plan and the others' `after`, and their names are forgotten. They needn't be the first jobs. Those named in `release` stop being firm for good. Each job that's left needs its whole duration, and due times stay as they are. `plan.start` becomes `now`, and promises and added jobs count from it. A refusal leaves the plan as it was. Before those of `solve`, they are:
1. `:before_start(start)`, if `now` is before `plan.start`;
2. `:unknown_job(name)`, for the first name in `done`, or else in `release`, that isn't in the plan;
3. `:out_of_order(name)`, for the first job in `done` that waits directly for one that isn't.

### When your order is kept
`replan` solves afresh, and compares that with **carrying on**: the unfinished jobs, in the order that the plan has them, back to back from `now`. It keeps your order if carrying on has every firm job on time and costs no more. Otherwise you get the fresh order, which may cost more if that's what it takes to keep a firm job on time.

Cost is the plan's goal alone, over the unfinished jobs, and a tie keeps your order. For `:worst_lateness`, finishing earlier is a gain even if no job is late. The comparison takes nothing from the budget, and happens with a budget of 0 too.

Either way, the times, lateness and cost are those of the order that you get. `plan.method` and `plan.is_optimal()` are what solving afresh gave, since they say how much is known about the cost. So a kept order needn't be the one that its method would make.

## Which method it uses
You don't choose a method. The package goes down this table, and uses the first one that fits. After the first two rows, it sets aside the jobs that cost nothing at the end, unless they're firm and would be late there, and looks at the shape of the others.

| Goal | Shape | `plan.method` |
|-|-|-|
| Worst lateness | Any | `:earliest_due_first` |
| Late jobs or weighted delay | Every job can be on time | `:earliest_due_first` |
| Late jobs | No precedence | `:moore_hodgson` |
| Weighted delay | No precedence, and no job can be early | `:smith_ratio` |
| Weighted delay | No precedence, and shorter jobs are also heavier and due sooner | `:agreeable_order` |
| Weighted delay | Chains, trees or other series-parallel precedence, and no job that can be late can be early | `:series_parallel` |
| Late jobs or weighted delay | A single chain | `:only_order` |
| Late jobs or weighted delay | Jobs that have to be first or last, around any of these shapes | The method for the rest |
| Weighted delay | No precedence, and all have one duration | `:assignment`, budgeted |
| Weighted delay | No precedence, and all have one due time | `:common_due`, budgeted |
| Weighted delay | No precedence, and all have one weight | `:decomposition`, budgeted |
| Late jobs or weighted delay | Anything else | `:finished_search` or `:unfinished_search`, budgeted |

A job that every other waits for, or that waits for all the others, has no choice of place, even if the waiting is through others. There may be several in a row, and at both ends. If no exact method fits with those jobs in, the rest is solved as a list of its own that starts when the first jobs end. The fixed jobs' lateness still counts, so `:earliest_due_first` can then mean that only they are late.

Worst lateness, `:moore_hodgson` and `:assignment` are exact whatever is firm, also between jobs that have to be first or last. Any other method counts if its order happens to have the firm jobs on time, and otherwise the list is searched.

For `:series_parallel`, a job can't be late if it's on time even when only the jobs that wait for it come after it, directly or through others. Such a job may weigh anything, though its weight can put that row off until just before the search.

`:moore_hodgson`, `:smith_ratio` and `:agreeable_order` also apply with precedence, if their order happens to keep it. The methods that aren't budgeted take a few seconds at most for a million jobs, as do `promise` and `add`.

## The budget
The budget counts steps and not time, so the same call always gives the same plan. The default, 100 million, takes about a second for up to 10,000 jobs, and about ten for a million. On random jobs, that was usually enough for the search to finish 30 jobs, the decomposition 100 and the assignment 300. It's always enough for `:common_due` on 100 jobs with durations up to 100. That method's price is about n² times the work before the due time or after it, whichever is less. If the budget can't pay that, or its table would take over 64 MiB, the list is searched with the whole budget.

A larger budget first does just what the default does. If that gives an optimal plan, you get it in the same time, even with `Int.max_value()`. Otherwise it goes on with the steps that are left, and never gives a costlier plan than the default. An exact method has to be paid for from those steps, and a hard list may use them all.

**No budget takes over 500 MB more memory than a budget of 0 does.** Where an exact method would need more, the list is searched.

If the budget runs out, you get the best order found, which isn't called optimal. **An unfinished search may still be far from the best.** But for `:late_jobs`, with any budget, a plan costs no more than the **order by hand**, if that has the firm jobs on time. That order goes down the one that `:worst_lateness` gives, and puts off each job that would be late if it were done next, or that waits for one that's put off. It does those at the end, in the same order.

## What's proved and what's tested
**These are proved,** for every input:
- **Times and cost.** Jobs run back to back from the plan's start, and never overlap. Each lateness, and the cost, is the true one for the order that you get.
- **Promises.** `promise` gives the earliest time by which any order could finish the new job and leave every on-time job on time. `add` accepts that time or a later one, if the job has a new name and a weight that isn't negative, and refuses an earlier one. Afterward the plan has each job once, after all that it waits for, and the new job is on time, as is every job that was. Neither call panics, short of running out of memory.
- **Planning again.** The new plan has just the unfinished jobs, starts at `now`, and costs no more than solving them afresh. If carrying on has the firm jobs on time, your order only changes for one that costs less.
- **Refusals.** `solve` refuses a repeated or unknown name, a negative duration or weight, and numbers that are too large. It refuses nothing else, except as a cycle or as overbooked. You're only told that you're overbooked if no order has every firm job on time. An `add` or a `replan` that's refused changes nothing.
- **The label "optimal".** For `:worst_lateness`, the plan from `solve` is always called optimal, and it is. For the other goals, the label is only given if an exact method answered or the search finished.
- **The budget.** `solve` counts its steps against just the budget that you gave, and nothing can add to it.

**These are checked on every call of `solve` and `replan`:** the plan has each of your jobs exactly once, none starts before its predecessors finish, and no firm job is late. A bug that broke one of those rules would panic, and not return the plan. The checks are proved to be enough, and the proofs about those two calls rely on them.

**These are only tested:**
- For late jobs and weighted delay, a plan that's called optimal really is the best, and each shape in the table gets its method. The tests compare the cost with that of every order on up to 9 jobs of any shape, and with exact answers on up to 100 jobs of some special shapes.
- You get a plan whenever the list has no fault and its firm jobs can be on time. `solve` and `replan` don't panic or overflow, even near the limits of Int.
- A cycle that's reported is a real one, and a refusal gives the right fault, names and overrun.
- `add` keeps the others in their order where it can, and puts the new job in the last such place.
- A plan for late jobs costs no more than the order by hand, and a budget above the default never gives a costlier plan than the default.
- Each call finishes, on lists of up to 100,000 jobs, and no budget adds over 500 MB, on two hard lists.

The times in seconds on this page are only measurements.

## Working on the package
`stet prove` proves the claims, and `stet test --scripts` runs the tests. NOTES.md has the rules that this page leaves out. To see how a method is chosen, start at choice.stet.

| Where | What goes there |
|-|-|
| x.tests, beside x.stet | Tests that need that module's insides. |
| tests/ | Tests that call the package as a user does, and the helpers that all tests share. model.tests has the slow, plain answers. lists.tests, numbered.stet and days.tests make the inputs. |
| test/ | Programs for lists so long that they need an optimized build. Stet looks in a folder of this name for `stet test --scripts`. |
| slow/ | Programs that take too long for every change. Run `stet build slow/memory.stet -o tmp/memory && tmp/memory`, which takes about 15 minutes, if you change what a method keeps in memory. |
| proofs/ | The longer proofs. `stet prove` saves files in proofs/found/, which are to be committed. |
