# Notes

## Open questions about the spec
- **What is "weighted delay"?** We take it as each job's weight times how long after its due time it finishes, added up. Finishing early earns nothing. With every due time at 0, it's the weighted sum of finish times, which is the other reading.
- **Do weights count toward "late jobs"?** We say no: each late job counts as one. Only weighted delay reads weights.
- **Which shapes have to get an exact method?** We take it as those in README.md's table. Others have known rules too, but go to the search, which may not finish on 100 jobs: weighted delay where shorter jobs are never lighter, weighted delay with one due time for all, and one setup job that all the rest wait for.
- **What may a promise disturb?** The spec protects only on-time jobs and asks for the earliest time. So keeping a promise may reorder the plan, and may make a job that's already late much later.
- **What is "adding a job"?** We take it as `Plan.add`. Solving the longer list afresh minimizes the goal again, and that may give up a job that was on time.

## Rules that must always hold
1. Each of my jobs is in the plan exactly once, and no two overlap.
2. No job starts before the jobs that it waits for have finished.
3. The lateness and the cost that I'm told are the true ones for that order.
4. If my order is called optimal, no other order does better.
5. Adding a job at its promised time gets it done by then, and never makes an on-time job late.
6. No earlier time could have been promised safely.
7. However hard my problem is, the search stops at my budget, and I still get a usable order.

## Other rules
- A job that finishes exactly at its due time is on time.
- A due time may be negative, and a duration or a weight may be 0. A plan of no jobs costs 0.
- Names are compared exactly, and naming a predecessor twice is the same as naming it once.
- `:too_large` goes by what each job would cost if it came last, so a list can be refused though its best order would fit.
- The weight of a job that can't be late in any order makes no difference, as long as it isn't negative.
- `promise` and `add` refuse the same durations as `:too_large`. They go by what each late job would cost if it came last, so the new job's weight is never the reason.
- A negative budget is the caller's mistake, and panics. A budget of 0 still gets every method that isn't budgeted, and otherwise a first guess.
- The assignment and the decomposition get half of the budget. If that isn't enough, the search gets the rest.
- A promise reserves nothing until its job is added.
- If a new job fits between the others as they are, `add` puts it in the last such place. It only reorders them where there's none.
