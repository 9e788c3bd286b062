# Notes

## Open questions about the spec
- **What is "weighted delay"?** We take it as each job's weight times how long after its due time it finishes, added up. Finishing early earns nothing. With every due time at 0, it's the weighted sum of finish times, which is the other reading.
- **Do weights count toward "late jobs"?** We say no: each late job counts as one. Only weighted delay reads weights.
- **What may a promise disturb?** The spec protects only on-time jobs and asks for the earliest time. So keeping a promise may reorder the plan, and may make a job that's already late much later.
- **What is "adding a job"?** We take it as `Plan.add`. Solving the longer list afresh minimizes the goal again, and that may give up a job that was on time.

## Rules that must always hold
1. Each of my jobs is in the plan exactly once, and no two overlap.
2. No job starts before the jobs that it waits for have finished.
3. The lateness and the cost that I'm told are the true ones for that order.
4. If my order is called optimal, no other order does better.
5. Adding a job at its promised time gets it done by then, and never makes an on-time job late.
6. No earlier time could have been promised safely.
7. However hard my problem is, the search stops at my budget, and I still get a usable order.
