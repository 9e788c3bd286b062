# Notes

## Open questions about the spec
None.

## Rules that must always hold
1. Each of my jobs is in the plan exactly once, and no two overlap.
2. No job starts before the jobs that it waits for have finished.
3. The lateness and the cost that I'm told are the true ones for the order that I get, whether it's kept or fresh.
4. If my order is called optimal, no other order that keeps the firm jobs on time does better.
5. Adding a job at its promised time gets it done by then, and never makes an on-time job late.
6. No earlier time could have been promised safely.
7. However hard my problem is, and however large my times are, solving stops at my budget, and I still get a usable order. More than the default never gets me a costlier plan.
8. A firm job is never late in any plan that I'm given, and I'm told that I'm overbooked only if no order could keep them all.
9. Planning again keeps every unfinished job exactly once, and starts nothing before now. If it's refused, my plan is unchanged.
10. Planning again never changes my order for nothing: only for a lower cost, or to keep a firm job on time.
11. No budget takes over 500 MB more memory than a budget of 0 does.

## Other rules
### Jobs and refusals
- A job that finishes exactly at its due time is on time.
- A due time may be negative, and a duration or a weight may be 0. A plan of no jobs costs 0.
- For late jobs, each counts as one, whatever it weighs.
- Names are compared and sorted by their bytes. Naming a predecessor twice is the same as naming it once.
- `:too_large` goes by what each job would cost if it came last, so a list can be refused though its best order would fit. `solve` and `replan` count every job, even a firm one, and even if carrying on would fit. `promise` and `add` count just the late jobs, so the new job's weight is never the reason, and `replan` can refuse a very heavy job that `add` took.

### Which method and which order
- The weight of a job that can't be late shouldn't hide a list's shape. If the job is due no sooner than all the work ends, any weight that isn't negative gives the same plan. If it's only safe because others wait for it (firm due times don't count), a series-parallel list that would be searched is first tried with such jobs weighing 0, so the weight never loses it a method that isn't budgeted. That weight still counts toward `:too_large`, and can change which exact method is named, which of the best orders you get, what a search finds within its budget and, with other precedence, whether an exact method fits.
- A job also counts as having to be first or last if it does once the jobs that cost nothing at the end are set aside. Taking out a last job can let others be set aside, and so leave a new last job. After three such rounds, all that remain are done at once, and `plan.method` is for what's left at the end.
- The order by hand only replaces an unfinished search's order if it costs less. That's tried for the rest between any jobs that have to be first or last, and then for the whole list. The method is still `:unfinished_search`, and comparing them takes nothing from the budget.
- `replan` solves the unfinished jobs as they're listed in the plan, which settles ties within a method.

### The budget
- A negative budget is the caller's mistake, and panics. A budget of 0 still gets every method that isn't budgeted, and otherwise a first guess.
- If an exact method gives up or has a firm job late, the steps that are left go to the next row of README.md's table that fits, except that the assignment's go straight to the search. `:common_due` may use all the steps, but spends none unless it can finish. The assignment and the decomposition may use half. Steps beyond the default are shared out in the same way in a second round, in which an exact method starts again, and the search goes on from the first round's order.
- Budgets are only compared with the default. Of two that are both above it, or both below it, the larger can be slower or give a costlier plan.
- The decomposition runs out of memory at about 4.7 million parts, which the default budget can't reach. A search whose memory is full goes on without remembering more, and can still finish.
