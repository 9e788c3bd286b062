# Notes

## Open questions about the spec
None.

## Rules that must always hold
1. Each of my jobs is in the plan exactly once, and no two overlap.
2. No job starts before the jobs that it waits for have finished.
3. The lateness and the cost that I'm told are the true ones for the order that I get, whether it's kept or fresh.
4. If my order is called optimal, no other order that keeps the firm jobs on time does better.
5. Adding a job at its promised time gets it done by then, and never makes an on-time job late.
6. No earlier time could have been promised safely.
7. However hard my problem is, and however large my times are, solving stops at my budget, and I still get a usable order. More than the default never gets me a costlier plan.
8. A firm job is never late in any plan that I'm given, and I'm told that I'm overbooked only if no order could keep them all.
9. Planning again keeps every unfinished job exactly once, and starts nothing before now. If it's refused, my plan is unchanged.
10. Planning again never changes my order for nothing: only for a lower cost, or to keep a firm job on time.
11. No budget takes over 500 MB more memory than a budget of 0 does.

## Other rules
- Weighted delay is weight times lateness, over the late jobs. Finishing early earns nothing.
- For late jobs, each counts as one, whatever it weighs.
- The shapes that get an exact method are those in README.md's table. Lists where shorter jobs are merely never lighter stay with the search.
- A promise protects the on-time jobs. Keeping it may reorder the plan, and may make a late job later.
- "Adding a job" is `Plan.add`. Solving afresh or planning again may give up a job that was on time, unless it's firm.
- A job that finishes exactly at its due time is on time.
- A due time may be negative, and a duration or a weight may be 0. A plan of no jobs costs 0.
- Names are compared exactly, and naming a predecessor twice is the same as naming it once.
- `:too_large` goes by what each job would cost if it came last, so a list can be refused though its best order would fit. That goes for firm jobs too, and for `replan`, which can so refuse a very heavy job that `add` took.
- The weight of a job that's due no sooner than all the work ends makes no difference, as long as it isn't negative.
- A job also can't be late if it's due no sooner than the end of the work, less all that waits for it, directly or through others. Firm due times don't count toward that. With series-parallel precedence, such a job's weight never loses the list a method that isn't budgeted: a list that would be searched is first tried with those jobs weighing 0.
- That's as far as it goes. Such a weight still counts toward `:too_large`, and can change which exact method is named, which of the best orders you get, and what a search finds within its budget. With other precedence, it can also decide whether an exact method fits.
- `promise` and `add` refuse the same durations as `:too_large`. They go by what each late job would cost if it came last, so the new job's weight is never the reason.
- A negative budget is the caller's mistake, and panics. A budget of 0 still gets every method that isn't budgeted, and otherwise a first guess.
- The order by hand only replaces an unfinished search's order if it costs less. That's tried for the rest between any jobs that have to be first or last, and then for the whole list. The method is still `:unfinished_search`, and comparing them takes nothing from the budget.
- A budget above the default is spent in two rounds, and the next two rules are about each round's share. The first has just the default. If that isn't optimal, the second has all that's left: an exact method starts again, and the search goes on from the first round's order.
- Budgets are only compared with the default. Of two that are both above it, or both below it, the larger can be slower or give a costlier plan.
- The assignment and the decomposition get half of the budget. If that isn't enough, or the decomposition's order has a firm job late, the search gets the rest.
- `:common_due` may use the whole budget, and knows its price before it starts. If the budget can't pay, it spends nothing, and the search gets all of it. If its order has a firm job late, what it spent is gone.
- A list with one duration and one due time that no quick rule fits goes to the assignment, and not to `:common_due`.
- Huge times never take huge memory: a list whose table for `:common_due` would take over 64 MiB is searched, whatever the budget.
- The decomposition gives up at about 4.7 million parts, which the default budget can't reach, and the search gets the steps that are left. A search whose memory is full goes on without remembering more, and can still finish.
- Jobs that have to be first or last are only taken out if no exact method fits with them in. The rest is then solved as a list of its own, which starts when the first jobs end, and `plan.method` is that list's.
- A job also counts as having to be first or last if it does once the jobs that cost nothing at the end are set aside.
- Taking out a last job can let others be set aside, and so leave a new last job. After three such rounds, all that remain are done at once, and `plan.method` is for what's left at the end.
- A promise reserves nothing until its job is added.
- If a new job fits between the others as they are, `add` puts it in the last such place. It only reorders them where there's none.
- `:overbooked` names every firm job that's due by that time, ties included, and none that's only waited for. The names are sorted by their bytes.
- `replan` lists the unfinished jobs in the plan's order, which settles ties within a method, and solves them afresh. Its refusals all come from before it looks at carrying on.
- Carrying on is the unfinished jobs in the plan's order, back to back from `now`. `replan` does that if it has the firm jobs on time and costs no more than the fresh order, by the goal alone. A firm job outranks carrying on, even if the fresh order costs more. Comparing them takes nothing from the budget.
- After `replan`, `plan.method` is that of solving afresh, even if the order is kept. So a small budget can leave an optimal order as it was, but no longer called optimal.
