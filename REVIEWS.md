# Reviews

## 2027-01-07, second review, at 98a7cdb
Two bugs: one misses an exact method, and one costs time. I found no wrong cost, no order wrongly called optimal, no lost job and no panic. The code is as it was at the first review, so that one's bug and questions still stand. Below, the goal is `:weighted_delay`, a job weighs 1 and the budget is the default, unless a case says otherwise.

### Bug 1: a job that can't be late, since another waits for it, loses the exact method by its weight
**Input.** For i from 1 to 40, job i takes (37 × i mod 100) + 1, is due at 0 and weighs (i mod 7) + 1, and each even job waits for the one before it. The exception is job 1, which is due at 2,050 and weighs 1.

**Right answer.** A cost of 105,727, called optimal, by `:series_parallel`, with any budget. The work ends at 2,080, and job 2 takes 75, so job 1 finishes by 2,005 in every order and can't be late. README.md gives that method to chains where "no job that can be late can be early". NOTES.md says that "the weight of a job that can't be late in any order makes no difference".

**What it did.** It gives the right answer if job 1 weighs 0, or is due at 2,080. As it is, the list is searched, the plan isn't called optimal, and it can cost more. In the longer list, job 1 is due at 504,970, and the work ends at 505,000.

| Jobs | Budget | Job 1 weighs 0 | Job 1 weighs 1 |
|-|-|-|-|
| 40 | default | 105,727, `:series_parallel` | 105,727, `:unfinished_search` |
| 40 | 0 | the same | 116,997, `:unfinished_search` |
| 10,000 | default | 6,426,644,702, `:series_parallel` | 6,457,448,947, `:unfinished_search` |
| 10,000 | 0 | the same | 7,163,713,501, `:unfinished_search` |

Trees do the same. Three jobs are enough to see it with a budget of 0: prep takes 2 and is due at 4; prize takes 1, is due at 0, weighs 20 and waits for prep; and quick takes 2, is due at 0 and weighs 3. That's `:unfinished_search`, but `:series_parallel` if prep weighs 0.

### Bug 2: with one due time, a generous budget takes a minute and a half where the default takes 0.4 s
**Input.** For i from 1 to 600, job i takes 10 × ((37 × i mod 100) + 1) and weighs (i mod 7) + 1. One more job takes 300,000. All are due at 300,000, and none waits for another. Solve with a budget of `Int.max_value()`.

**Right answer.** A cost of 309,040, called optimal, in about a second. The default budget gives that in 0.4 s, by `:finished_search`, and so does one of 10 billion. Allowing more work shouldn't make an answer that's already optimal take over 250 times as long.

**What it did.** It took 98 s to give the same cost, by `:common_due`. With 300 jobs, and 150,000 in place of 300,000, it took 13 s against 0.15 s. README.md does give that method's price, and says that it's used if the budget can pay. The harm is that of the first review's bug, but this list has no links and gets another method, so check it separately.

### For the owner to decide
The documents allow each of these, but each could hurt a user.

1. **README.md's way out of `:overbooked` gives up more promises than it has to.** Solve ten firm jobs that each take 10 and are due at 100, and rush, which takes 50, is due at 50 and weighs 100. `replan(1)` is overbooked by 1, and names all ten. `replan(1, release: names)`, as in README.md's example, then makes six of them late. Releasing any one would keep the other nine.
2. **A job that's under way counts as not begun.** Solve banner, which takes 50, is due at 60 and is firm, and cards, which takes 10 and is due at 100, for late jobs. The banner starts at 0 and runs to plan, but `replan(20)` is overbooked by 10. There's no way to say that part of a job is done.
3. **A huge budget puts no limit on memory.** For i from 1 to 1,000, job i takes (37 × i mod 100) + 1 and is due at 20,000 + (413 × i mod 10,000). A budget of 10 billion took 0.9 GB and didn't finish. `Int.max_value()` had taken 7 GB when I stopped it after four minutes. README.md says only that a larger budget takes more memory.
4. **The unit of time can decide whether a plan is called optimal.** For i from 1 to 100, job i takes (37 × i mod 100) + 1 minutes, is due at 2,500 minutes and weighs (i mod 7) + 1. In minutes that's `:common_due`. In seconds it's `:unfinished_search`, though it found as good an order.

### What I tried
All of it went through a program that adds the package with `stet add`, and isn't committed.
- 30,000 lists of 17 to 300 jobs, too long for the first review's exhaustive model, against exact algorithms of my own. They had six shapes: unlinked for late jobs, one duration, one weight, one due time, agreeable and overdue trees. The first two had firm jobs. Each list had up to nine more jobs that go first, go last or cost nothing at the end, and was shuffled. Each got an exact method and the least cost, from `solve` and from `replan`, with starts as late as today's Unix time in nanoseconds.
- 200,000 short lists, most of them faulty. Each reported cycle was real and in the stated direction, and each repeated, unknown or negative job that was named was at fault.
- The time of `solve`, `add` and `replan` on 10,000 and 200,000 jobs, for nine kinds of links with six kinds of numbers. Those included stages with two million links, grids, hubs, all ties, zeros and lists in reverse. No call took over 2.5 s at the default budget.
- Changing just the budget, the unit of time, or one job's weight or due time, which found both bugs.

## 2027-01-07, at b117d04
One bug, which costs time. I found no wrong answer, wrong label, lost job or panic. Below, a job weighs 1 and the budget is the default, unless a case says otherwise.

### Bug: a generous budget takes minutes over a list that's solved in milliseconds
**Input.** For i from 1 to 10,000, job i takes 10 and is due at 10 × i, except that the first and the last are due at 0. Job 2 waits for job 1. Call `solve(jobs, :late_jobs, Int.max_value())`.

**Right answer.** Two late jobs, called optimal, in well under a second. The budget is a limit, and a huge one is how a caller asks for the best order however hard that is. tests/search.tests expects that "an unlimited budget isn't used up on a small problem". This list is long but easy: a budget of 100,000 is enough to finish the search.

**What it did.** It took nearly three minutes. Each call below that returned gave the same order, at a cost of 2, by `:finished_search`.

| Jobs | Budget of 100,000 | Default budget | `Int.max_value()` |
|-|-|-|-|
| 2,000 | 3 ms | 0.6 s | 7 s |
| 10,000 | 12 ms | 0.6 s | 165 s |
| 20,000 | 27 ms | 0.6 s | stopped after 9 minutes |

### For the owner to decide
The documents allow each of these, but each could hurt a user.

1. **An unfinished search can be far worse than a simple order.** For i from 1 to n, job i takes 10 and is due at 7 × i, and each even job waits for the one before it. Putting the first 6 of every 20 jobs at the end leaves 30% late, which is the least. For `:late_jobs`, `solve` has 748 late of 2,000 jobs (600 is possible), 7,340 of 10,000 (3,000) and 18,620 of 20,000 (6,000). With a budget of 0, every job is late, even of 100. None of these is called optimal, but nothing says how far off they are. Is that "a usable order" (rule 7 in NOTES.md)?
2. **Planning again can break a promise at once, unless the job is firm.** Solve just a, which takes 10, is due at 5 and weighs 5, for weighted delay. `promise(10)` is 10, so add b, which takes 10 and is due at 10. `replan(0)` then makes b 10 late, though nothing has changed. README.md warns of this, but `add` doesn't make a job firm by default.
3. **A promise may hold up late jobs by any amount.** Solve just a, which takes 10, is due at 9 and weighs 100, for weighted delay. `promise(1000)` is 1000, and adding that job takes a from 1 late to 1,001 late, and the cost from 100 to 100,100. `promise` gives no sign of that.
4. **`replan` can refuse a plan that `add` made.** Solve just a, which takes 10 and is due at 10, for weighted delay. Add b, which takes 10, is due at 20 and weighs `Int.max_value()`, and then c, which takes 10 and is due at 100. The plan costs 0, but `replan(0)` fails with `:too_large`. `solve` also refuses a firm job of that weight if it would be late at the end, though it's never put there.
5. **A larger budget can give a worse order, with one due time and firm jobs.** For i from 1 to 100, job i takes (37 × i mod 100) + 1, is due at 2,500, weighs (i mod 7) + 1, and is firm if i is a multiple of 10. The weighted delay is 93,532 with a budget of 1,000,000 or 25,089,999. With 25,090,000 it's 93,700, as it is with 0. NOTES.md names this gap, and the loss was small on the three lists that I tried.

The open question in NOTES.md, on carrying on when that makes a firm job late, still stands. The program does what's written there.

### What I tried
All of it went through a caller that imports the package, and isn't committed.
- 900,000 random lists of up to 16 jobs, against an exhaustive model of my own. They had many ties, zeros, firm jobs, the shapes of README.md's table, numbers near the limits of Int, and budgets from 0 to the largest. I checked the orders, costs, labels, `:too_large` and `:overbooked`.
- On those lists, a million calls of `replan` and half a million of `promise` and `add`, mixed. I checked when the order is kept, that a refused `replan` changes nothing, that no earlier promise is safe, and where the new job goes.
- 40,000 lists of 17 to 45 jobs, each solved in three shuffles. No plan called optimal was beaten.
- Lists of up to 5,000 jobs, built from a known good order. That order was never better than the plan.
- Nine kinds of precedence on 300, 10,000 and a million jobs, and a cycle of a million. The default budget took at most 1.4 s on 10,000 jobs, and 11 s on a million.
- Empty and odd names, README.md's two examples, and changing a `Plan` from outside, which doesn't compile.
