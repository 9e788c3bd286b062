# Reviews

## 2027-01-07, at b117d04
One bug, which costs time. I found no wrong answer, wrong label, lost job or panic. Below, a job weighs 1 and the budget is the default, unless a case says otherwise.

### Bug: a generous budget takes minutes over a list that's solved in milliseconds
**Input.** For i from 1 to 10,000, job i takes 10 and is due at 10 × i, except that the first and the last are due at 0. Job 2 waits for job 1. Call `solve(jobs, :late_jobs, Int.max_value())`.

**Right answer.** Two late jobs, called optimal, in well under a second. The budget is a limit, and a huge one is how a caller asks for the best order however hard that is. tests/search.tests expects that "an unlimited budget isn't used up on a small problem". This list is long but easy: a budget of 100,000 is enough to finish the search.

**What it did.** It took nearly three minutes. Each call below that returned gave the same order, at a cost of 2, by `:finished_search`.

| Jobs | Budget of 100,000 | Default budget | `Int.max_value()` |
|-|-|-|-|
| 2,000 | 3 ms | 0.6 s | 7 s |
| 10,000 | 12 ms | 0.6 s | 165 s |
| 20,000 | 27 ms | 0.6 s | stopped after 9 minutes |

### For the owner to decide
The documents allow each of these, but each could hurt a user.

1. **An unfinished search can be far worse than a simple order.** For i from 1 to n, job i takes 10 and is due at 7 × i, and each even job waits for the one before it. Putting the first 6 of every 20 jobs at the end leaves 30% late, which is the least. For `:late_jobs`, `solve` has 748 late of 2,000 jobs (600 is possible), 7,340 of 10,000 (3,000) and 18,620 of 20,000 (6,000). With a budget of 0, every job is late, even of 100. None of these is called optimal, but nothing says how far off they are. Is that "a usable order" (rule 7 in NOTES.md)?
2. **Planning again can break a promise at once, unless the job is firm.** Solve just a, which takes 10, is due at 5 and weighs 5, for weighted delay. `promise(10)` is 10, so add b, which takes 10 and is due at 10. `replan(0)` then makes b 10 late, though nothing has changed. README.md warns of this, but `add` doesn't make a job firm by default.
3. **A promise may hold up late jobs by any amount.** Solve just a, which takes 10, is due at 9 and weighs 100, for weighted delay. `promise(1000)` is 1000, and adding that job takes a from 1 late to 1,001 late, and the cost from 100 to 100,100. `promise` gives no sign of that.
4. **`replan` can refuse a plan that `add` made.** Solve just a, which takes 10 and is due at 10, for weighted delay. Add b, which takes 10, is due at 20 and weighs `Int.max_value()`, and then c, which takes 10 and is due at 100. The plan costs 0, but `replan(0)` fails with `:too_large`. `solve` also refuses a firm job of that weight if it would be late at the end, though it's never put there.
5. **A larger budget can give a worse order, with one due time and firm jobs.** For i from 1 to 100, job i takes (37 × i mod 100) + 1, is due at 2,500, weighs (i mod 7) + 1, and is firm if i is a multiple of 10. The weighted delay is 93,532 with a budget of 1,000,000 or 25,089,999. With 25,090,000 it's 93,700, as it is with 0. NOTES.md names this gap, and the loss was small on the three lists that I tried.

The open question in NOTES.md, on carrying on when that makes a firm job late, still stands. The program does what's written there.

### What I tried
All of it went through a caller that imports the package, and isn't committed.
- 900,000 random lists of up to 16 jobs, against an exhaustive model of my own. They had many ties, zeros, firm jobs, the shapes of README.md's table, numbers near the limits of Int, and budgets from 0 to the largest. I checked the orders, costs, labels, `:too_large` and `:overbooked`.
- On those lists, a million calls of `replan` and half a million of `promise` and `add`, mixed. I checked when the order is kept, that a refused `replan` changes nothing, that no earlier promise is safe, and where the new job goes.
- 40,000 lists of 17 to 45 jobs, each solved in three shuffles. No plan called optimal was beaten.
- Lists of up to 5,000 jobs, built from a known good order. That order was never better than the plan.
- Nine kinds of precedence on 300, 10,000 and a million jobs, and a cycle of a million. The default budget took at most 1.4 s on 10,000 jobs, and 11 s on a million.
- Empty and odd names, README.md's two examples, and changing a `Plan` from outside, which doesn't compile.
