// Limits work by counting it, so that a call gives the same answer on every machine. A step is
// about one look at one task.

pub type Steps = Int where it >= 0

// Enough for about a second of searching, or longer on a very long list.
pub const default_budget = 100_000_000

// The most that the decomposition or the search may keep in its table, by its own estimate,
// whatever the budget. Only one method runs at a time. Callers are promised 500 MB, which leaves
// room for a table's spare capacity.
pub const most_table_bytes = 300_000_000

// :common_due has this lower limit in place of most_table_bytes. Its table grows with the times,
// and its size is known before any work is done, so a list that needs more is searched.
pub const most_common_due_bytes = 64 << 20

// It can't be copied, so no step can be spent twice.
pub unique type Budget { pub readonly left: Steps }

pub fn Budget.new(steps: Steps) -> Budget { Budget { left: steps } }

// Pays for some work, or returns false and pays nothing if it can't afford it.
pub fn Budget.spend(edit self, steps: Steps) -> Bool {
  claim result == (steps <= old @left) and @left == old @left - (if result { steps } else { 0 })

  if steps > @left { return false }
  @left -= steps
  true
}

// Lets `work` spend at most this many of the steps that are left.
pub fn Budget.lend<R>(edit self, most: Steps, work: fn(edit Budget) -> R) -> R {
  var share = Budget(min(most, @left))
  @left -= share.left
  answer = work(edit share)
  @left += share.left
  answer
}

// This is only here for its claim: a share can pay for just what was lent, and the lender loses
// just what was spent.
pub fn lending_is_exact(steps: Steps, most: Steps, wanted: Steps) -> Bool {
  claim result
  claim never panics

  var budget = Budget(steps)
  is_paid = budget.lend(most, (edit share) => share.spend(wanted))
  is_paid == (wanted <= most and wanted <= steps)
    and budget.left == steps - (if is_paid { wanted } else { 0 })
}
