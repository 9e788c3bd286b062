test "a share can't be overspent, and what it doesn't use comes back" {
  var budget = Budget(10)
  expect budget.lend(4, (edit share) => share.spend(3) and not share.spend(2))
  expect budget.left == 7
  expect not budget.lend(99, (edit share) => share.spend(8))
}

test "a share of a share is paid for once" {
  var budget = Budget(10)
  expect budget.lend(6, (edit share) => {
    share.lend(9, (edit inner) => inner.left == 6 and inner.spend(2)) and share.spend(1)
  })

  expect budget.left == 7
}
