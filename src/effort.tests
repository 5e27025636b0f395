const first_choice = Effort { looks: 700, supports: 30 }

test "once the looks are spent, a trade may go on but no other may begin" {
  budget = Budget(first_choice, 100)
  expect budget.lets_trade_begin(Effort { ..first_choice, looks: 799 })
  expect not budget.lets_trade_begin(Effort { ..first_choice, looks: 800 })
  expect budget.lets_trade_go_on(Effort { ..first_choice, looks: 800 + 9_999_999 })
  expect not budget.lets_trade_go_on(Effort { ..first_choice, looks: 800 + 10_000_000 })
}

test "recording supports can spend a budget, with no look at all" {
  budget = Budget(first_choice, 6_000_000)
  expect budget.lets_trade_begin(Effort { ..first_choice, supports: 30 + 999_999 })

  spent = Effort { ..first_choice, supports: 30 + 1_000_000 }
  expect not budget.lets_trade_begin(spent) and not budget.lets_trade_go_on(spent)
}
