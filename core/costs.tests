import ../tests/helpers { doublings }

test "an expression costs the sum of its operators" {
  expr = Expr.parse("(+ (* x x) (* x x))")
  expect Costs {}.total(expr) == 7
  expect Costs.of([("*", 4), ("x", 0)]).total(expr) == 9
  expect Costs.of([("+", 9), ("+", 3)], others: 0).total(expr) == 3
}

test "a shared operand is paid for each time, until the total doesn't fit" {
  expect Costs {}.total(Expr.of(doublings(2))) == 7
  expect Costs {}.total(Expr.of(doublings(62))) == Int.max_value()
  expect Costs {}.total(Expr.of(doublings(each(63, 64, 200)))) fails CostOverflow {}
}
