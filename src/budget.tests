fn figures(objective: Objective, good: Size, bad: Size) -> (Int, Int) {
  budget = Budget.of(objective, Totals { good, bad })
  (budget.allowance, budget.remaining)
}

fn burn(objective: Objective, good: Size, bad: Size) -> Text {
  "{Burn.of(objective, Totals { good, bad })}"
}

test "the allowance is rounded down, and the remaining budget may be below zero" {
  expect figures(99.9, 10_000, 0) == (10, 10)
  expect figures(99.9, 9_996, 4) == (10, 6)
  expect figures(99.9, 9_988, 11) == (9, -2)
  expect figures(99.9, 0, 0) == (0, 0)
  expect figures(100, 50, 1) == (0, -1)
  expect figures(0, 0, 7) == (7, 0)
}

test "a check that's still running earns no allowance" {
  expect Budget.of(50, Totals { good: 2, running: 100 }).allowance == 1
}

test "the burn rate compares the bad share with the allowed one" {
  expect burn(99.9, 999, 1) == "1.00x"
  expect burn(99.9, 998, 1) == "1.01x"
  expect burn(99.9, 0, 5) == "1000.00x"
  expect burn(99, 1_000_000, 1) == "0.01x"
  expect burn(99, 5, 0) == "0.00x" and burn(100, 5, 0) == "0.00x"
  expect burn(100, 5, 1) == "inf"
  expect burn(99, 0, 0) == "-"
}

test "a burn rate above 1 overspends the budget, and no other does" (
  objective: Objective,
  good: u32,
  bad: u32,
) {
  totals = Totals { good, bad }
  is_too_fast = match Burn.of(objective, totals) {
    :no_events => false
    :rate(rate) => rate > 1
    :unbounded => true
  }

  expect is_too_fast == (Budget.of(objective, totals).remaining < 0)
}
