fn fresh(pump: Pump, reading: F64) -> Situation {
  Situation { pump, reading, allowance_left: pump.daily_limit }
}

test "water that's on target is left alone" {
  expect plan(fresh(:a, 1.36)) == :rest and plan(fresh(:b, 1.4)) == :rest
  expect plan(fresh(:acid, 6.09)) == :rest
}

// In 200 L, 8 mL of either concentrate adds 0.01 to EC, and 1 mL of acid takes 0.02 off pH.
test "a dose is sized to the shortfall, but stays small" {
  expect plan(fresh(:a, 1.34)) == :dose(40)
  expect plan(fresh(:a, 1.27)) == :dose(52)
  expect plan(fresh(:a, 0.5)) == :dose(60)
  expect plan(fresh(:acid, 6.14)) == :dose(7)
  expect plan(fresh(:acid, 7.5)) == :dose(10)
}

test "Part A goes first, and Part B matches it" {
  expect plan(fresh(:b, 1.3)) == :hold(:partner_first)
  expect plan(Situation { ..fresh(:a, 1.3), behind: -52 }) == :hold(:partner_first)
  expect plan(Situation { ..fresh(:b, 1.4), behind: 52 }) == :dose(52)
  expect plan(Situation { ..fresh(:b, 1.55), behind: 52 }) == :rest
}

test "a dose shrinks to fit the day's allowance, or waits if it can't" {
  expect plan(Situation { ..fresh(:a, 1.0), allowance_left: 45 }) == :dose(45)
  expect plan(Situation { ..fresh(:a, 1.0), allowance_left: 39 }) == :hold(:at_limit)
}

test "a pump that missed is tried again, until it's locked out" {
  expect plan(Situation { ..fresh(:acid, 6.0), misses: 2 }) == :dose(5)
  expect plan(Situation { ..fresh(:acid, 5.7), misses: 2 }) == :rest
  expect plan(Situation { ..fresh(:acid, 7.0), misses: 3 }) == :hold(:locked_out)
}

test "a weak tank still waits for rain, a doubtful probe or a locked partner" {
  weak = fresh(:a, 1.0)
  expect plan(Situation { ..weak, is_raining: true }) == :hold(:raining)
  expect plan(Situation { ..weak, is_probe_suspected: true }) == :hold(:probe_suspected)
  expect plan(Situation { ..weak, is_partner_locked_out: true }) == :hold(:partner_locked_out)
}
