fn give_and_judge(edit ledger: Ledger, pump: Pump, ml: Int, at: Minute, response: Response) {
  ledger.give(Dose { pump, ml, at })
  ledger.judge(response)
}

test "Part B waits until Part A has been pumped, mixed and judged" {
  var ledger = Ledger()
  ledger.give(Dose { pump: :a, ml: 40, at: 100 })
  expect ledger.refusal(Dose { pump: :b, ml: 40, at: 100 }) == :still_mixing
  expect ledger.refusal(Dose { pump: :b, ml: 40, at: 500 }) == :still_mixing
  ledger.judge(:worked)
  expect ledger.refusal(Dose { pump: :b, ml: 40, at: 120 }) == :still_mixing
  expect ledger.refusal(Dose { pump: :b, ml: 40, at: 0 }) == :still_mixing
  expect ledger.refusal(Dose { pump: :b, ml: 40, at: 121 }) is none
}

test "a dose that's too small or too large is refused" {
  expect Ledger().refusal(Dose { pump: :acid, ml: each(-5, 0, 4, 11), at: 0 }) == :wrong_size
}

test "midnight doesn't renew a pump's allowance, but the passing of 24 hours does" {
  var ledger = Ledger()
  for turn in 0..5 {
    give_and_judge(edit ledger, :a, 60, 1300 + 21 * turn, :worked)
  }

  expect ledger.used(:a, 1500) == 300 and ledger.used(:b, 1500) == 0
  expect ledger.refusal(Dose { pump: :a, ml: 40, at: 1500 }) == :over_limit
  expect ledger.refusal(Dose { pump: :b, ml: 40, at: 1500 }) is none
  expect ledger.refusal(Dose { pump: :a, ml: 60, at: 2739 }) == :over_limit
  expect ledger.refusal(Dose { pump: :a, ml: 60, at: 2740 }) is none
}

test "a pump's smallest dose next fits when one of its own doses drops out" {
  var ledger = Ledger()
  expect ledger.next_fit(:a, 7) == 7
  give_and_judge(edit ledger, :b, 60, 0, :worked)
  for turn in 1..=5 { give_and_judge(edit ledger, :a, 53, 100 * turn, :worked) }
  expect [600, 1539, 1540, 1541].map(now => ledger.next_fit(:a, now)) == [1540, 1540, 1540, 1541]
  expect ledger.next_fit(:b, 600) == 600
}

test "three misses lock a pump out until it's reset, which doesn't renew its allowance" {
  var ledger = Ledger()
  for turn, response in [Response.no_effect, :no_effect, :unclear, :no_effect] {
    expect not ledger.is_locked_out(:a)
    give_and_judge(edit ledger, :a, 40, 30 * turn, response)
  }

  expect ledger.give(Dose { pump: :a, ml: 40, at: 99_000 }) fails Refusal.locked_out
  expect ledger.refusal(Dose { pump: :b, ml: 40, at: 200 }) is none
  ledger.reset(:a)
  expect ledger.refusal(Dose { pump: :a, ml: 40, at: 200 }) is none
  expect ledger.used(:a, 200) == 160
}

test "a dose that works clears only its own pump's misses" {
  var ledger = Ledger()
  give_and_judge(edit ledger, :a, 40, 0, :no_effect)
  give_and_judge(edit ledger, :b, 40, 30, :no_effect)
  give_and_judge(edit ledger, :a, 40, 60, :worked)
  expect ledger.misses == PerPump { a: 0, b: 1, acid: 0 }
}

test "a change waits for a dose to mix, and no dose follows until its hour is over" {
  var ledger = Ledger()
  ledger.give(Dose { pump: :a, ml: 40, at: 100 })
  ledger.book_change(105)
  ledger.judge(:worked)
  expect ledger.changes == [Change { at: 121 }]
  expect ledger.refusal(Dose { pump: :b, ml: 40, at: each(105, 121, 180) }) == :changing_water
  expect ledger.refusal(Dose { pump: :b, ml: 40, at: 181 }) is none
}

test "the barrel is ready again 24 hours after a change starts" {
  var ledger = Ledger()
  ledger.book_change(100)
  expect ledger.book_change(each(100, 160, 1539)) fails BarrelNotReady {
    used_by: Change { at: 100 },
  }

  ledger.book_change(1540)
  expect ledger.changes.map(change => change.at) == [100, 1540]
}
