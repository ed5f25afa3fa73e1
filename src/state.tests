import time { Date }

// Returns whether the rules let a search from this day be removed, on 2027-03-01 in Japan.
fn may_remove(day: Date) -> Bool {
  key: SearchKey = (day, "s1", "鍋")
  var before = State {}
  before.searches.put(key, Searched {})

  now = time.parse("2027-03-01T23:59:59+09:00") else panic("that's a time")
  var after = copy before, tx = saved_state.fake_tx("", now)
  after.searches.remove(key)
  saved_state.run_rules(before, after, edit tx)
  tx.broken_rule is none
}

test "a search is kept for 420 days" {
  expect may_remove(Date { year: 2026, month: 1, day: 4 })
  expect not may_remove(Date { year: 2026, month: 1, day: 5 })
}
