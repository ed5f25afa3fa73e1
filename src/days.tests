const today = Date { year: 2027, month: 2, day: 3 }

test "the days that are compared" {
  expect recent_days(today).size == 35 and "{recent_days(today)[0]}" == "2026-12-31"
  season = season_days(Date { year: 2028, month: 2, day: 29 })
  expect "{season[0]} {season[62]}" == "2027-01-11 2027-03-14" and season.size == 63
}

test "no day is thrown away while the lists need it" {
  for day in today.through(plus(today, 1500)) { expect season_days(day)[0] >= oldest_kept(day) }
}
