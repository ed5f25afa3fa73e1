import time

fn moment(text: Str) -> Moment { time.parse(text) else panic("that's a time") }

fn key_of(phrase: Str, at: Str = "2027-03-01T12:00:00+09:00") -> SearchKey {
  Search { session: "s1", phrase, at: moment(at) }.key(moment("2027-03-01T12:00:00+09:00"))
}

fn day_of(at: Str) -> Text { "{key_of("鍋", at).0}" }

test "a day ends at midnight in Japan" {
  expect day_of("2027-02-27T14:59:59Z") == "2027-02-27"
  expect day_of("2027-02-27T15:00:00Z") == "2027-02-28"
}

test "a search is from the last 420 days, or from a clock that's a little fast" {
  expect day_of("2027-03-01T12:05:00+09:00") == "2027-03-01"
  expect day_of("2026-01-05T00:00:00+09:00") == "2026-01-05"
  expect day_of(each("2027-03-01T12:05:01+09:00", "9999-12-31T23:59:59Z")) fails :in_the_future
  expect day_of(each("2026-01-04T23:59:59+09:00", "0000-01-01T00:00:00Z")) fails :too_old
}

test "a bad session comes before any other reason" {
  now = moment("2027-03-01T12:00:00+09:00")
  search = Search { session: none, phrase: each("", "鍋"), at: now + each(0h, 1h, -24h * 421) }
  expect search.key(now) fails :bad_session
}

expect key_of("トマト") == key_of(" とまと ")
expect key_of(each("", "\u{3000}")) fails :blank_phrase
expect key_of("あ".repeat(200)).2 == "あ".repeat(200)
expect key_of(each("あ".repeat(201), "㌔".repeat(101))) fails :phrase_too_long
