// Returns the highest minimum that an earlier release's lists are shown for, given each listing's
// sessions and different sessions.
fn counted_to(counts: [(Int, Int)]) -> Int {
  listings = counts.map(((sessions, different_sessions)) => Listing {
    term: "鍋",
    kind: :dish,
    trend: :rising,
    sessions,
    expected: 0,
    different_sessions,
  })

  Edition.upgrade(EditionV1 {
    last_day: Date { year: 2027, month: 1, day: 8 },
    listings,
  }).counted_to
}

test "an earlier release's lists are shown as far as no term's count may have been cut short" {
  expect counted_to([(301, 35), (26, 5), (28, 4)]) == 5
  expect counted_to([(301, 10), (8, 8)]) == 10
  expect counted_to([(301, 2)]) == 2
  expect counted_to([]) == Int.max_value()
}
