const day = Date { year: 2027, month: 3, day: 1 }

test "a session counts once for each of its terms" {
  var tally = Tally(day, term_count: 3, sample_size: 1)
  tally.add("ann", [0, 0, 1])
  tally.add("ann", [0])
  tally.add("bo", [0])
  tally.add("cy", [])
  counts = tally.finish()
  expect counts.all == 3 and counts.terms == [2, 1, 0]
  expect counts.samples.keys() == [0, 1] and counts.samples.get(0) == some(["ann"])
}

type Few = Int where 0 <= it < 5

test "counts agree with sets of sessions" (searches: List<(Few, Few)>, sample_size: Few) {
  var tally = Tally(day, term_count: 5, sample_size)
  for (session, id) in searches.sorted() { tally.add("s{session}", [id]) }
  counts = tally.finish()

  expect counts.all == Set.of(searches.map(search => search.0)).size
  for id in 0..5 {
    sessions = Set.of(searches.filter(search => search.1 == id).map(search => "s{search.0}"))
    expect counts.terms[id] == sessions.size

    var sample = Set<Text>()
    if counts.samples.get(id) is some(listed) { sample.extend(listed) }
    expect sessions.has_all(sample) and sample.size == min(sessions.size, sample_size)
  }
}
