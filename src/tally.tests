const day = Date { year: 2027, month: 3, day: 1 }

test "a session counts once for each of its terms" {
  var tally = Tally(day, term_count: 3, sample_size: 1)
  tally.add("ann", [0, 0, 1])
  tally.add("ann", [0])
  tally.add("bo", [0])
  tally.add("cy", [])
  counts = tally.finish()
  expect counts.all == 3 and counts.terms == [2, 1, 0]
  expect counts.samples.keys() == [0, 1] and counts.samples.get(0) == some(["ann"])
}

type Few = Int where 0 <= it < 5

test "counts agree with sets of sessions" (searches: List<(Few, Few)>, sample_size: Few) {
  var tally = Tally(day, term_count: 5, sample_size)
  for (session, id) in searches.sorted() { tally.add("s{session}", [id]) }
  counts = tally.finish()

  expect counts.all == Set.of(searches.map(search => search.0)).size
  for id in 0..5 {
    sessions = Set.of(searches.filter(search => search.1 == id).map(search => "s{search.0}"))
    expect counts.terms[id] == sessions.size

    var sample = Set<Text>()
    if counts.samples.get(id) is some(listed) { sample.extend(listed) }
    expect sessions.has_all(sample) and sample.size == min(sessions.size, sample_size)
  }
}

fn DayCounts.pairs(self, id: TermId) -> List<(TermId, Size)> {
  @pairs_with(id).map((other, counter) => (other, counter.sessions)).sorted()
}

test "a session counts once for each pair of terms that it put in one phrase" {
  var tally = Tally(day, term_count: 4, sample_size: 0, keeps_pairs: true)
  tally.add("ann", [0, 1, 0])
  tally.add("ann", [2, 1, 0])
  tally.add("ann", [3])
  tally.add("bo", [1, 0])
  tally.add("bo", [3, 3])
  counts = tally.finish()
  expect counts.pairs(0) == [(1, 2), (2, 1)] and counts.pairs(2) == [(0, 1), (1, 1)]
  expect counts.pairs(3).is_empty()
}

test "a search that makes no pairs still counts for its terms and for the day" {
  var tally = Tally(day, term_count: 2, sample_size: 0, keeps_pairs: true)
  tally.add("ann", [0, 1])
  tally.add("bot", [0, 1], makes_pairs: false)
  counts = tally.finish()
  expect counts.all == 2 and counts.terms == [2, 2] and counts.pairs(0) == [(1, 1)]
}

test "pairs agree with sets of sessions" (searches: List<(Few, List<Few>)>, sample_size: Few) {
  var tally = Tally(day, term_count: 5, sample_size, keeps_pairs: true)
  for (session, terms) in searches.sorted() { tally.add("s{session}", terms.map(id => Size(id))) }
  counts = tally.finish()

  for id in 0..5 {
    var wanted = List<(TermId, Size)>()
    for other in 0..5 {
      both = Set.of(searches.filter(it => it.1.has(id) and it.1.has(other)).map(it => it.0))
      if other != id and both.size > 0 { wanted.push((other, both.size)) }
      if counts.pairs_with(id).get(other) is some(counter) {
        expect counter.sample.map(session => "{session}")
          == both.keys().sorted().first_items(sample_size).map(session => "s{session}")
      }
    }

    expect counts.pairs(id) == wanted
  }
}
