// Counts the sessions that searched for each term in one day, and for each pair of terms.
part combinations

import time { Date }
import ./splitting { TermId }

// Counts different sessions without keeping them all, by taking them in order. Only proofs have
// `seen`, which is every session that was added.
//
// It copies the IDs that it needs, since it outlives the page that they're on. A PairCounter can
// borrow them, but only because the week's combinations keep theirs in memory.
pub type Counter {
  pub readonly sessions: Size = 0,
  pub readonly sample: List<Text> = [],  // the first few of them
  latest: Text = "",
  seen: ProofOnly<List<Text>> = proof_only([]),
}
  // Each session counts exactly once.
  claim @sessions == @seen.size
  claim every session in @seen { @seen.count(other => other == session) == 1 }
  claim every session in @sample { @seen.has(session) }
  claim every session in @seen { session <= @latest }
  claim @sessions == 0 or @seen.has(@latest)
  claim @sessions == 0 or @seen.last() == some(@latest)

fn Counter.add(edit self, session: Str, sample_size: Size) {
  claim @seen == with_session(old @seen, session) and @latest == session
  claim if old @sample == first_few(old @seen, sample_size) {
    @sample == first_few(@seen, sample_size)
  }

  if session < @latest { panic("sessions come in order") }
  if @sessions > 0 and session == @latest { return }
  @sessions += 1
  @latest = session
  @seen = proof_only(@seen + [@latest])
  if @sample.size < sample_size { @sample.push(session) }
}

// A search, and the terms that were found in it. Only proofs keep these.
pub spec data SplitSearch { session: Text, terms: List<TermId>, makes_pairs: Bool }

// The different sessions that searched for a term.
pub spec fn searchers(searches: [SplitSearch], id: TermId) -> [Text] {
  claim result.all_distinct(session => session)
  claim every search in searches { not search.terms.has(id) or result.has(search.session) }
  claim every session in result {
    any search in searches { search.session == session and search.terms.has(id) }
  }

  last = searches.last() else return []
  earlier = searchers(searches[..searches.size - 1], id)
  if last.terms.has(id) { with_session(earlier, last.session) } else { earlier }
}

// The different sessions that searched for both terms in one phrase that makes pairs.
pub spec fn pair_searchers(searches: [SplitSearch], id: TermId, other: TermId) -> [Text] {
  claim result.all_distinct(session => session)
  claim every session in result { searchers(searches, id).has(session) }
  claim every session in result { searchers(searches, other).has(session) }
  claim every search in searches { not search.has_pair(id, other) or result.has(search.session) }
  claim every session in result {
    any search in searches { search.session == session and search.has_pair(id, other) }
  }

  last = searches.last() else return []
  earlier = pair_searchers(searches[..searches.size - 1], id, other)
  if last.has_pair(id, other) { with_session(earlier, last.session) } else { earlier }
}

spec fn SplitSearch.has_pair(self, id: TermId, other: TermId) -> Bool {
  @terms.has(id) and @terms.has(other) and @makes_pairs
}

// The different sessions that searched for anything.
pub spec fn sessions_in(searches: [SplitSearch]) -> [Text] {
  claim result.all_distinct(session => session)
  claim every search in searches { result.has(search.session) }
  claim every session in result {
    any search in searches { search.session == session }
  }

  last = searches.last() else return []
  with_session(sessions_in(searches[..searches.size - 1]), last.session)
}

spec fn with_session(sessions: [Text], session: Text) -> [Text] {
  if sessions.has(session) { sessions } else { sessions + [session] }
}

pub spec fn first_few(sessions: [Text], count: Size) -> [Text] {
  sessions[..min(sessions.size, max(count, 0))]
}

// A day that's being counted.
pub type Tally {
  pub readonly day: Date,
  pub readonly sample_size: Size,
  pub readonly keeps_pairs: Bool,
  pub readonly searches: ProofOnly<List<SplitSearch>> = proof_only([]),
  everyone: Counter,
  terms: List<Counter>,
  combinations: Combinations = Combinations {},
}
  claim @everyone.seen == sessions_in(@searches)
  claim if @keeps_pairs { @combinations.are_of(@searches) }
  claim every id, counter in @terms {
    counter.seen == searchers(@searches, id)
      and counter.sample == first_few(counter.seen, @sample_size)
  }

pub fn Tally.new(
  day: Date,
  term_count: Size,
  sample_size: Size,
  keeps_pairs: Bool = false,
) -> Tally {
  claim result.day == day and result.sample_size == sample_size and result.searches.is_empty()
  claim result.keeps_pairs == keeps_pairs

  Tally {
    day,
    sample_size,
    keeps_pairs,
    everyone: Counter {},
    terms: List.filled(term_count, Counter {}),
  }
}

// Counts a search that had these terms. Searches have to come in the order of their sessions.
pub fn Tally.add(edit self, session: Str, terms: [TermId], makes_pairs: Bool = true) {
  claim @searches == old @searches + [SplitSearch { session, terms, makes_pairs }]
  claim @day == old @day and @sample_size == old @sample_size and @keeps_pairs == old @keeps_pairs

  @everyone.add(session, 0)
  different = without_repeats(terms)
  for done, id in different {
    invariant every other, counter in @terms {
      earlier = searchers(@searches, other)
      counter.seen
          == (if different[..done].has(other) { with_session(earlier, session) } else { earlier })
        and counter.sample == first_few(counter.seen, @sample_size)
    }

    @terms[id].add(session, @sample_size)
  }

  if @keeps_pairs and makes_pairs and different.size > 1 { @combinations.add(session, different) }
  @searches = proof_only(@searches + [SplitSearch { session, terms, makes_pairs }])
}

fn without_repeats(terms: [TermId]) -> List<TermId> {
  claim result.all_distinct(id => id)
  claim every id: TermId { result.has(id) == terms.has(id) }

  var different = List<TermId>()
  for id in terms { different.push_unique(id) }
  different
}

// A day that has been counted. Only a Tally can make one.
pub type DayCounts {
  pub readonly day: Date,
  pub readonly all: Size,
  pub readonly terms: List<Size>,                 // by TermId
  pub readonly samples: Map<TermId, List<Text>>,  // some of each term's sessions
  pub readonly sample_size: Size,
  pub readonly keeps_pairs: Bool,
  pub readonly searches: ProofOnly<List<SplitSearch>>,
  combinations: Combinations,
}
  // A session counts once for the day, and once for each term that it searched for.
  claim @all == sessions_in(@searches).size
  claim every id, count in @terms { count == searchers(@searches, id).size }

  claim if @keeps_pairs { @combinations.are_of(@searches) }

  // A term's sample is as full as it can be, of sessions that did search for it.
  claim every id in 0..@terms.size {
    (@samples.get(id) else []) == first_few(searchers(@searches, id), @sample_size)
  }

pub fn DayCounts.sample(self, id: TermId) -> List<Str> {
  require id < @terms.size
  claim result == first_few(searchers(@searches, id), @sample_size)

  (@samples.get(id) else return []).map(session => session[..])
}

// Returns the sessions that searched for each other term in one phrase with this one.
pub fn DayCounts.pairs_with(self, id: TermId) -> Map<TermId, PairCounter> {
  require @keeps_pairs
  claim @are_pairs_with(result, id)

  @combinations.pairs_with(id, @sample_size)
}

pub spec fn DayCounts.are_pairs_with(self, counters: Map<TermId, PairCounter>, id: TermId) -> Bool {
  every other: TermId {
    sessions = pair_searchers(@searches, id, other)
    match counters.get(other) {
      some(counter) => other != id
        and counter.sessions == sessions.size > 0
        and counter.has_sample(sessions, @sample_size)
      none => other == id or sessions.is_empty()
    }
  }
}

pub fn Tally.finish(self) -> DayCounts {
  claim result.keeps_pairs == @keeps_pairs
  claim result.day == @day and result.sample_size == @sample_size and result.searches == @searches

  var samples = Map<TermId, List<Text>>()
  for id, counter in @terms {
    invariant every other in 0..@terms.size {
      (samples.get(other) else []) == if other < id { @terms[other].sample } else { [] }
    }

    if not counter.sample.is_empty() { samples[id] = counter.sample }
  }

  DayCounts {
    day: @day,
    all: @everyone.sessions,
    terms: @terms.map(counter => counter.sessions),
    samples,
    sample_size: @sample_size,
    keeps_pairs: @keeps_pairs,
    searches: @searches,
    combinations: @combinations,
  }
}
