// A day's searches that have several different terms, from which one term's pairs are counted when
// they're needed. The pairs themselves aren't kept, since one phrase can have 200 terms, and so
// 19,900 pairs.
part of tally

// The sessions are numbered from 1, which takes far less room than an ID for each search. The terms
// are `start..end` of the pool.
data Combination { session_number: u32, start: u32, end: u32, search: ProofOnly<SplitSearch> }

type Combinations {
  sessions: List<Text> = [],  // the ID that each number stands for
  pool: List<TermId> = [],
  by_term: Map<TermId, List<Combination>> = Map(),  // in the order of their sessions
}

fn Combinations.add(edit self, session: Str, terms: [TermId]) {
  proved require @are_numbered()
  proved require every earlier in @sessions { earlier <= session }
  proved require terms.all_distinct(id => id)  // Repeats would take memory, and add no pair.
  claim @are_numbered() and @sessions == with_session(old @sessions, session)
  claim every id: TermId {
    every other: TermId {
      before = kept_searchers((old self).of_term(id), other)
      kept_searchers(@of_term(id), other)
        == if terms.has(id) and terms.has(other) { with_session(before, session) } else { before }
    }
  }

  if not (@sessions.last() is some(latest) and latest == session) { @sessions.push(session) }
  start = u32(@pool.size)
  @pool.extend(terms)
  spec search = SplitSearch { session, terms, makes_pairs: true }
  combination = Combination {
    session_number: u32(@sessions.size),
    start,
    end: u32(@pool.size),
    search: proof_only(search),
  }

  for done, id in terms {
    invariant every known: TermId {
      before = (old self).of_term(known)
      @of_term(known) == if terms[..done].has(known) { before + [combination] } else { before }
    }

    @by_term.get_or_insert(id, []).push(combination)
  }
}

// Counts as a Counter does, but compares sessions by their numbers, and borrows its sample. It's
// added to for each pair of each search, which can be 40 million times for one batch. Comparing and
// copying IDs there, as a Counter has to, made that batch's recount take over twice as long.
pub type PairCounter {
  pub readonly sessions: Size = 0,
  pub readonly sample: List<Str> = [],  // the first few of them
  latest: u32 = 0,
  seen: ProofOnly<List<Text>> = proof_only([]),
}
  claim @sessions == @seen.size

fn PairCounter.add(edit self, session_number: u32, everyone: [Text], sample_size: Size) {
  from everyone

  proved require @is_among(everyone) and everyone.all_distinct(session => session)
  proved require 1 <= session_number <= everyone.size
  claim @is_among(everyone) and @seen == with_session(old @seen, everyone[session_number - 1])
  claim if (old self).has_sample(old @seen, sample_size) { @has_sample(@seen, sample_size) }

  if session_number < @latest { panic("sessions come in order") }
  if session_number == @latest { return }
  @sessions += 1
  @latest = session_number
  @seen = proof_only(@seen + [everyone[session_number - 1]])
  if @sample.size < sample_size { @sample.push(everyone[session_number - 1]) }
}

fn Combinations.pairs_with(self, id: TermId, sample_size: Size) -> Map<TermId, PairCounter> {
  proved require @are_numbered()
  claim every other: TermId {
    @has_counted(result, id, other, kept_searchers(@of_term(id), other), sample_size)
  }

  var counters = Map<TermId, PairCounter>()
  kept = @by_term.get(id) else return counters
  for done, combination in kept {
    invariant every known: TermId {
      @has_counted(counters, id, known, kept_searchers(kept[..done], known), sample_size)
    }

    terms = @pool[combination.start..combination.end]
    for at, other in terms {
      invariant every known: TermId {
        before = kept_searchers(kept[..done], known)
        session = combination.search.session
        so_far = if terms[..at].has(known) { with_session(before, session) } else { before }
        @has_counted(counters, id, known, so_far, sample_size)
      }

      if other != id {
        counters.get_or_insert(other, PairCounter {})
          .add(combination.session_number, @sessions, sample_size)
      }
    }
  }

  counters
}

// What the claims mean by their words.

spec fn Combinations.of_term(self, id: TermId) -> [Combination] { @by_term.get(id) else [] }

// The sessions are in order, and each combination's numbers stand for its search.
spec fn Combinations.are_numbered(self) -> Bool {
  (every i in 0..@sessions.size {
    every j in 0..i { @sessions[j] < @sessions[i] }
  })
    and every id: TermId {
      every it in @of_term(id) {
        it.start <= it.end <= @pool.size
          and @pool[it.start..it.end] == it.search.terms
          and 1 <= it.session_number <= @sessions.size
          and @sessions[it.session_number - 1] == it.search.session
      }
    }
}

// A term's combinations have just the sessions that searched for it with each other term.
spec fn Combinations.are_of(self, searches: [SplitSearch]) -> Bool {
  @are_numbered()
    and (every session in @sessions { sessions_in(searches).has(session) })
    and every id: TermId {
      every other: TermId {
        other == id or kept_searchers(@of_term(id), other) == pair_searchers(searches, id, other)
      }
    }
}

spec fn kept_searchers(kept: [Combination], id: TermId) -> [Text] {
  last = kept.last() else return []
  earlier = kept_searchers(kept[..kept.size - 1], id)
  if last.search.terms.has(id) { with_session(earlier, last.search.session) } else { earlier }
}

spec fn Combinations.has_counted(
  self,
  counters: Map<TermId, PairCounter>,
  id: TermId,
  other: TermId,
  sessions: [Text],
  sample_size: Size,
) -> Bool {
  match counters.get(other) {
    some(counter) => other != id
      and counter.seen == sessions
      and not sessions.is_empty()
      and counter.is_among(@sessions)
      and counter.has_sample(sessions, sample_size)
    none => other == id or sessions.is_empty()
  }
}

// The sample is as full as it can be, of the first of these sessions.
pub spec fn PairCounter.has_sample(self, sessions: [Text], sample_size: Size) -> Bool {
  @sample.size == min(sessions.size, sample_size)
    and every i, session in @sample { session == sessions[i] }
}

// The counter has seen its latest session, and none that comes later.
spec fn PairCounter.is_among(self, everyone: [Text]) -> Bool {
  @latest <= everyone.size
    and (@latest == 0 or @seen.has(everyone[@latest - 1]))
    and every session in @seen { everyone[..@latest].has(session) }
}
