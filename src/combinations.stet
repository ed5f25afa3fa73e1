// A day's searches that have several different terms, from which one term's pairs are counted when
// they're needed. The pairs themselves aren't kept, since one phrase can have 200 terms, and so
// 19,900 pairs.
part of tally

// `visitor` numbers the day's sessions from 1, which takes far less room than their IDs. The terms
// are `start..end` of the pool.
data Combination { visitor: u32, start: u32, end: u32, search: ProofOnly<SplitSearch> }

type Combinations {
  pool: List<TermId> = [],
  by_term: Map<TermId, List<Combination>> = Map(),  // in the order of their visitors
}

// `earlier` and `everyone` are the day's sessions, without this search and with it.
fn Combinations.add(
  edit self,
  visitor: Size,
  terms: [TermId],
  session: ProofOnly<Text>,
  earlier: ProofOnly<List<Text>>,
  everyone: ProofOnly<List<Text>>,
) {
  proved require @are_among(earlier) and everyone == with_session(earlier, session)
  proved require 1 <= visitor <= everyone.size and everyone[visitor - 1] == session
  proved require terms.all_distinct(id => id)  // Repeats would take memory, and add no pair.
  claim @are_among(everyone)
  claim every id: TermId {
    every other: TermId {
      before = kept_searchers((old self).of_term(id), other)
      kept_searchers(@of_term(id), other)
        == if terms.has(id) and terms.has(other) { with_session(before, session) } else { before }
    }
  }

  start = u32(@pool.size)
  @pool.extend(terms)
  spec search = SplitSearch { session, terms, is_script: false }
  combination = Combination {
    visitor: u32(visitor),
    start,
    end: u32(@pool.size),
    search: proof_only(search),
  }

  for done, id in terms {
    invariant every known: TermId {
      before = (old self).of_term(known)
      @of_term(known) == if terms[..done].has(known) { before + [combination] } else { before }
    }

    @by_term.get_or_insert(id, []).push(combination)
  }
}

// Counts different visitors, by taking them in order.
pub type PairCounter {
  pub readonly sessions: Size = 0,
  latest: u32 = 0,
  seen: ProofOnly<List<Text>> = proof_only([]),
}
  claim @sessions == @seen.size

fn PairCounter.add(edit self, visitor: u32, everyone: ProofOnly<List<Text>>) {
  proved require @is_among(everyone) and everyone.all_distinct(session => session)
  proved require 1 <= visitor <= everyone.size
  claim @is_among(everyone) and @seen == with_session(old @seen, everyone[visitor - 1])

  if visitor < @latest { panic("visitors come in order") }
  if visitor == @latest { return }
  @sessions += 1
  @latest = visitor
  @seen = proof_only(@seen + [everyone[visitor - 1]])
}

fn Combinations.pairs_with(
  self,
  id: TermId,
  everyone: ProofOnly<List<Text>>,
) -> Map<TermId, PairCounter> {
  proved require @are_among(everyone) and everyone.all_distinct(session => session)
  claim every other: TermId {
    has_counted(result, id, other, kept_searchers(@of_term(id), other), everyone)
  }

  var counters = Map<TermId, PairCounter>()
  kept = @by_term.get(id) else return counters
  for done, combination in kept {
    invariant every known: TermId {
      has_counted(counters, id, known, kept_searchers(kept[..done], known), everyone)
    }

    terms = @pool[combination.start..combination.end]
    for at, other in terms {
      invariant every known: TermId {
        before = kept_searchers(kept[..done], known)
        session = combination.search.session
        so_far = if terms[..at].has(known) { with_session(before, session) } else { before }
        has_counted(counters, id, known, so_far, everyone)
      }

      if other != id {
        counters.get_or_insert(other, PairCounter {}).add(combination.visitor, everyone)
      }
    }
  }

  counters
}

// What the claims mean by their words.

spec fn Combinations.of_term(self, id: TermId) -> [Combination] { @by_term.get(id) else [] }

// Each combination's numbers stand for its search.
spec fn Combinations.are_among(self, everyone: [Text]) -> Bool {
  every id: TermId {
    every it in @of_term(id) {
      it.start <= it.end <= @pool.size
        and @pool[it.start..it.end] == it.search.terms
        and 1 <= it.visitor <= everyone.size
        and everyone[it.visitor - 1] == it.search.session
    }
  }
}

// A term's combinations have just the sessions that searched for it with each other term.
spec fn Combinations.are_of(self, searches: [SplitSearch]) -> Bool {
  @are_among(visitors(searches)) and every id: TermId {
    every other: TermId {
      other == id or kept_searchers(@of_term(id), other) == pair_searchers(searches, id, other)
    }
  }
}

spec fn kept_searchers(kept: [Combination], id: TermId) -> [Text] {
  last = kept.last() else return []
  earlier = kept_searchers(kept[..kept.size - 1], id)
  if last.search.terms.has(id) { with_session(earlier, last.search.session) } else { earlier }
}

spec fn has_counted(
  counters: Map<TermId, PairCounter>,
  id: TermId,
  other: TermId,
  sessions: [Text],
  everyone: [Text],
) -> Bool {
  match counters.get(other) {
    some(counter) => other != id
      and counter.seen == sessions
      and not sessions.is_empty()
      and counter.is_among(everyone)
    none => other == id or sessions.is_empty()
  }
}

// The counter has seen its latest visitor, and none that comes later.
spec fn PairCounter.is_among(self, everyone: [Text]) -> Bool {
  @latest <= everyone.size
    and (@latest == 0 or @seen.has(everyone[@latest - 1]))
    and every session in @seen { everyone[..@latest].has(session) }
}
