// Chooses the terms that a listed one was searched with, which the public sees as its `with`.
part proofs/companions

import ./edition { Companion }
import ./history { all_searchers, term_sessions }
import ./samples { is_fair }
import ./splitting { TermId }
import ./tally { DayCounts, PairCounter, pair_searchers, searchers }
import ./vocabulary { Entry }

const max_companions = 3

// Returns the terms that were searched for most with this one in the week. One that's ignored,
// or whose pair is below the minimum, takes no place.
pub fn choose(
  week: [Frozen<DayCounts>],
  entries: [Entry],
  id: TermId,
  min_sessions: Size,
) -> List<Companion> {
  claim are_companions(result, week, entries, id, min_sessions)
  claim every companion in result { companion.sessions <= term_sessions(week, id) }

  daily = week.map(day => day.pairs_with(id))
  var pairs = pair_totals(daily, proof_only(week), proof_only(id)).entry_list()
  pairs.sort_by(pair => (-pair.value, entries[pair.key].name[..]))

  prove every pair in pairs { pair.value <= term_sessions(week, id) } by {
    pair_is_within_term(week, id, pair.key)
  }

  var found = List<Companion>()
  for done, pair in pairs {
    invariant every companion in found { is_companion(companion, week, entries, id, min_sessions) }

    invariant every earlier in pairs[..done] {
      if is_eligible(week, entries, id, earlier.key, min_sessions) {
        found.any(it => it.term == entries[earlier.key].name)
      }
    }

    invariant every companion in found {
      every later in pairs[done..] { companion.sessions >= later.value }
    }

    if found.size == max_companions { break }
    other = entries[pair.key]
    different = different_pair_sessions(daily, pair.key, proof_only(week), proof_only(id))
    if other.kind is :ignored or different < min_sessions { continue }
    proof pair_is_within_other(week, id, pair.key)
    found.push(Companion { term: other.name, sessions: pair.value, different_sessions: different })
  }

  found
}

// One term's pairs on one day, by the other term.
type DayPairs = Map<TermId, PairCounter>

fn pair_totals(
  daily: [DayPairs],
  week: ProofOnly<List<Frozen<DayCounts>>>,
  id: ProofOnly<TermId>,
) -> Map<TermId, Int> {
  proved require are_daily_pairs(daily, week, id)
  claim every other: TermId { has_total(result, id, other, pair_sessions(week, id, other)) }

  var totals = Map<TermId, Int>()
  for done, counters in daily {
    invariant every known: TermId {
      has_total(totals, id, known, pair_sessions(week[..done], id, known))
    }

    for other, counter in counters {
      invariant every known: TermId {
        added = if _rest.has(known) {
          0
        } else {
          pair_searchers(week[done].searches, id, known).size
        }

        has_total(totals, id, known, pair_sessions(week[..done], id, known) + added)
      }

      totals.get_or_insert(other, 0) += counter.sessions
    }
  }

  totals
}

fn different_pair_sessions(
  daily: [DayPairs],
  other: TermId,
  week: ProofOnly<List<Frozen<DayCounts>>>,
  id: ProofOnly<TermId>,
) -> Size {
  proved require are_daily_pairs(daily, week, id) and other != id
  claim is_fair_pair_count(result, week, id, other)

  samples.different_sessions(
    daily.map(counters => if counters.get(other) is some(counter) {
      counter.sample[..]
    } else {
      []
    }),
    week,
    proof_only(week.map(day => pair_searchers(day.searches, id, other))),
    proof_only(all_pair_searchers(week, id, other)),
  )
}

// What the claims mean by their words.

// The different sessions that searched for both terms in one phrase on any of these days.
spec fn all_pair_searchers(counted: [Frozen<DayCounts>], id: TermId, other: TermId) -> [Text] {
  claim result.all_distinct(session => session)
  claim every counts in counted {
    every session in pair_searchers(counts.searches, id, other) { result.has(session) }
  }

  claim every session in result {
    any counts in counted { pair_searchers(counts.searches, id, other).has(session) }
  }

  pair_searchers(counted.flat_map(counts => counts.searches), id, other)
}

spec fn is_fair_pair_count(
  count: Int,
  week: [Frozen<DayCounts>],
  id: TermId,
  other: TermId,
) -> Bool {
  is_fair(count, all_pair_searchers(week, id, other).size, week)
}

spec fn pair_sessions(week: [Frozen<DayCounts>], id: TermId, other: TermId) -> Int {
  week.sum(counts => pair_searchers(counts.searches, id, other).size)
}

pub spec fn are_companions(
  found: [Companion],
  week: [Frozen<DayCounts>],
  entries: [Entry],
  id: TermId,
  min_sessions: Size,
) -> Bool {
  found.size <= 3
    and misses_none(found, week, entries, id, min_sessions)
    and every companion in found { is_companion(companion, week, entries, id, min_sessions) }
}

// It's another term that isn't ignored, with the pair's true count. The pair reaches the minimum,
// and so does the term.
spec fn is_companion(
  companion: Companion,
  week: [Frozen<DayCounts>],
  entries: [Entry],
  id: TermId,
  min_sessions: Size,
) -> Bool {
  any other, entry in entries {
    other != id
      and companion.term == entry.name
      and entry.kind is not :ignored
      and companion.sessions == pair_sessions(week, id, other) > 0
      and all_pair_searchers(week, id, other).size >= min_sessions
      and all_searchers(week, other).size >= min_sessions
      and companion.different_sessions >= min_sessions
      and is_fair_pair_count(companion.different_sessions, week, id, other)
  }
}

// A term that could be among them is only left out for three that have as many sessions.
spec fn misses_none(
  found: [Companion],
  week: [Frozen<DayCounts>],
  entries: [Entry],
  id: TermId,
  min_sessions: Size,
) -> Bool {
  every other, entry in entries {
    sessions = pair_sessions(week, id, other)
    if other != id and sessions > 0 and is_eligible(week, entries, id, other, min_sessions) {
      found.any(it => it.term == entry.name)
        or (found.size == 3 and found.all(it => it.sessions >= sessions))
    }
  }
}

// The other term isn't ignored, and the pair reaches the minimum, with samples that are large
// enough to show it.
spec fn is_eligible(
  week: [Frozen<DayCounts>],
  entries: [Entry],
  id: TermId,
  other: TermId,
  min_sessions: Size,
) -> Bool {
  entries.get(other) is some(entry)
    and entry.kind is not :ignored
    and all_pair_searchers(week, id, other).size >= min_sessions
    and every day in week { day.sample_size >= min_sessions }
}
