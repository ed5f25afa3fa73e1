// Works out the lists from each day's counts.
part proofs/lists

import error
import tasks
import time { Date, epoch_day }
import ./edition { Companion, Edition, Listing }
import ./history {
  History, all_pair_searchers, all_searchers, days_between, each_week, is_fair_count,
  is_fair_pair_count, latest_week, samples_give_a_fair_count, share_of, term_sessions, week_ending,
}
import ./splitting { TermId }
import ./tally { DayCounts, PairCounter, first_few, pair_searchers, searchers }
import ./trend { Trend }
import ./vocabulary { Entry }

const max_companions = 3

// Lists the terms that have a trend, with the most surprising first.
pub fn compile(today: Date, entries: [Entry], history: History, min_sessions: Size) -> Edition {
  proved require history.is_for(today)

  // Each listing is right about one of the dictionary's terms.
  claim if succeeds {
    every listing in result.saved() {
      any id, entry in entries { bears_out(history, listing, entry, id, today) }
    }
  }

  // So are its companions.
  claim if succeeds {
    every listing in result.saved() {
      any id, entry in entries {
        listing.term == entry.name
          and are_companions(
            listing.companions,
            history.last_seven_days(),
            entries,
            id,
            min_sessions,
          )
      }
    }
  }

  // No minimum that the lists can be shown for hides a term that reaches it.
  claim if succeeds and history.last_seven_days().all(day => day.sample_size >= min_sessions) {
    every listing in result.saved() {
      any id, entry in entries {
        listing.term == entry.name
          and listing.different_sessions
            >= min(all_searchers(history.last_seven_days(), id).size, result.counted_to)
      }
    }
  }

  // No term is its own companion, and no pair has more sessions than its listing.
  claim if succeeds and entries.all_distinct(entry => entry.name) {
    every listing in result.saved() { is_sensible(listing) }
  }

  // No term that has a trend is left out, unless it's ignored.
  claim every id, entry in entries {
    if succeeds and entry.kind is not :ignored and trend_of(history, id, today) is not none {
      any listing in result.saved() { bears_out(history, listing, entry, id, today) }
    }
  }

  claim if succeeds {
    result.last_day == today and result.counted_to == min_sessions
  }

  claim if succeeds {
    result.has_last_year == not history.lacks_a_week_of_season(today)
  }

  // It only fails if the server is stopping.
  claim if fails { pause failed _ }

  var ranked = List<(i128, Listing)>()
  for id, entry in entries {
    invariant every (_, listing) in ranked {
      any known, other in entries { bears_out(history, listing, other, known, today) }
    }

    invariant every (_, listing) in ranked {
      any known, other in entries {
        listing.term == other.name
          and are_companions(
            listing.companions,
            history.last_seven_days(),
            entries,
            known,
            min_sessions,
          )
      }
    }

    invariant if entries.all_distinct(other => other.name) {
      every (_, listing) in ranked { is_sensible(listing) }
    }

    invariant every known in 0..id {
      if entries[known].kind is not :ignored and trend_of(history, known, today) is not none {
        any (_, listing) in ranked { bears_out(history, listing, entries[known], known, today) }
      }
    }

    (surprise, listing) = listing_of(history, entry, id, proof_only(today)) else continue
    companions = companions_of(history, entries, id, min_sessions)
    ranked.push((surprise, Listing { ..listing, companions }))

    // If many long phrases have the listed terms, their pairs take too long to count without a
    // pause.
    pause()
  }

  ranked.sort_by(((surprise, listing)) => (-surprise, listing.term[..]))
  Edition(
    today,
    history.has_last_year(proof_only(today)),
    min_sessions,
    ranked.map(((_, listing)) => copy listing),
  )
}

fn pause() {
  if not tasks.yield_now() { fail error.other("stopped while counting") }
}

// Returns a term's listing and how surprising it is, or none if it isn't to be listed.
fn listing_of(
  history: History,
  entry: Entry,
  id: TermId,
  today: ProofOnly<Date>,
) -> (i128, Listing)? {
  proved require history.is_for(today)
  claim match result {
    some((_, listing)) => bears_out(history, listing, entry, id, today)
    none => entry.kind is :ignored or trend_of(history, id, today) is none
  }

  claim if result is some((_, listing)) {
    listing.sessions == term_sessions(history.last_seven_days(), id)
  }

  if entry.kind is :ignored { return none }
  (recent, last_year) = (latest_week(history.recent, id), each_week(history.season, id))
  prove last_year == history.same_season(id, today)
  found = try trend.classify(recent, last_year)
  listing = Listing {
    term: entry.name,
    kind: entry.kind,
    trend: found,
    sessions: recent.week.term,
    expected: recent.expected(),
    different_sessions: history.different_sessions(id),
  }

  (recent.surprise(), listing)
}

// Returns the terms that were searched for most with this one in the week. One that's ignored,
// or whose pair is below the minimum, takes no place.
fn companions_of(
  history: History,
  entries: [Entry],
  id: TermId,
  min_sessions: Size,
) -> List<Companion> {
  claim are_companions(result, history.last_seven_days(), entries, id, min_sessions)
  claim every companion in result {
    companion.sessions <= term_sessions(history.last_seven_days(), id)
  }

  week = history.week()
  daily = week.map(day => day.pairs_with(id))
  var pairs = pair_totals(daily, proof_only(week), proof_only(id)).entry_list()
  pairs.sort_by(pair => (-pair.value, entries[pair.key].name[..]))

  prove every pair in pairs { pair.value <= term_sessions(history.last_seven_days(), id) } by {
    pair_is_within_term(history.last_seven_days(), id, pair.key)
  }

  var found = List<Companion>()
  for done, pair in pairs {
    invariant every companion in found {
      is_companion(companion, history.last_seven_days(), entries, id, min_sessions)
    }

    invariant every earlier in pairs[..done] {
      if is_eligible(history.last_seven_days(), entries, id, earlier.key, min_sessions) {
        found.any(it => it.term == entries[earlier.key].name)
      }
    }

    invariant every companion in found {
      every later in pairs[done..] { companion.sessions >= later.value }
    }

    if found.size == max_companions { break }
    other = entries[pair.key]
    different = different_pair_sessions(daily, pair.key, proof_only(week), proof_only(id))
    if other.kind is :ignored or different < min_sessions { continue }
    proof pair_is_within_other(week, id, pair.key)
    found.push(Companion { term: other.name, sessions: pair.value, different_sessions: different })
  }

  found
}

// One term's pairs on one day, by the other term.
type DayPairs = Map<TermId, PairCounter>

fn pair_totals(
  daily: [DayPairs],
  week: ProofOnly<List<Frozen<DayCounts>>>,
  id: ProofOnly<TermId>,
) -> Map<TermId, Int> {
  proved require are_daily_pairs(daily, week, id)
  claim every other: TermId { has_total(result, id, other, pair_sessions(week, id, other)) }

  var totals = Map<TermId, Int>()
  for done, counters in daily {
    invariant every known: TermId {
      has_total(totals, id, known, pair_sessions(week[..done], id, known))
    }

    for other, counter in counters {
      invariant every known: TermId {
        added = if _rest.has(known) {
          0
        } else {
          pair_searchers(week[done].searches, id, known).size
        }

        has_total(totals, id, known, pair_sessions(week[..done], id, known) + added)
      }

      totals.get_or_insert(other, 0) += counter.sessions
    }
  }

  totals
}

// As with a term, the days' samples are enough to tell whether the minimum is reached.
fn different_pair_sessions(
  daily: [DayPairs],
  other: TermId,
  week: ProofOnly<List<Frozen<DayCounts>>>,
  id: ProofOnly<TermId>,
) -> Size {
  proved require are_daily_pairs(daily, week, id) and other != id
  claim is_fair_pair_count(result, week, id, other)

  spec each_day = week.map(day => pair_searchers(day.searches, id, other))
  var sessions = Set<Str>()
  for done, counters in daily {
    invariant every session in sessions { all_pair_searchers(week, id, other).has(session) }
    invariant every i in 0..done {
      every session in first_few(each_day[i], week[i].sample_size) { sessions.has(session) }
    }

    counter = counters.get(other) else continue
    sessions.extend(counter.sample)
  }

  proof samples_give_a_fair_count(
    week,
    each_day,
    all_pair_searchers(week, id, other),
    sessions.keys(),
  )
  sessions.size
}

// What the claims mean by their words.

spec fn trend_of(history: History, id: TermId, today: Date) -> Trend? {
  now = week_ending(history.recent, id, epoch_day(today))
  if trend.rose(now) {
    if any then in history.same_season(id, today) { trend.matches(then, now) } {
      :seasonal
    } else {
      :rising
    }
  } else if trend.fell(now) {
    :fading
  } else {
    none
  }
}

spec fn bears_out(
  history: History,
  listing: Listing,
  entry: Entry,
  id: TermId,
  today: Date,
) -> Bool {
  week = days_between(history.recent, epoch_day(today) - 6, epoch_day(today))
  listing.term == entry.name
    and listing.kind == entry.kind
    and entry.kind is not :ignored
    and some(listing.trend) == trend_of(history, id, today)
    and listing.sessions == share_of(week, id).term
    and trend.is_expected(listing.expected, week_ending(history.recent, id, epoch_day(today)))
    and is_fair_count(listing.different_sessions, week, id)
}

spec fn pair_sessions(week: [Frozen<DayCounts>], id: TermId, other: TermId) -> Int {
  week.sum(counts => pair_searchers(counts.searches, id, other).size)
}

spec fn are_companions(
  found: [Companion],
  week: [Frozen<DayCounts>],
  entries: [Entry],
  id: TermId,
  min_sessions: Size,
) -> Bool {
  found.size <= 3
    and misses_none(found, week, entries, id, min_sessions)
    and every companion in found { is_companion(companion, week, entries, id, min_sessions) }
}

// It's another term that isn't ignored, with the pair's true count. The pair reaches the minimum,
// and so does the term.
spec fn is_companion(
  companion: Companion,
  week: [Frozen<DayCounts>],
  entries: [Entry],
  id: TermId,
  min_sessions: Size,
) -> Bool {
  any other, entry in entries {
    other != id
      and companion.term == entry.name
      and entry.kind is not :ignored
      and companion.sessions == pair_sessions(week, id, other) > 0
      and all_pair_searchers(week, id, other).size >= min_sessions
      and all_searchers(week, other).size >= min_sessions
      and companion.different_sessions >= min_sessions
      and is_fair_pair_count(companion.different_sessions, week, id, other)
  }
}

// A term that could be among them is only left out for three that have as many sessions.
spec fn misses_none(
  found: [Companion],
  week: [Frozen<DayCounts>],
  entries: [Entry],
  id: TermId,
  min_sessions: Size,
) -> Bool {
  every other, entry in entries {
    sessions = pair_sessions(week, id, other)
    if other != id and sessions > 0 and is_eligible(week, entries, id, other, min_sessions) {
      found.any(it => it.term == entry.name)
        or (found.size == 3 and found.all(it => it.sessions >= sessions))
    }
  }
}

// The other term isn't ignored, and the pair reaches the minimum, with samples that are large
// enough to show it.
spec fn is_eligible(
  week: [Frozen<DayCounts>],
  entries: [Entry],
  id: TermId,
  other: TermId,
  min_sessions: Size,
) -> Bool {
  entries.get(other) is some(entry)
    and entry.kind is not :ignored
    and all_pair_searchers(week, id, other).size >= min_sessions
    and every day in week { day.sample_size >= min_sessions }
}

spec fn is_sensible(listing: Listing) -> Bool {
  every companion in listing.companions {
    companion.term != listing.term and companion.sessions <= listing.sessions
  }
}
