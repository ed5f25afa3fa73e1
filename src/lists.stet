// Works out the lists from each day's counts.
import time { Date, epoch_day }
import ./companions { are_companions }
import ./edition { Edition, Listing }
import ./history {
  History, all_searchers, days_between, each_week, is_fair_count, latest_week, share_of,
  term_sessions, week_ending,
}
import ./pacing
import ./splitting { TermId }
import ./tally { DayCounts }
import ./trend { Trend }
import ./vocabulary { Entry }

// Lists the terms that have a trend, with the most surprising first.
pub fn compile(today: Date, entries: [Entry], history: History, min_sessions: Size) -> Edition {
  proved require history.is_for(today)
  claim if succeeds {
    result.saved().all(listing => is_right(history, listing, entries, today, min_sessions))
      and has_every_trend(history, result.saved(), entries, today)
      and result.last_day == today
      and result.counted_to == min_sessions
      and result.has_last_year == not history.lacks_a_week_of_season(today)
  }

  claim if fails { pacing.pause failed _ }  // It only fails if the server is stopping.

  var ranked = List<(i128, Listing)>()
  for id, entry in entries {
    invariant every (_, it) in ranked { is_right(history, it, entries, today, min_sessions) }
    invariant every known in 0..id {
      if is_due(history, entries[known], known, today) {
        any (_, it) in ranked { bears_out(history, it, entries[known], known, today) }
      }
    }

    (surprise, listing) = listing_of(history, entry, id, proof_only(today)) else continue
    chosen = companions.choose(history.week(), entries, id, min_sessions)
    ranked.push((surprise, Listing { ..listing, companions: chosen }))

    // If many long phrases have the listed terms, their pairs take too long to count without a
    // pause.
    pacing.pause()
  }

  ranked.sort_by(((surprise, listing)) => (-surprise, listing.term[..]))
  Edition(
    today,
    history.has_last_year(proof_only(today)),
    min_sessions,
    ranked.map(((_, listing)) => copy listing),
  )
}

// Returns a term's listing and how surprising it is, or none if it isn't to be listed.
fn listing_of(
  history: History,
  entry: Entry,
  id: TermId,
  today: ProofOnly<Date>,
) -> (i128, Listing)? {
  proved require history.is_for(today)
  claim match result {
    some((_, listing)) => bears_out(history, listing, entry, id, today)
    none => not is_due(history, entry, id, today)
  }

  claim if result is some((_, listing)) {
    listing.sessions == term_sessions(history.last_seven_days(), id)
  }

  if entry.kind is :ignored { return none }
  (recent, last_year) = (latest_week(history.recent, id), each_week(history.season, id))
  prove last_year == history.same_season(id, today)
  found = try trend.classify(recent, last_year)
  listing = Listing {
    term: entry.name,
    kind: entry.kind,
    trend: found,
    sessions: recent.week.term,
    expected: recent.expected(),
    different_sessions: history.different_sessions(id),
  }

  (recent.surprise(), listing)
}

// What the claims mean by their words.

// The listing is right about one of the dictionary's terms, and so are its companions.
spec fn is_right(
  history: History,
  listing: Listing,
  entries: [Entry],
  today: Date,
  min_sessions: Size,
) -> Bool {
  week = history.last_seven_days()
  (if entries.all_distinct(entry => entry.name) { is_sensible(listing) })
    and any id, entry in entries {
      bears_out(history, listing, entry, id, today)
        and are_companions(listing.companions, week, entries, id, min_sessions)
        and is_counted_to(min_sessions, listing, week, id)
    }
}

// No term that has a trend is left out, unless it's ignored.
spec fn has_every_trend(
  history: History,
  listings: [Listing],
  entries: [Entry],
  today: Date,
) -> Bool {
  every id, entry in entries {
    if is_due(history, entry, id, today) {
      any listing in listings { bears_out(history, listing, entry, id, today) }
    }
  }
}

spec fn is_due(history: History, entry: Entry, id: TermId, today: Date) -> Bool {
  entry.kind is not :ignored and trend_of(history, id, today) is not none
}

spec fn trend_of(history: History, id: TermId, today: Date) -> Trend? {
  now = week_ending(history.recent, id, epoch_day(today))
  if trend.rose(now) {
    if any then in history.same_season(id, today) { trend.matches(then, now) } {
      :seasonal
    } else {
      :rising
    }
  } else if trend.fell(now) {
    :fading
  } else {
    none
  }
}

spec fn bears_out(
  history: History,
  listing: Listing,
  entry: Entry,
  id: TermId,
  today: Date,
) -> Bool {
  week = days_between(history.recent, epoch_day(today) - 6, epoch_day(today))
  listing.term == entry.name
    and listing.kind == entry.kind
    and entry.kind is not :ignored
    and some(listing.trend) == trend_of(history, id, today)
    and listing.sessions == share_of(week, id).term
    and trend.is_expected(listing.expected, week_ending(history.recent, id, epoch_day(today)))
    and is_fair_count(listing.different_sessions, week, id)
}

// If the samples are large enough, no minimum up to this one hides a term that reaches it.
spec fn is_counted_to(
  min_sessions: Size,
  listing: Listing,
  week: [Frozen<DayCounts>],
  id: TermId,
) -> Bool {
  if week.all(day => day.sample_size >= min_sessions) {
    listing.different_sessions >= min(all_searchers(week, id).size, min_sessions)
  }
}

// No term is its own companion, and no pair has more sessions than its listing.
spec fn is_sensible(listing: Listing) -> Bool {
  every companion in listing.companions {
    companion.term != listing.term and companion.sessions <= listing.sessions
  }
}
