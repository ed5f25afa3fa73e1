// Works out the lists from each day's counts.
part proofs/lists

import error
import tasks
import time { Date, epoch_day }
import ./days
import ./edition { Companion, Edition, Listing }
import ./splitting { TermId }
import ./tally { DayCounts, PairCounter, first_few, pair_searchers, searchers, sessions_in }
import ./trend { Comparison, Count, Share, Trend }
import ./vocabulary { Entry }

const max_companions = 3

// The counts for each of `recent_days` and `season_days`, oldest first. The latest week's need a
// sample of as many sessions as the minimum, and a listed term needs their pairs.
pub data History { recent: List<Frozen<DayCounts>>, season: List<Frozen<DayCounts>> }

pub spec fn History.is_for(self, today: Date) -> Bool {
  same_date = epoch_day(days.year_before(today))
  covers(@recent, epoch_day(today) - 34, epoch_day(today))
    and covers(@season, same_date - 48, same_date + 14)
}

// Lists the terms that have a trend, with the most surprising first.
pub fn compile(today: Date, entries: [Entry], history: History, min_sessions: Size) -> Edition {
  proved require history.is_for(today)

  // Each listing is right about one of the dictionary's terms.
  claim if succeeds {
    every listing in result.saved() {
      any id, entry in entries { history.bears_out(listing, entry, id, today) }
    }
  }

  // So are its companions.
  claim if succeeds {
    every listing in result.saved() {
      any id, entry in entries {
        listing.term == entry.name
          and are_companions(
            listing.companions,
            history.recent.last_items(7),
            entries,
            id,
            min_sessions,
          )
      }
    }
  }

  // No minimum that the lists can be shown for hides a term that reaches it.
  claim if succeeds and history.recent.last_items(7).all(day => day.sample_size >= min_sessions) {
    every listing in result.saved() {
      any id, entry in entries {
        listing.term == entry.name
          and listing.different_sessions
            >= min(all_searchers(history.recent.last_items(7), id).size, result.counted_to)
      }
    }
  }

  // No term is its own companion, and no pair has more sessions than its listing.
  claim if succeeds and entries.all_distinct(entry => entry.name) {
    every listing in result.saved() { is_sensible(listing) }
  }

  // No term that has a trend is left out, unless it's ignored.
  claim every id, entry in entries {
    if succeeds and entry.kind is not :ignored and history.trend_of(id, today) is not none {
      any listing in result.saved() { history.bears_out(listing, entry, id, today) }
    }
  }

  claim if succeeds {
    result.last_day == today and result.counted_to == min_sessions
  }

  claim if succeeds {
    result.has_last_year == not history.lacks_a_week_of_season(today)
  }

  // It only fails if the server is stopping.
  claim if fails { pause failed _ }

  var ranked = List<(i128, Listing)>()
  for id, entry in entries {
    invariant every (_, listing) in ranked {
      any known, other in entries { history.bears_out(listing, other, known, today) }
    }

    invariant every (_, listing) in ranked {
      any known, other in entries {
        listing.term == other.name
          and are_companions(
            listing.companions,
            history.recent.last_items(7),
            entries,
            known,
            min_sessions,
          )
      }
    }

    invariant if entries.all_distinct(other => other.name) {
      every (_, listing) in ranked { is_sensible(listing) }
    }

    invariant every known in 0..id {
      if entries[known].kind is not :ignored and history.trend_of(known, today) is not none {
        any (_, listing) in ranked { history.bears_out(listing, entries[known], known, today) }
      }
    }

    (surprise, listing) = history.listing(entry, id, proof_only(today)) else continue
    companions = history.companions(entries, id, min_sessions)
    ranked.push((surprise, Listing { ..listing, companions }))

    // If many long phrases have the listed terms, their pairs take too long to count without a
    // pause.
    pause()
  }

  ranked.sort_by(((surprise, listing)) => (-surprise, listing.term[..]))
  Edition(
    today,
    history.has_last_year(proof_only(today)),
    min_sessions,
    ranked.map(((_, listing)) => copy listing),
  )
}

fn pause() {
  if not tasks.yield_now() { fail error.other("stopped while counting") }
}

// Returns a term's listing and how surprising it is, or none if it isn't to be listed.
fn History.listing(self, entry: Entry, id: TermId, today: ProofOnly<Date>) -> (i128, Listing)? {
  proved require @is_for(today)
  claim match result {
    some((_, listing)) => @bears_out(listing, entry, id, today)
    none => entry.kind is :ignored or @trend_of(id, today) is none
  }

  claim if result is some((_, listing)) {
    listing.sessions == term_sessions(@recent.last_items(7), id)
  }

  if entry.kind is :ignored { return none }
  (recent, last_year) = (latest_week(@recent, id), each_week(@season, id))
  prove last_year == @same_season(id, today)
  found = try trend.classify(recent, last_year)
  listing = Listing {
    term: entry.name,
    kind: entry.kind,
    trend: found,
    sessions: recent.week.term,
    expected: recent.expected(),
    different_sessions: @different_sessions(id),
  }

  (recent.surprise(), listing)
}

// Returns the terms that were searched for most with this one in the week. One that's ignored,
// or whose pair is below the minimum, takes no place.
fn History.companions(self, entries: [Entry], id: TermId, min_sessions: Size) -> List<Companion> {
  claim are_companions(result, @recent.last_items(7), entries, id, min_sessions)
  claim every companion in result {
    companion.sessions <= term_sessions(@recent.last_items(7), id)
  }

  week = @recent.last_items(days.week_days)
  daily = week.map(day => day.pairs_with(id))
  var pairs = pair_totals(daily, proof_only(week), proof_only(id)).entry_list()
  pairs.sort_by(pair => (-pair.value, entries[pair.key].name[..]))

  prove every pair in pairs { pair.value <= term_sessions(@recent.last_items(7), id) } by {
    pair_is_within_term(@recent.last_items(7), id, pair.key)
  }

  var found = List<Companion>()
  for done, pair in pairs {
    invariant every companion in found {
      is_companion(companion, @recent.last_items(7), entries, id, min_sessions)
    }

    invariant every earlier in pairs[..done] {
      if is_eligible(@recent.last_items(7), entries, id, earlier.key, min_sessions) {
        found.any(it => it.term == entries[earlier.key].name)
      }
    }

    invariant every companion in found {
      every later in pairs[done..] { companion.sessions >= later.value }
    }

    if found.size == max_companions { break }
    other = entries[pair.key]
    different = different_pair_sessions(daily, pair.key, proof_only(week), proof_only(id))
    if other.kind is :ignored or different < min_sessions { continue }
    proof pair_is_within_other(week, id, pair.key)
    found.push(Companion { term: other.name, sessions: pair.value, different_sessions: different })
  }

  found
}

// One term's pairs on one day, by the other term.
type DayPairs = Map<TermId, PairCounter>

fn pair_totals(
  daily: [DayPairs],
  week: ProofOnly<List<Frozen<DayCounts>>>,
  id: ProofOnly<TermId>,
) -> Map<TermId, Int> {
  proved require are_daily_pairs(daily, week, id)
  claim every other: TermId { has_total(result, id, other, pair_sessions(week, id, other)) }

  var totals = Map<TermId, Int>()
  for done, counters in daily {
    invariant every known: TermId {
      has_total(totals, id, known, pair_sessions(week[..done], id, known))
    }

    for other, counter in counters {
      invariant every known: TermId {
        added = if _rest.has(known) {
          0
        } else {
          pair_searchers(week[done].searches, id, known).size
        }

        has_total(totals, id, known, pair_sessions(week[..done], id, known) + added)
      }

      totals.get_or_insert(other, 0) += counter.sessions
    }
  }

  totals
}

// As with a term, the days' samples are enough to tell whether the minimum is reached.
fn different_pair_sessions(
  daily: [DayPairs],
  other: TermId,
  week: ProofOnly<List<Frozen<DayCounts>>>,
  id: ProofOnly<TermId>,
) -> Size {
  proved require are_daily_pairs(daily, week, id) and other != id
  claim is_fair_pair_count(result, week, id, other)

  spec each_day = week.map(day => pair_searchers(day.searches, id, other))
  var sessions = Set<Str>()
  for done, counters in daily {
    invariant every session in sessions { all_pair_searchers(week, id, other).has(session) }
    invariant every i in 0..done {
      every session in first_few(each_day[i], week[i].sample_size) { sessions.has(session) }
    }

    counter = counters.get(other) else continue
    sessions.extend(counter.sample)
  }

  proof samples_give_a_fair_count(
    week,
    each_day,
    all_pair_searchers(week, id, other),
    sessions.keys(),
  )
  sessions.size
}

pub fn latest_week(recent: [Frozen<DayCounts>], id: TermId) -> Comparison {
  require recent.size == days.compared_days
  claim result == week_ending(recent, id, epoch_day(recent[0].day) + 34)
  claim result.week.term == term_sessions(recent.last_items(7), id)

  daily = shares(recent, id)
  week = compare(daily)
  proof is_that_week(week, daily, recent, id, 0)
  week
}

pub fn each_week(season: [Frozen<DayCounts>], id: TermId) -> List<Comparison> {
  require season.size >= days.compared_days
  claim result.size == season.size - 34
  claim every first, week in result {
    week == week_ending(season, id, epoch_day(season[0].day) + first + 34)
  }

  daily = shares(season, id)
  weeks = compare_each_week(daily)
  prove every first, week in weeks {
    week == week_ending(season, id, epoch_day(season[0].day) + first + 34)
  } by {
    is_that_week(week, daily, season, id, first)
  }

  weeks
}

fn shares(counts: [Frozen<DayCounts>], id: TermId) -> List<Share> {
  claim are_shares_of(result, counts, id)

  counts.map(day => Share { term: Count(day.terms[id]), all: Count(day.all) })
}

fn total(daily: [Share]) -> Share {
  Share { term: Count(daily.sum(day => day.term)), all: Count(daily.sum(day => day.all)) }
}

fn compare(daily: [Share]) -> Comparison {
  require daily.size == days.compared_days
  claim is_comparison_at(result, daily, 0)

  Comparison {
    week: total(daily.last_items(days.week_days)),
    before: total(daily[..days.compared_days - days.week_days]),
  }
}

// Every seven days in a row make a week, so that a short peak is whole in one of them.
fn compare_each_week(daily: [Share]) -> List<Comparison> {
  require daily.size >= days.compared_days
  claim result.size == daily.size - 34
  claim every first, week in result { is_comparison_at(week, daily, first) }

  List.filled_by(
    daily.size - days.compared_days + 1,
    first => compare(daily[first..first + days.compared_days]),
  )
}

pub fn History.has_last_year(self, today: ProofOnly<Date>) -> Bool {
  proved require @is_for(today)
  claim result == not @lacks_a_week_of_season(today)

  spec start = epoch_day(days.year_before(today)) - 48
  for first in 0..@season.size - days.week_days + 1 {
    invariant every earlier in start..start + first { not is_empty_week(@season, earlier) }

    week = @season[first..first + days.week_days]
    prove week.all(day => day.all == 0) == is_empty_week(@season, start + first)
    if week.all(day => day.all == 0) { return false }
  }

  true
}

pub fn History.different_sessions(self, id: TermId) -> Size {
  claim is_fair_count(result, @recent.last_items(7), id)

  different_sessions(@recent.last_items(days.week_days), id)
}

// Adding up the days would let one session pass for seven. The samples are enough to tell whether
// the minimum is reached: either one of them is full, or together they hold every session.
fn different_sessions(week: [Frozen<DayCounts>], id: TermId) -> Size {
  require every day in week { id < day.terms.size }
  claim is_fair_count(result, week, id)

  var sessions = Set<Text>()
  for done, day in week {
    invariant every session in sessions { all_searchers(week, id).has(session) }
    invariant every earlier in week[..done] {
      every session in earlier.sample_of(id) { sessions.has(session) }
    }

    sessions.extend(day.samples.get(id) else continue)
  }

  proof samples_give_a_fair_count(
    week,
    week.map(day => searchers(day.searches, id)),
    all_searchers(week, id),
    sessions.keys(),
  )
  sessions.size
}

// What the claims mean by their words. A day is given by its number, from `epoch_day`.

spec fn covers(counted: [Frozen<DayCounts>], first: Int, last: Int) -> Bool {
  counted.size == last - first + 1
    and every i, counts in counted { epoch_day(counts.day) == first + i }
}

spec fn days_between(counted: [Frozen<DayCounts>], first: Int, last: Int) -> [Frozen<DayCounts>] {
  oldest = counted.first() else return []
  start = epoch_day(oldest.day)
  if start <= first <= last < start + counted.size {
    counted[first - start..last - start + 1]
  } else {
    []
  }
}

// The different sessions that searched for a term on any of these days.
spec fn all_searchers(counted: [Frozen<DayCounts>], id: TermId) -> [Text] {
  claim result.all_distinct(session => session)
  claim every counts in counted {
    every session in searchers(counts.searches, id) { result.has(session) }
  }

  claim every session in result {
    any counts in counted { searchers(counts.searches, id).has(session) }
  }

  searchers(counted.flat_map(counts => counts.searches), id)
}

// The different sessions that searched for both terms in one phrase on any of these days.
spec fn all_pair_searchers(counted: [Frozen<DayCounts>], id: TermId, other: TermId) -> [Text] {
  claim result.all_distinct(session => session)
  claim every counts in counted {
    every session in pair_searchers(counts.searches, id, other) { result.has(session) }
  }

  claim every session in result {
    any counts in counted { pair_searchers(counts.searches, id, other).has(session) }
  }

  pair_searchers(counted.flat_map(counts => counts.searches), id, other)
}

// `count` is no more than the true number. If it's less, it still reaches each day's sample size.
pub spec fn is_fair_count(count: Int, week: [Frozen<DayCounts>], id: TermId) -> Bool {
  is_fair(count, all_searchers(week, id).size, week)
}

spec fn is_fair_pair_count(
  count: Int,
  week: [Frozen<DayCounts>],
  id: TermId,
  other: TermId,
) -> Bool {
  is_fair(count, all_pair_searchers(week, id, other).size, week)
}

spec fn is_fair(count: Int, all: Int, week: [Frozen<DayCounts>]) -> Bool {
  count == all or (count < all and any day in week { count >= day.sample_size })
}

// A term's share of these days' sessions, with each counted once a day. Code that returns has no
// total that's too large for a Count.
spec fn share_of(counted: [Frozen<DayCounts>], id: TermId) -> Share {
  Share {
    term: counted.sum(counts => searchers(counts.searches, id).size).clamp(0, 1_000_000_000),
    all: counted.sum(counts => sessions_in(counts.searches).size).clamp(0, 1_000_000_000),
  }
}

// The seven days that end on `last`, and the 28 before them.
pub spec fn week_ending(counted: [Frozen<DayCounts>], id: TermId, last: Int) -> Comparison {
  Comparison {
    week: share_of(days_between(counted, last - 6, last), id),
    before: share_of(days_between(counted, last - 34, last - 7), id),
  }
}

// Each week that ends within 14 days of the same date last year.
pub spec fn History.same_season(self, id: TermId, today: Date) -> [Comparison] {
  same_date = epoch_day(days.year_before(today))
  range_list(same_date - 14, same_date + 15).map(last => week_ending(@season, id, last))
}

// Seven days in a row have no search, from 48 days before the same date last year through 14 after.
pub spec fn History.lacks_a_week_of_season(self, today: Date) -> Bool {
  same_date = epoch_day(days.year_before(today))
  any first in same_date - 48..=same_date + 14 - 6 { is_empty_week(@season, first) }
}

spec fn is_empty_week(counted: [Frozen<DayCounts>], first: Int) -> Bool {
  every counts in days_between(counted, first, first + 6) { counts.searches.is_empty() }
}

spec fn History.trend_of(self, id: TermId, today: Date) -> Trend? {
  now = week_ending(@recent, id, epoch_day(today))
  if trend.rose(now) {
    if any then in @same_season(id, today) { trend.matches(then, now) } {
      :seasonal
    } else {
      :rising
    }
  } else if trend.fell(now) {
    :fading
  } else {
    none
  }
}

spec fn History.bears_out(self, listing: Listing, entry: Entry, id: TermId, today: Date) -> Bool {
  week = days_between(@recent, epoch_day(today) - 6, epoch_day(today))
  listing.term == entry.name
    and listing.kind == entry.kind
    and entry.kind is not :ignored
    and some(listing.trend) == @trend_of(id, today)
    and listing.sessions == share_of(week, id).term
    and trend.is_expected(listing.expected, week_ending(@recent, id, epoch_day(today)))
    and is_fair_count(listing.different_sessions, week, id)
}

spec fn term_sessions(week: [Frozen<DayCounts>], id: TermId) -> Int {
  week.sum(counts => searchers(counts.searches, id).size)
}

spec fn pair_sessions(week: [Frozen<DayCounts>], id: TermId, other: TermId) -> Int {
  week.sum(counts => pair_searchers(counts.searches, id, other).size)
}

spec fn are_companions(
  found: [Companion],
  week: [Frozen<DayCounts>],
  entries: [Entry],
  id: TermId,
  min_sessions: Size,
) -> Bool {
  found.size <= 3
    and misses_none(found, week, entries, id, min_sessions)
    and every companion in found { is_companion(companion, week, entries, id, min_sessions) }
}

// It's another term that isn't ignored, with the pair's true count. The pair reaches the minimum,
// and so does the term.
spec fn is_companion(
  companion: Companion,
  week: [Frozen<DayCounts>],
  entries: [Entry],
  id: TermId,
  min_sessions: Size,
) -> Bool {
  any other, entry in entries {
    other != id
      and companion.term == entry.name
      and entry.kind is not :ignored
      and companion.sessions == pair_sessions(week, id, other) > 0
      and all_pair_searchers(week, id, other).size >= min_sessions
      and all_searchers(week, other).size >= min_sessions
      and companion.different_sessions >= min_sessions
      and is_fair_pair_count(companion.different_sessions, week, id, other)
  }
}

// A term that could be among them is only left out for three that have as many sessions.
spec fn misses_none(
  found: [Companion],
  week: [Frozen<DayCounts>],
  entries: [Entry],
  id: TermId,
  min_sessions: Size,
) -> Bool {
  every other, entry in entries {
    sessions = pair_sessions(week, id, other)
    if other != id and sessions > 0 and is_eligible(week, entries, id, other, min_sessions) {
      found.any(it => it.term == entry.name)
        or (found.size == 3 and found.all(it => it.sessions >= sessions))
    }
  }
}

// The other term isn't ignored, and the pair reaches the minimum, with samples that are large
// enough to show it.
spec fn is_eligible(
  week: [Frozen<DayCounts>],
  entries: [Entry],
  id: TermId,
  other: TermId,
  min_sessions: Size,
) -> Bool {
  entries.get(other) is some(entry)
    and entry.kind is not :ignored
    and all_pair_searchers(week, id, other).size >= min_sessions
    and every day in week { day.sample_size >= min_sessions }
}

spec fn is_sensible(listing: Listing) -> Bool {
  every companion in listing.companions {
    companion.term != listing.term and companion.sessions <= listing.sessions
  }
}
