// The days' counts that the lists and the suggestions are made from, and how their weeks compare.
part proofs/history

import time { Date, epoch_day }
import ./days { compared_days, week_days }
import ./samples { is_fair }
import ./splitting { TermId }
import ./tally { DayCounts, searchers, sessions_in }
import ./trend { Comparison, Count, Share }

// The counts for each of `days.recent_days` and `days.season_days`, oldest first.
pub data History { recent: List<Frozen<DayCounts>>, season: List<Frozen<DayCounts>> }

// The days whose sessions the lists show.
pub fn History.week(self) -> [Frozen<DayCounts>] {
  claim identical(result, @last_seven_days())

  @recent.last_items(week_days)
}

// Compares the last seven days with those before them.
pub fn latest_week(recent: [Frozen<DayCounts>], id: TermId) -> Comparison {
  require recent.size == compared_days
  claim result == week_ending(recent, id, epoch_day(recent[0].day) + 34)
  claim result.week.term == term_sessions(recent.last_items(7), id)

  daily = shares(recent, id)
  week = compare(daily)
  proof is_that_week(week, daily, recent, id, 0)
  week
}

// Makes the same comparison for each week of the season.
pub fn each_week(season: [Frozen<DayCounts>], id: TermId) -> List<Comparison> {
  require season.size >= compared_days
  claim result.size == season.size - 34
  claim every first, week in result {
    week == week_ending(season, id, epoch_day(season[0].day) + first + 34)
  }

  daily = shares(season, id)
  weeks = compare_each_week(daily)
  prove every first, week in weeks {
    week == week_ending(season, id, epoch_day(season[0].day) + first + 34)
  } by {
    is_that_week(week, daily, season, id, first)
  }

  weeks
}

fn shares(counts: [Frozen<DayCounts>], id: TermId) -> List<Share> {
  claim are_shares_of(result, counts, id)

  counts.map(day => Share { term: Count(day.terms[id]), all: Count(day.all) })
}

fn total(daily: [Share]) -> Share {
  Share { term: Count(daily.sum(day => day.term)), all: Count(daily.sum(day => day.all)) }
}

fn compare(daily: [Share]) -> Comparison {
  require daily.size == compared_days
  claim is_comparison_at(result, daily, 0)

  Comparison {
    week: total(daily.last_items(week_days)),
    before: total(daily[..compared_days - week_days]),
  }
}

// Every seven days in a row make a week, so that a short peak is whole in one of them.
fn compare_each_week(daily: [Share]) -> List<Comparison> {
  require daily.size >= compared_days
  claim result.size == daily.size - 34
  claim every first, week in result { is_comparison_at(week, daily, first) }

  List.filled_by(
    daily.size - compared_days + 1,
    first => compare(daily[first..first + compared_days]),
  )
}

pub fn History.has_last_year(self, today: ProofOnly<Date>) -> Bool {
  proved require @is_for(today)
  claim result == not @lacks_a_week_of_season(today)

  spec start = epoch_day(days.year_before(today)) - 48
  for first in 0..@season.size - week_days + 1 {
    invariant every earlier in start..start + first { not is_empty_week(@season, earlier) }

    week = @season[first..first + week_days]
    prove week.all(day => day.all == 0) == is_empty_week(@season, start + first)
    if week.all(day => day.all == 0) { return false }
  }

  true
}

pub fn History.different_sessions(self, id: TermId) -> Size {
  claim is_fair_count(result, @last_seven_days(), id)

  week = @week()
  kept = week.map(day => day.sample(id))
  samples.different_sessions(
    kept.map(sample => sample[..]),
    proof_only(week),
    proof_only(week.map(day => searchers(day.searches, id))),
    proof_only(all_searchers(week, id)),
  )
}

// What the claims mean by their words. A day is given by its number, from `epoch_day`.

pub spec fn History.is_for(self, today: Date) -> Bool {
  same_date = epoch_day(days.year_before(today))
  covers(@recent, epoch_day(today) - 34, epoch_day(today))
    and covers(@season, same_date - 48, same_date + 14)
}

pub spec fn History.last_seven_days(self) -> [Frozen<DayCounts>] { @recent.last_items(7) }

spec fn covers(counted: [Frozen<DayCounts>], first: Int, last: Int) -> Bool {
  counted.size == last - first + 1
    and every i, counts in counted { epoch_day(counts.day) == first + i }
}

pub spec fn days_between(
  counted: [Frozen<DayCounts>],
  first: Int,
  last: Int,
) -> [Frozen<DayCounts>] {
  oldest = counted.first() else return []
  start = epoch_day(oldest.day)
  if start <= first <= last < start + counted.size {
    counted[first - start..last - start + 1]
  } else {
    []
  }
}

// The different sessions that searched for a term on any of these days.
pub spec fn all_searchers(counted: [Frozen<DayCounts>], id: TermId) -> [Text] {
  claim result.all_distinct(session => session)
  claim every counts in counted {
    every session in searchers(counts.searches, id) { result.has(session) }
  }

  claim every session in result {
    any counts in counted { searchers(counts.searches, id).has(session) }
  }

  searchers(counted.flat_map(counts => counts.searches), id)
}

pub spec fn is_fair_count(count: Int, week: [Frozen<DayCounts>], id: TermId) -> Bool {
  is_fair(count, all_searchers(week, id).size, week)
}

// A term's share of these days' sessions, with each counted once a day. Code that returns has no
// total that's too large for a Count.
pub spec fn share_of(counted: [Frozen<DayCounts>], id: TermId) -> Share {
  Share {
    term: counted.sum(counts => searchers(counts.searches, id).size).clamp(0, 1_000_000_000),
    all: counted.sum(counts => sessions_in(counts.searches).size).clamp(0, 1_000_000_000),
  }
}

// The seven days that end on `last`, and the 28 before them.
pub spec fn week_ending(counted: [Frozen<DayCounts>], id: TermId, last: Int) -> Comparison {
  Comparison {
    week: share_of(days_between(counted, last - 6, last), id),
    before: share_of(days_between(counted, last - 34, last - 7), id),
  }
}

// Each week that ends within 14 days of the same date last year.
pub spec fn History.same_season(self, id: TermId, today: Date) -> [Comparison] {
  same_date = epoch_day(days.year_before(today))
  range_list(same_date - 14, same_date + 15).map(last => week_ending(@season, id, last))
}

// Seven days in a row have no search, from 48 days before the same date last year through 14 after.
pub spec fn History.lacks_a_week_of_season(self, today: Date) -> Bool {
  same_date = epoch_day(days.year_before(today))
  any first in same_date - 48..=same_date + 14 - 6 { is_empty_week(@season, first) }
}

spec fn is_empty_week(counted: [Frozen<DayCounts>], first: Int) -> Bool {
  every counts in days_between(counted, first, first + 6) { counts.searches.is_empty() }
}

pub spec fn term_sessions(week: [Frozen<DayCounts>], id: TermId) -> Int {
  week.sum(counts => searchers(counts.searches, id).size)
}
