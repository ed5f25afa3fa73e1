// Works out the lists from each day's counts.
import time { Date, epoch_day }
import ./days
import ./edition { Edition, Listing }
import ./splitting { TermId }
import ./tally { DayCounts, searchers }
import ./trend { Comparison, Count, Share }
import ./vocabulary { Entry }

// A week is compared with the four before it.
const week_days = 7
const compared_days = 5 * week_days

// How far a season may move from year to year, with the weather or a feast such as the eel day.
const season_slack_days = 14

pub fn first_of_week(last_day: Date) -> Date {
  claim epoch_day(result) == epoch_day(last_day) - 6

  days.plus(last_day, 1 - week_days)
}

pub fn recent_days(today: Date) -> List<Date> {
  claim days.run_from(result, epoch_day(today) - 34, epoch_day(today))

  days.plus(today, 1 - compared_days).through(today)
}

pub fn season_days(today: Date) -> List<Date> {
  spec same_date = epoch_day(days.year_before(today))
  claim days.run_from(result, same_date - 14 - 34, same_date + 14)

  // No day that the lists need is old enough to be forgotten.
  claim every day in result { epoch_day(day) >= epoch_day(today) - 420 }

  year_ago = days.year_before(today)
  first = days.plus(year_ago, 1 - compared_days - season_slack_days)
  first.through(days.plus(year_ago, season_slack_days))
}

// The counts for each of `recent_days` and `season_days`, oldest first. The latest week's need a
// sample of as many sessions as the minimum.
pub data History { recent: List<Frozen<DayCounts>>, season: List<Frozen<DayCounts>> }

pub spec fn History.is_for(self, today: Date) -> Bool {
  same_date = epoch_day(days.year_before(today))
  covers(@recent, epoch_day(today) - 34, epoch_day(today))
    and covers(@season, same_date - 48, same_date + 14)
}

// Lists the terms that have a trend, with the most surprising first.
pub fn compile(today: Date, entries: [Entry], history: History) -> Edition {
  proved require history.is_for(today)

  // The number that's held against the minimum is never more than the sessions that searched.
  claim every listing in result.saved() {
    any id, entry in entries {
      entry.name == listing.term and history.has_sessions_for(listing, id, today)
    }
  }

  var ranked = List<(i128, Listing)>()
  for id, entry in entries {
    if entry.kind is :ignored { continue }
    recent = compare(shares(history.recent, id))
    found = trend.classify(recent, compare_each_week(shares(history.season, id))) else continue
    ranked.push(
      (
        recent.surprise(),
        Listing {
          term: entry.name,
          kind: entry.kind,
          trend: found,
          sessions: recent.week.term,
          expected: recent.expected(),
          different_sessions: different_sessions(history.recent.last_items(week_days), id),
        },
      )
    )
  }

  ranked.sort_by(((surprise, listing)) => (-surprise, listing.term[..]))
  Edition(today, has_comparison(history.season), ranked.map(((_, listing)) => copy listing))
}

fn shares(counts: [Frozen<DayCounts>], id: TermId) -> List<Share> {
  counts.map(day => Share { term: Count(day.terms[id]), all: Count(day.all) })
}

fn total(daily: [Share]) -> Share {
  Share { term: Count(daily.sum(day => day.term)), all: Count(daily.sum(day => day.all)) }
}

fn compare(daily: [Share]) -> Comparison {
  require daily.size == compared_days

  Comparison {
    week: total(daily.last_items(week_days)),
    before: total(daily[..compared_days - week_days]),
  }
}

// Every seven days in a row make a week, so that a short peak is whole in one of them.
fn compare_each_week(daily: [Share]) -> List<Comparison> {
  require daily.size >= compared_days

  List.filled_by(
    daily.size - compared_days + 1,
    first => compare(daily[first..first + compared_days]),
  )
}

// Whether any week has both searches of its own and earlier ones to compare them with.
fn has_comparison(counts: [Frozen<DayCounts>]) -> Bool {
  traffic = counts.map(day => Share { term: 0, all: Count(day.all) })
  compare_each_week(traffic).any(it => it.week.all > 0 and it.before.all > 0)
}

// Adding up the days would let one session pass for seven. The samples are enough to tell whether
// the minimum is reached: either one of them is full, or together they hold every session.
fn different_sessions(week: [Frozen<DayCounts>], id: TermId) -> Size {
  require every day in week { id < day.terms.size }
  claim is_fair_count(result, week, id)

  var sessions = Set<Text>()
  for done, day in week {
    invariant every session in sessions { all_searchers(week, id).has(session) }
    invariant every earlier in week[..done] {
      every session in earlier.sample_of(id) { sessions.has(session) }
    }

    sessions.extend(day.samples.get(id) else continue)
  }

  proof samples_give_a_fair_count(week, id, sessions.keys())
  sessions.size
}

// What the claims mean by their words. A day is given by its number, from `epoch_day`.

spec fn covers(counted: [Frozen<DayCounts>], first: Int, last: Int) -> Bool {
  counted.size == last - first + 1
    and every i, counts in counted { epoch_day(counts.day) == first + i }
}

spec fn days_between(counted: [Frozen<DayCounts>], first: Int, last: Int) -> [Frozen<DayCounts>] {
  oldest = counted.first() else return []
  start = epoch_day(oldest.day)
  if start <= first <= last < start + counted.size {
    counted[first - start..last - start + 1]
  } else {
    []
  }
}

// The different sessions that searched for a term on any of these days.
spec fn all_searchers(counted: [Frozen<DayCounts>], id: TermId) -> [Text] {
  claim result.all_distinct(session => session)
  claim every counts in counted {
    every session in searchers(counts.searches, id) { result.has(session) }
  }

  claim every session in result {
    any counts in counted { searchers(counts.searches, id).has(session) }
  }

  searchers(counted.flat_map(counts => counts.searches), id)
}

// `count` is no more than the true number. If it's less, it still reaches each day's sample size.
spec fn is_fair_count(count: Int, week: [Frozen<DayCounts>], id: TermId) -> Bool {
  all = all_searchers(week, id).size
  count == all or (count < all and any day in week { count >= day.sample_size })
}

spec fn History.has_sessions_for(self, listing: Listing, id: TermId, today: Date) -> Bool {
  week = days_between(@recent, epoch_day(today) - 6, epoch_day(today))
  is_fair_count(listing.different_sessions, week, id)
}

proof fn samples_give_a_fair_count(week: [Frozen<DayCounts>], id: TermId, sampled: [Text]) {
  require sampled.all_distinct(session => session)
  require every session in sampled { all_searchers(week, id).has(session) }
  require every day in week {
    every session in day.sample_of(id) { sampled.has(session) }
  }

  claim is_fair_count(sampled.size, week, id)

  all = all_searchers(week, id)
  pigeonhole(sampled, session => session, all)
  if week.first_where(day => searchers(day.searches, id).size > day.sample_size) is some(busy) {
    pigeonhole(busy.sample_of(id), session => session, sampled)
  } else {
    prove every day in week { day.sample_of(id) == searchers(day.searches, id) }
    pigeonhole(all, session => session, sampled)
  }
}
