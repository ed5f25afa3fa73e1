// Works out the lists from each day's counts.
import time { Date, epoch_day }
import ./days
import ./edition { Edition, Listing }
import ./splitting { TermId }
import ./tally { DayCounts }
import ./trend { Comparison, Count, Share }
import ./vocabulary { Entry }

// A week is compared with the four before it.
const week_days = 7
const compared_days = 5 * week_days

// How far a season may move from year to year, with the weather or a feast such as the eel day.
const season_slack_days = 14

pub fn first_of_week(last_day: Date) -> Date {
  claim epoch_day(result) == epoch_day(last_day) - 6

  days.plus(last_day, 1 - week_days)
}

pub fn recent_days(today: Date) -> List<Date> {
  claim days.run_from(result, epoch_day(today) - 34, epoch_day(today))

  days.plus(today, 1 - compared_days).through(today)
}

pub fn season_days(today: Date) -> List<Date> {
  spec same_date = epoch_day(days.year_before(today))
  claim days.run_from(result, same_date - 14 - 34, same_date + 14)

  // No day that the lists need is old enough to be forgotten.
  claim every day in result { epoch_day(day) >= epoch_day(today) - 420 }

  year_ago = days.year_before(today)
  first = days.plus(year_ago, 1 - compared_days - season_slack_days)
  first.through(days.plus(year_ago, season_slack_days))
}

// The counts for each of `recent_days` and `season_days`, oldest first. The latest week's need a
// sample of as many sessions as the minimum.
pub data History { recent: List<Frozen<DayCounts>>, season: List<Frozen<DayCounts>> }

// Lists the terms that have a trend, with the most surprising first.
pub fn compile(today: Date, entries: [Entry], history: History) -> Edition {
  var ranked = List<(i128, Listing)>()
  for id, entry in entries {
    if entry.kind is :ignored { continue }
    recent = compare(shares(history.recent, id))
    found = trend.classify(recent, compare_each_week(shares(history.season, id))) else continue
    ranked.push(
      (
        recent.surprise(),
        Listing {
          term: entry.name,
          kind: entry.kind,
          trend: found,
          sessions: recent.week.term,
          expected: recent.expected(),
          different_sessions: different_sessions(history.recent.last_items(week_days), id),
        },
      )
    )
  }

  ranked.sort_by(((surprise, listing)) => (-surprise, listing.term[..]))
  Edition(today, has_comparison(history.season), ranked.map(((_, listing)) => copy listing))
}

fn shares(counts: [Frozen<DayCounts>], id: TermId) -> List<Share> {
  counts.map(day => Share { term: Count(day.terms[id]), all: Count(day.all) })
}

fn total(daily: [Share]) -> Share {
  Share { term: Count(daily.sum(day => day.term)), all: Count(daily.sum(day => day.all)) }
}

fn compare(daily: [Share]) -> Comparison {
  require daily.size == compared_days

  Comparison {
    week: total(daily.last_items(week_days)),
    before: total(daily[..compared_days - week_days]),
  }
}

// Every seven days in a row make a week, so that a short peak is whole in one of them.
fn compare_each_week(daily: [Share]) -> List<Comparison> {
  require daily.size >= compared_days

  List.filled_by(
    daily.size - compared_days + 1,
    first => compare(daily[first..first + compared_days]),
  )
}

// Whether any week has both searches of its own and earlier ones to compare them with.
fn has_comparison(counts: [Frozen<DayCounts>]) -> Bool {
  traffic = counts.map(day => Share { term: 0, all: Count(day.all) })
  compare_each_week(traffic).any(it => it.week.all > 0 and it.before.all > 0)
}

// Adding up the days would let one session pass for seven. The samples are enough to tell whether
// the minimum is reached: either one of them is full, or together they hold every session.
fn different_sessions(week: [Frozen<DayCounts>], id: TermId) -> Size {
  var sessions = Set<Text>()
  for day in week { sessions.extend(day.samples.get(id) else continue) }
  sessions.size
}
