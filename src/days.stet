// The service's calendar. A day runs from midnight to midnight in Japan.
// It says which days the lists are made from, and which are kept.
import time { Date, epoch_day }

const japan_offset = 9h  // Japan has no summer time.

// A week is compared with the four before it.
pub const week_days = 7
pub const compared_days = 5 * week_days

// How far a season may move from year to year, with the weather or a feast such as the eel day.
const season_slack_days = 14

// This is a little more than the lists look back.
const days_kept = 420

pub fn day_of(moment: Moment) -> Date {
  // This covers the years 1970 to 9998.
  claim if 0 <= moment.seconds() < 253_370_764_800 {
    epoch_day(result) == (moment.seconds() + 9 * 3600) / 86_400
  }

  time.date(moment + japan_offset)
}

pub fn plus(day: Date, count: Int) -> Date {
  claim epoch_day(result) == epoch_day(day) + count

  day.plus_days(count) else panic("the clock is far from the ends of the calendar")
}

pub fn year_before(day: Date) -> Date {
  // It's the same date last year, or February 28 for a leap day.
  claim result.year == day.year - 1 and result.month == day.month
  claim result.day == if day.month == 2 and day.day == 29 { 28 } else { day.day }
  claim 365 <= epoch_day(day) - epoch_day(result) <= 366

  day.plus_months(-12) else panic("the clock is far from the year 0")
}

pub fn first_of_week(last_day: Date) -> Date {
  claim epoch_day(result) == epoch_day(last_day) - 6

  plus(last_day, 1 - week_days)
}

// Whether a day that's no later than today is one of the seven that the lists are about.
pub fn is_in_week(day: Date, today: Date) -> Bool {
  claim result == (epoch_day(day) > epoch_day(today) - 7)

  day >= first_of_week(today)
}

pub fn recent_days(today: Date) -> List<Date> {
  claim run_from(result, epoch_day(today) - 34, epoch_day(today))

  plus(today, 1 - compared_days).through(today)
}

pub fn season_days(today: Date) -> List<Date> {
  spec same_date = epoch_day(year_before(today))
  claim run_from(result, same_date - 14 - 34, same_date + 14)

  // No day that the lists need is old enough to be forgotten.
  claim every day in result { epoch_day(day) >= epoch_day(today) - 420 }

  year_ago = year_before(today)
  first = plus(year_ago, 1 - compared_days - season_slack_days)
  first.through(plus(year_ago, season_slack_days))
}

pub fn oldest_kept(today: Date) -> Date {
  claim epoch_day(result) == epoch_day(today) - 420

  plus(today, -days_kept)
}

// Whether these are just the days with the numbers from `first` through `last`, in order.
spec fn run_from(dates: [Date], first: Int, last: Int) -> Bool {
  dates.size == last - first + 1 and every i, date in dates { epoch_day(date) == first + i }
}
