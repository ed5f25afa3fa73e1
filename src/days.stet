// The service's calendar. A day runs from midnight to midnight in Japan.
import time { Date }

const japan_offset = 9h  // Japan has no summer time.

pub fn day_of(moment: Moment) -> Date { time.date(moment + japan_offset) }

pub fn plus(day: Date, count: Int) -> Date {
  day.plus_days(count) else panic("the clock is far from the ends of the calendar")
}

// This is a little more than the lists look back.
const days_kept = 420

pub fn oldest_kept(today: Date) -> Date { plus(today, -days_kept) }
