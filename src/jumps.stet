// The service can't know the true date, so after its clock jumps it waits a week before it erases.
import time { Date, epoch_day }
import ./days

const largest_step_days = 2
const wait_days = 7

// What the service remembers of its clock. Both are dates in Japan.
pub data Watch { last_seen: Date? = none, last_jump: Date? = none }

// With no date to compare, as in data from before there was a Watch, any date is a jump.
pub fn Watch.is_jump(self, today: Date) -> Bool {
  claim result == not (@last_seen is some(last) and -2 <= epoch_day(today) - epoch_day(last) <= 2)

  time.days_between(@last_seen else return true, today).abs() > largest_step_days
}

pub fn Watch.after_seeing(self, today: Date) -> Watch {
  Watch { last_seen: today, last_jump: if @is_jump(today) { today } else { @last_jump } }
}

pub fn Watch.allows_erasing(self, today: Date) -> Bool {
  claim result
    == not (@is_jump(today)
      or (@last_jump is some(jump) and epoch_day(today) < epoch_day(jump) + 7))

  jump = @after_seeing(today).last_jump else return true
  time.days_between(jump, today) >= wait_days
}

// The clock was right until `start`, and has been off by `error` days for up to six days since.
// Whichever of its dates the service has seen, it erases no day that today's lists need.
pub proof fn a_wrong_clock_costs_no_needed_day(
  watch: Watch,
  start: Date,
  error: Int,
  seen: [Date],
  today: Date,
  shown: Date,
) {
  require not (watch.last_seen is some(last) and last > start)
  require every date in seen { 0 <= epoch_day(date) - error - epoch_day(start) <= 6 }
  require 0 <= epoch_day(today) - epoch_day(start) <= 6
  require epoch_day(shown) == epoch_day(today) + error
  claim if watch.after_all(seen).allows_erasing(shown) {
    if days.season_days(today) returns needed and days.oldest_kept(shown) returns oldest {
      every day in needed { day >= oldest }
    }
  }

  // Searches are kept six days longer than the lists need, so a smaller error does no harm.
  if error > 6 { has_jumped_since(watch, seen, epoch_day(start) + error) }
}

proof fn has_jumped_since(watch: Watch, seen: [Date], first: Int) {
  require not (watch.last_seen is some(last) and epoch_day(last) >= first - 2)
  require every date in seen { epoch_day(date) >= first }
  claim seen.is_empty()
    or (watch.after_all(seen).last_jump is some(jump) and epoch_day(jump) >= first)

  if not seen.is_empty() { has_jumped_since(watch, seen[..seen.size - 1], first) }
}

spec fn Watch.after_all(self, seen: [Date]) -> Watch {
  last = seen.last() else return self
  @after_all(seen[..seen.size - 1]).after_seeing(last)
}
