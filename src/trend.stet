// Decides whether a term is rising, seasonal or fading. It goes by the term's share of all
// sessions, so a busy week, a day that isn't over or a gap in the data isn't taken for a trend.
//
// The arithmetic is exact: shares are compared by cross-multiplying, and never divided.

// At this limit, the products below still fit in an i128.
pub type Count = Int where 0 <= it <= 1_000_000_000

// Over some days, the sessions that searched for a term, and those that searched for anything.
pub data Share { term: Count, all: Count }

// A term's share in one week, and in the weeks before it.
pub data Comparison { week: Share, before: Share }

pub type Trend = rising | seasonal | fading

// The week's share minus the earlier one, multiplied by `scale`.
fn Comparison.gain(self) -> Int { @week.term * @before.all - @before.term * @week.all }
fn Comparison.scale(self) -> Int { @week.all * @before.all }

// How unlikely the change is to be chance. It's the square of the number of standard deviations by
// which the term's sessions lean to one period, if they'd otherwise fall as all sessions do.
pub fn Comparison.surprise(self) -> i128 {
  variance = i128(@week.term + @before.term) * i128(@scale())
  if variance == 0 { 0 } else { i128(@gain()) * i128(@gain()) / variance }
}

// The sessions that the week would have had at the earlier share, to the nearest whole one.
pub fn Comparison.expected(self) -> Int {
  require @before.all > 0
  claim is_expected(result, self)

  (@before.term * @week.all + @before.all / 2) / @before.all
}

// Whether the share is at least `percent` of what it was, by enough standard deviations.
fn Comparison.has_grown(self, percent: u8, deviations: u8) -> Bool {
  i128(@week.term * @before.all) * 100 >= i128(@before.term * @week.all) * i128(percent)
    and @surprise() >= i128(deviations) * i128(deviations)
}

pub fn Comparison.is_rise(self) -> Bool {
  claim result == rose(self)

  @has_grown(percent: 150, deviations: 3)
}

fn Comparison.is_fall(self) -> Bool { Comparison { week: @before, before: @week }.is_rise() }

// Last year's rise has a lower bar, or one that just missed it would make its twin a surprise.
fn Comparison.is_matched_by(self, earlier: Comparison) -> Bool {
  earlier.has_grown(percent: 125, deviations: 2)
    and i128(earlier.gain()) * i128(@scale()) * 2 >= i128(@gain()) * i128(earlier.scale())
}

// `last_year` has each week of the same season last year. Returns none for a steady term.
pub fn classify(recent: Comparison, last_year: [Comparison]) -> Trend? {
  // The rules, as README.md words them.
  claim (result is some(:seasonal))
    == (rose(recent) and any week in last_year { matches(week, recent) })
  claim (result is some(:rising))
    == (rose(recent) and every week in last_year { not matches(week, recent) })
  claim (result is some(:fading)) == fell(recent)

  // What happened last year as well is never a surprise.
  claim if last_year.has(recent) { result is not some(:rising) }

  // A term is never said to be going the opposite way to its share, or to move if that hasn't.
  claim if result is some(:rising | :seasonal) { is_larger(recent.week, recent.before) }
  claim if result is some(:fading) { is_larger(recent.before, recent.week) }

  // There's no trend without something to compare with.
  claim if recent.week.all == 0 or recent.before.all == 0 { result is none }

  if recent.is_rise() {
    if last_year.any(week => recent.is_matched_by(week)) { :seasonal } else { :rising }
  } else if recent.is_fall() {
    :fading
  } else {
    none
  }
}

spec fn lead(a: Share, b: Share) -> Int { a.term * b.all - b.term * a.all }
spec fn is_larger(a: Share, b: Share) -> Bool { lead(a, b) > 0 }

spec fn is_beyond_chance(a: Share, b: Share, deviations: Int) -> Bool {
  variance = (a.term + b.term) * (a.all * b.all)
  variance > 0 and lead(a, b) * lead(a, b) >= deviations * deviations * variance
}

pub spec fn rose(it: Comparison) -> Bool {
  2 * it.week.term * it.before.all >= 3 * it.before.term * it.week.all
    and is_beyond_chance(it.week, it.before, 3)
}

pub spec fn fell(it: Comparison) -> Bool {
  3 * it.week.term * it.before.all <= 2 * it.before.term * it.week.all
    and is_beyond_chance(it.before, it.week, 3)
}

pub spec fn matches(then: Comparison, now: Comparison) -> Bool {
  4 * then.week.term * then.before.all >= 5 * then.before.term * then.week.all
    and is_beyond_chance(then.week, then.before, 2)
    and 2 * lead(then.week, then.before) * (now.week.all * now.before.all)
      >= lead(now.week, now.before) * (then.week.all * then.before.all)
}

// `sessions` is within a half of the week's traffic times the earlier share.
pub spec fn is_expected(sessions: Int, it: Comparison) -> Bool {
  -it.before.all <= 2 * (sessions * it.before.all - it.before.term * it.week.all) <= it.before.all
}
