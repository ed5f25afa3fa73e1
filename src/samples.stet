// Tells whether a term, a pair or a word has the minimum of different sessions in the week, without
// keeping all of its sessions. Each day keeps a sample, which is the first few of them.
import time { Date }
import ./days
import ./tally { DayCounts, first_few }

// Only the week has to reach the minimum, so the other days need no samples.
pub fn size_on(day: Date, today: Date, min_sessions: Size) -> Size {
  if days.is_in_week(day, today) { min_sessions } else { 0 }
}

// Adding up the days would let one session pass for seven. The samples are enough to tell whether
// the minimum is reached: either one of them is full, or together they hold every session.
//
// Only proofs have `daily`, which is each day's sessions, and `all`, which is the week's.
pub fn different_sessions(
  samples: [[Str]],
  week: ProofOnly<List<Frozen<DayCounts>>>,
  daily: ProofOnly<List<List<Text>>>,
  all: ProofOnly<List<Text>>,
) -> Size {
  proved require are_sessions_of(daily, all, week) and samples.size == week.size
  proved require every i, sample in samples { sample == first_few(daily[i], week[i].sample_size) }
  claim is_fair(result, all.size, week)

  var sampled = Set<Str>()
  for done, sample in samples {
    invariant every i in 0..done {
      every session in first_few(daily[i], week[i].sample_size) { sampled.has(session) }
    }

    sampled.extend(sample)
  }

  proof samples_give_a_fair_count(week, daily, all, sampled.keys())
  sampled.size
}

// `count` is no more than the true number. If it's less, it still reaches a day's sample size.
pub spec fn is_fair(count: Int, all: Int, week: [Frozen<DayCounts>]) -> Bool {
  count == all or (count < all and any day in week { count >= day.sample_size })
}

// `all` has just the sessions that are in `daily`, and none of these lists has one twice.
spec fn are_sessions_of(daily: [[Text]], all: [Text], week: [Frozen<DayCounts>]) -> Bool {
  daily.size == week.size
    and all.all_distinct(session => session)
    and daily.all(sessions => sessions.all_distinct(session => session))
    and daily.all(sessions => sessions.all(session => all.has(session)))
    and all.all(session => daily.any(sessions => sessions.has(session)))
}

proof fn samples_give_a_fair_count(
  week: [Frozen<DayCounts>],
  daily: [[Text]],
  all: [Text],
  sampled: [Text],
) {
  require are_sessions_of(daily, all, week), sampled.all_distinct(session => session)
  require every session in sampled { all.has(session) }
  require every i, sessions in daily {
    every session in first_few(sessions, week[i].sample_size) { sampled.has(session) }
  }

  claim is_fair(sampled.size, all.size, week)

  pigeonhole(sampled, session => session, all)
  if range_list(0, week.size).first_where(i => daily[i].size > week[i].sample_size) is some(busy) {
    pigeonhole(first_few(daily[busy], week[busy].sample_size), session => session, sampled)
  } else {
    // No sample was cut short, so between them they have every session.
    prove every i, sessions in daily { first_few(sessions, week[i].sample_size) == sessions }

    pigeonhole(all, session => session, sampled)
  }
}
