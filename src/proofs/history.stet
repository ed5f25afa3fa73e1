// Steps toward the claims in history.stet.
part of history

// `daily` has each day's sessions for a term or a pair, and `all` has the week's.
pub proof fn samples_give_a_fair_count(
  week: [Frozen<DayCounts>],
  daily: [[Text]],
  all: [Text],
  sampled: [Text],
) {
  require daily.size == week.size
  require all.all_distinct(session => session), sampled.all_distinct(session => session)
  require every sessions in daily { sessions.all_distinct(session => session) }
  require every session in all {
    any sessions in daily { sessions.has(session) }
  }

  require every session in sampled { all.has(session) }
  require every i, sessions in daily {
    every session in first_few(sessions, week[i].sample_size) { sampled.has(session) }
  }

  claim is_fair(sampled.size, all.size, week)

  pigeonhole(sampled, session => session, all)
  if range_list(0, week.size).first_where(i => daily[i].size > week[i].sample_size) is some(busy) {
    pigeonhole(first_few(daily[busy], week[busy].sample_size), session => session, sampled)
  } else {
    // No sample was cut short, so between them they have every session.
    prove every i, sessions in daily { first_few(sessions, week[i].sample_size) == sessions }
    pigeonhole(all, session => session, sampled)
  }
}

spec fn are_shares_of(daily: [Share], counted: [Frozen<DayCounts>], id: TermId) -> Bool {
  daily.size == counted.size and every i, day in daily {
    day.term == searchers(counted[i].searches, id).size
      and day.all == sessions_in(counted[i].searches).size
  }
}

spec fn is_total(share: Share, daily: [Share]) -> Bool {
  share.term == daily.sum(day => day.term) and share.all == daily.sum(day => day.all)
}

spec fn is_comparison_at(it: Comparison, daily: [Share], first: Int) -> Bool {
  0 <= first <= daily.size - 35
    and is_total(it.before, daily[first..first + 28])
    and is_total(it.week, daily[first + 28..first + 35])
}

proof fn is_that_week(
  it: Comparison,
  daily: [Share],
  counted: [Frozen<DayCounts>],
  id: TermId,
  first: Int,
) {
  require are_shares_of(daily, counted, id), is_comparison_at(it, daily, first)
  claim it == week_ending(counted, id, epoch_day(counted[0].day) + first + 34)
}
