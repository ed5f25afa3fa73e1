// Steps toward the claims in lists.stet.
part of lists

// `daily` has each day's sessions for a term or a pair, and `all` has the week's.
proof fn samples_give_a_fair_count(
  week: [Frozen<DayCounts>],
  daily: [[Text]],
  all: [Text],
  sampled: [Text],
) {
  require daily.size == week.size
  require all.all_distinct(session => session), sampled.all_distinct(session => session)
  require every sessions in daily { sessions.all_distinct(session => session) }
  require every session in all {
    any sessions in daily { sessions.has(session) }
  }

  require every session in sampled { all.has(session) }
  require every i, sessions in daily {
    every session in first_few(sessions, week[i].sample_size) { sampled.has(session) }
  }

  claim is_fair(sampled.size, all.size, week)

  pigeonhole(sampled, session => session, all)
  if range_list(0, week.size).first_where(i => daily[i].size > week[i].sample_size) is some(busy) {
    pigeonhole(first_few(daily[busy], week[busy].sample_size), session => session, sampled)
  } else {
    // No sample was cut short, so between them they have every session.
    prove every i, sessions in daily { first_few(sessions, week[i].sample_size) == sessions }
    pigeonhole(all, session => session, sampled)
  }
}

spec fn are_shares_of(daily: [Share], counted: [Frozen<DayCounts>], id: TermId) -> Bool {
  daily.size == counted.size and every i, day in daily {
    day.term == searchers(counted[i].searches, id).size
      and day.all == sessions_in(counted[i].searches).size
  }
}

spec fn is_total(share: Share, daily: [Share]) -> Bool {
  share.term == daily.sum(day => day.term) and share.all == daily.sum(day => day.all)
}

spec fn is_comparison_at(it: Comparison, daily: [Share], first: Int) -> Bool {
  0 <= first <= daily.size - 35
    and is_total(it.before, daily[first..first + 28])
    and is_total(it.week, daily[first + 28..first + 35])
}

proof fn is_that_week(
  it: Comparison,
  daily: [Share],
  counted: [Frozen<DayCounts>],
  id: TermId,
  first: Int,
) {
  require are_shares_of(daily, counted, id), is_comparison_at(it, daily, first)
  claim it == week_ending(counted, id, epoch_day(counted[0].day) + first + 34)
}

spec fn are_daily_pairs(daily: [DayPairs], week: [Frozen<DayCounts>], id: TermId) -> Bool {
  daily.size == week.size and every i, day in week { day.are_pairs_with(daily[i], id) }
}

spec fn has_total(totals: Map<TermId, Int>, id: TermId, other: TermId, sessions: Int) -> Bool {
  match totals.get(other) {
    some(total) => other != id and total == sessions > 0
    none => other == id or sessions == 0
  }
}

proof fn pair_is_within_term(week: [Frozen<DayCounts>], id: TermId, other: TermId) {
  claim pair_sessions(week, id, other) <= term_sessions(week, id)

  prove every day in week {
    pair_searchers(day.searches, id, other).size <= searchers(day.searches, id).size
  } by {
    pigeonhole(
      pair_searchers(day.searches, id, other),
      session => session,
      searchers(day.searches, id),
    )
  }
}

// Whoever searched for a pair searched for the other term.
proof fn pair_is_within_other(week: [Frozen<DayCounts>], id: TermId, other: TermId) {
  claim all_pair_searchers(week, id, other).size <= all_searchers(week, other).size

  pigeonhole(all_pair_searchers(week, id, other), session => session, all_searchers(week, other))
}
