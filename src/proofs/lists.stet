// Steps toward the claims in lists.stet.
part of lists

proof fn samples_give_a_fair_count(week: [Frozen<DayCounts>], id: TermId, sampled: [Text]) {
  require sampled.all_distinct(session => session)
  require every session in sampled { all_searchers(week, id).has(session) }
  require every day in week {
    every session in day.sample_of(id) { sampled.has(session) }
  }

  claim is_fair_count(sampled.size, week, id)

  all = all_searchers(week, id)
  pigeonhole(sampled, session => session, all)
  if week.first_where(day => searchers(day.searches, id).size > day.sample_size) is some(busy) {
    pigeonhole(busy.sample_of(id), session => session, sampled)
  } else {
    // No sample was cut short, so between them they have every session.
    prove every day in week { day.sample_of(id) == searchers(day.searches, id) }
    pigeonhole(all, session => session, sampled)
  }
}

spec fn are_shares_of(daily: [Share], counted: [Frozen<DayCounts>], id: TermId) -> Bool {
  daily.size == counted.size and every i, day in daily {
    day.term == searchers(counted[i].searches, id).size
      and day.all == visitors(counted[i].searches).size
  }
}

spec fn is_total(share: Share, daily: [Share]) -> Bool {
  share.term == daily.sum(day => day.term) and share.all == daily.sum(day => day.all)
}

spec fn is_comparison_at(it: Comparison, daily: [Share], first: Int) -> Bool {
  0 <= first <= daily.size - 35
    and is_total(it.before, daily[first..first + 28])
    and is_total(it.week, daily[first + 28..first + 35])
}

proof fn is_that_week(
  it: Comparison,
  daily: [Share],
  counted: [Frozen<DayCounts>],
  id: TermId,
  first: Int,
) {
  require are_shares_of(daily, counted, id), is_comparison_at(it, daily, first)
  claim it == week_ending(counted, id, epoch_day(counted[0].day) + first + 34)
}

spec fn are_daily_pairs(daily: [DayPairs], week: [Frozen<DayCounts>], id: TermId) -> Bool {
  daily.size == week.size and every i, day in week { day.are_pairs_with(daily[i], id) }
}

spec fn has_total(totals: Map<TermId, Int>, id: TermId, other: TermId, sessions: Int) -> Bool {
  match totals.get(other) {
    some(total) => other != id and total == sessions > 0
    none => other == id or sessions == 0
  }
}

proof fn pair_is_within_term(week: [Frozen<DayCounts>], id: TermId, other: TermId) {
  claim pair_sessions(week, id, other) <= term_sessions(week, id)

  prove every day in week {
    pair_searchers(day.searches, id, other).size <= searchers(day.searches, id).size
  } by {
    pigeonhole(
      pair_searchers(day.searches, id, other),
      session => session,
      searchers(day.searches, id),
    )
  }
}
