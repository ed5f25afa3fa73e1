// Steps toward the claims in companions.stet.
part of companions

spec fn are_daily_pairs(daily: [DayPairs], week: [Frozen<DayCounts>], id: TermId) -> Bool {
  daily.size == week.size and every i, day in week { day.are_pairs_with(daily[i], id) }
}

spec fn has_total(totals: Map<TermId, Int>, id: TermId, other: TermId, sessions: Int) -> Bool {
  match totals.get(other) {
    some(total) => other != id and total == sessions > 0
    none => other == id or sessions == 0
  }
}

proof fn pair_is_within_term(week: [Frozen<DayCounts>], id: TermId, other: TermId) {
  claim pair_sessions(week, id, other) <= term_sessions(week, id)

  prove every day in week {
    pair_searchers(day.searches, id, other).size <= searchers(day.searches, id).size
  } by {
    pigeonhole(
      pair_searchers(day.searches, id, other),
      session => session,
      searchers(day.searches, id),
    )
  }
}

// Whoever searched for a pair searched for the other term.
proof fn pair_is_within_other(week: [Frozen<DayCounts>], id: TermId, other: TermId) {
  claim all_pair_searchers(week, id, other).size <= all_searchers(week, other).size

  pigeonhole(all_pair_searchers(week, id, other), session => session, all_searchers(week, other))
}
