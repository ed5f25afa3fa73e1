// Steps toward the claims in history.stet.
part of history

spec fn are_shares_of(daily: [Share], counted: [Frozen<DayCounts>], id: TermId) -> Bool {
  daily.size == counted.size and every i, day in daily {
    day.term == searchers(counted[i].searches, id).size
      and day.all == sessions_in(counted[i].searches).size
  }
}

spec fn is_total(share: Share, daily: [Share]) -> Bool {
  share.term == daily.sum(day => day.term) and share.all == daily.sum(day => day.all)
}

spec fn is_comparison_at(it: Comparison, daily: [Share], first: Int) -> Bool {
  0 <= first <= daily.size - 35
    and is_total(it.before, daily[first..first + 28])
    and is_total(it.week, daily[first + 28..first + 35])
}

proof fn is_that_week(
  it: Comparison,
  daily: [Share],
  counted: [Frozen<DayCounts>],
  id: TermId,
  first: Int,
) {
  require are_shares_of(daily, counted, id), is_comparison_at(it, daily, first)
  claim it == week_ending(counted, id, epoch_day(counted[0].day) + first + 34)
}
