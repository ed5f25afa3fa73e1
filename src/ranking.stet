// Works out the suggestions from each day's counts of words.
import time { Date, epoch_day }
import ./history { History, each_week, is_fair_count, latest_week, week_ending }
import ./shortlist { Group, Shortlist, Suggestion }
import ./splitting { TermId }
import ./tally { DayCounts }
import ./trend { Comparison }
import ./vocabulary { Vocabulary }

const words_per_list = 100

// Words are counted as terms are, with a word's place in a Set as its ID. The recent days are
// counted for `words`. Last year only matters to those that have `risen`, so its season is counted
// for just those, under their IDs there.
pub data WordCounts { words: Set<Text>, risen: Set<Text>, history: History }

pub fn risen_among(words: Set<Text>, recent: [Frozen<DayCounts>]) -> Set<Text> {
  require recent.size == 35
  claim has_each_rise(result, words, recent)

  var risen = Set<Text>()
  for id in 0..words.size {
    invariant every known in 0..id {
      if trend.rose(week_ending(recent, known, epoch_day(recent[34].day))) {
        risen.has(words.key_at(known))
      }
    }

    if latest_week(recent, id).is_rise() { risen.add(words.key_at(id)) }
  }

  risen
}

// A word that has reached the minimum.
data Finding { word: Str, group: Group, recent: Comparison, different_sessions: Size }

pub fn compile(
  today: Date,
  counts: WordCounts,
  vocabulary: Vocabulary,
  min_sessions: Size,
) -> Shortlist {
  proved require counts.history.is_for(today)
  proved require has_each_rise(counts.risen, counts.words, counts.history.recent)

  // Each suggestion is right about one of the words that were counted.
  claim every suggestion in result.saved() {
    suggestion.different_sessions >= min_sessions
      and any id in 0..counts.words.size { counts.bears_out(suggestion, id, today) }
  }

  claim result.last_day == today
  claim result.has_last_year == not counts.history.lacks_a_week_of_season(today)

  var found = List<Finding>()
  for id in 0..counts.words.size {
    invariant every it in found {
      it.different_sessions >= min_sessions
        and any known in 0..id { counts.is_finding_for(it, known, today) }
    }

    finding = counts.finding(id, proof_only(today))
    if finding.different_sessions >= min_sessions { found.push(finding) }
  }

  found.sort_by(it => (-it.rank(), it.word))
  best = Group.all.flat_map(
    group => copy found.filter(it => it.group == group).first_items(words_per_list)
  )
  prove every it in best { found.has(it) }
  Shortlist(
    today,
    counts.history.has_last_year(proof_only(today)),
    best.map(it => it.suggestion(vocabulary)),
  )
}

fn WordCounts.finding(self, id: TermId, today: ProofOnly<Date>) -> Finding {
  proved require @history.is_for(today)
  claim @is_finding_for(result, id, today)

  word = @words.key_at(id)
  recent = latest_week(@history.recent, id)
  last_year = if @risen.position(word) is some(risen_id) {
    each_week(@history.season, risen_id)
  } else {
    []
  }

  group: Group = match trend.classify(recent, last_year) {
    some(:rising) => :rising
    some(:seasonal) => :seasonal
    some(:fading) | none => :common
  }

  Finding { word, group, recent, different_sessions: @history.different_sessions(id) }
}

fn Finding.rank(self) -> i128 {
  if @group is :common { i128(@recent.week.term) } else { @recent.surprise() }
}

fn Finding.suggestion(self, vocabulary: Vocabulary) -> Suggestion {
  claim result.word == @word and result.group == @group and result.sessions == @recent.week.term
  claim result.different_sessions == @different_sessions
  claim if result.expected is some(expected) {
    trend.is_expected(expected, @recent)
  } else {
    @group is :common
  }

  Suggestion {
    word: @word,
    group: @group,
    sessions: @recent.week.term,
    expected: if @group is :common { none } else { @recent.expected() },
    counts_for: vocabulary.counts_for(@word),
    different_sessions: @different_sessions,
  }
}

// What the claims mean by their words.

pub spec fn has_each_rise(risen: Set<Text>, words: Set<Text>, recent: [Frozen<DayCounts>]) -> Bool {
  last = recent.last() else return false
  every id in 0..words.size {
    if trend.rose(week_ending(recent, id, epoch_day(last.day))) { risen.has(words.key_at(id)) }
  }
}

spec fn WordCounts.group_of(self, id: TermId, today: Date) -> Group {
  now = week_ending(@history.recent, id, epoch_day(today))
  if not trend.rose(now) { return :common }
  then_id = @risen.position(@words.key_at(id)) else return :rising
  if any then in @history.same_season(then_id, today) { trend.matches(then, now) } {
    :seasonal
  } else {
    :rising
  }
}

spec fn WordCounts.is_finding_for(self, it: Finding, id: TermId, today: Date) -> Bool {
  it.word == @words.key_at(id)
    and it.group == @group_of(id, today)
    and it.recent == week_ending(@history.recent, id, epoch_day(today))
    and is_fair_count(it.different_sessions, @history.last_seven_days(), id)
}

spec fn WordCounts.bears_out(self, it: Suggestion, id: TermId, today: Date) -> Bool {
  now = week_ending(@history.recent, id, epoch_day(today))
  it.word == @words.key_at(id)
    and it.group == @group_of(id, today)
    and it.sessions == now.week.term
    and (if it.expected is some(expected) {
      trend.is_expected(expected, now)
    } else {
      it.group is :common
    })
    and is_fair_count(it.different_sessions, @history.last_seven_days(), id)
}
