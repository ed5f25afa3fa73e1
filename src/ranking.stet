// Works out the suggestions from each day's counts of words.
import time { Date }
import ./lists { History }
import ./shortlist { Group, Shortlist, Suggestion }
import ./splitting { TermId }
import ./tally { DayCounts }
import ./trend { Comparison }
import ./vocabulary { Vocabulary }

const words_per_list = 100

// Words are counted as terms are, with a word's place in a Set as its ID. The recent days are
// counted for `words`. Last year only matters to those that have `risen`, so its season is counted
// for just those, under their IDs there.
pub data WordCounts { words: Set<Text>, risen: Set<Text>, history: History }

pub fn risen_among(words: Set<Text>, recent: [Frozen<DayCounts>]) -> Set<Text> {
  var risen = Set<Text>()
  for id in 0..words.size {
    if lists.latest_week(recent, id).is_rise() { risen.add(words.key_at(id)) }
  }

  risen
}

// A word that has reached the minimum.
data Finding { word: Str, group: Group, recent: Comparison, different_sessions: Size }

pub fn compile(
  today: Date,
  counts: WordCounts,
  vocabulary: Vocabulary,
  min_sessions: Size,
) -> Shortlist {
  proved require counts.history.is_for(today)

  var found = List<Finding>()
  for id in 0..counts.words.size {
    finding = counts.finding(id)
    if finding.different_sessions >= min_sessions { found.push(finding) }
  }

  found.sort_by(it => (-it.rank(), it.word))
  best = Group.all.flat_map(
    group => copy found.filter(it => it.group == group).first_items(words_per_list)
  )
  Shortlist(
    today,
    counts.history.has_last_year(proof_only(today)),
    best.map(it => it.suggestion(vocabulary)),
  )
}

fn WordCounts.finding(self, id: TermId) -> Finding {
  word = @words.key_at(id)
  recent = lists.latest_week(@history.recent, id)
  last_year = if @risen.position(word) is some(risen_id) {
    lists.each_week(@history.season, risen_id)
  } else {
    []
  }

  group: Group = match trend.classify(recent, last_year) {
    some(:rising) => :rising
    some(:seasonal) => :seasonal
    some(:fading) | none => :common
  }

  Finding { word, group, recent, different_sessions: @history.different_sessions(id) }
}

fn Finding.rank(self) -> i128 {
  if @group is :common { i128(@recent.week.term) } else { @recent.surprise() }
}

fn Finding.suggestion(self, vocabulary: Vocabulary) -> Suggestion {
  Suggestion {
    word: @word,
    group: @group,
    sessions: @recent.week.term,
    expected: if @group is :common { none } else { @recent.expected() },
    counts_for: vocabulary.counts_for(@word),
    different_sessions: @different_sessions,
  }
}
