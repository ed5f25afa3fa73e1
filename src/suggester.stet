// Keeps the saved suggestions up to date, in the background.
//
// Most words are typed once, so there are too many to keep each day's counts, as the publisher does
// for terms. Each recount finds the few that could reach the minimum this week, and reads the
// searches again for just those.
import time { Date }
import server/rules
import server/store
import ./days
import ./history { History }
import ./pacing
import ./ranking { WordCounts }
import ./reading
import ./samples
import ./search { SearchKey }
import ./shortlist { Shortlist }
import ./splitting { TermId }
import ./state { State, current, database }
import ./tally { DayCounts, SplitSearch, Tally }
import ./vocabulary { Vocabulary }
import ./word { Word }

pub fn run(min_sessions: Size) {
  var made_from: (Date, Int)? = none
  loop {
    started = Clock.monotonic()

    // A recount may see later changes too, and then the next one counts them in full.
    (today, version) = (days.day_of(Clock.now()), database.state().inputs_version)
    if made_from != (today, version) {
      latest = recount(today, min_sessions)
      database.change(rules.no_caller(), (state, tx) => {
        tx.allow_when_full()
        state.shortlists.put(current, latest)
      })

      made_from = (today, version)
    }

    if not pacing.rest_after(started) { return }
  }
}

// The public lists go first. A snapshot may expire if it goes unread for a second, so each day is
// read from a new one, and none is held during this wait.
fn next_turn() -> Frozen<State> {
  pacing.give_way()
  database.state()
}

fn recount(today: Date, min_sessions: Size) -> Shortlist {
  vocabulary = store.read_state(next_turn(), state => Vocabulary.of(state))
  words = candidates(days.first_of_week(today).through(today), min_sessions)
  recent = count_days(days.recent_days(today), today, vocabulary, words, min_sessions)
  risen = ranking.risen_among(words, recent)
  season = count_days(days.season_days(today), today, vocabulary, risen, min_sessions)
  counts = WordCounts { words, risen, history: History { recent, season } }
  ranking.compile(today, counts, vocabulary, min_sessions)
}

// A word can't have more different sessions than the sum of its days', which is cheaper to count.
fn candidates(week: [Date], min_sessions: Size) -> Set<Text> {
  var sessions = Map<Text, Int>()
  for day in week {
    snapshot = next_turn()
    var last: SearchKey? = none
    while reading.next_page(snapshot, day, edit last) is some(page) {
      for own in page.searches().chunks_by(search => search.session) {
        for piece in Set.of(own.flat_map(search => search.word_text.split(' ').list())) {
          if Word.of(piece) is some(word) { sessions.increment(word) }
        }
      }
    }
  }

  state = database.state()
  var words = Set<Text>()
  for word, count in sessions {
    if count >= min_sessions and state.may_suggest(word) { words.add(word) }
  }

  words
}

fn count_days(
  dates: [Date],
  today: Date,
  vocabulary: Vocabulary,
  words: Set<Text>,
  min_sessions: Size,
) -> List<Frozen<DayCounts>> {
  claim if succeeds {
    result.size == dates.size and every i, counts in result { counts.day == dates[i] }
  }

  var counted = List<Frozen<DayCounts>>()
  for day in dates {
    sample_size = samples.size_on(day, today, min_sessions)
    counted.push(count_day(next_turn(), vocabulary, words, day, sample_size))
  }

  counted
}

fn count_day(
  snapshot: Frozen<State>,
  vocabulary: Vocabulary,
  words: Set<Text>,
  day: Date,
  sample_size: Size,
) -> Frozen<DayCounts> {
  claim if succeeds {
    result.day == day and is_from(result.searches, day, snapshot, words)
  }

  var counting = Tally(day, words.size, sample_size), last: SearchKey? = none
  while reading.next_page(snapshot, day, edit last) is some(page) {
    for search in page.searches() {
      counting.add(search.session, ids_in(search.word_text, words, vocabulary))
    }
  }

  Frozen.of(counting.finish())
}

// `phrase` is empty for a search that adds no words.
fn ids_in(phrase: Str, words: Set<Text>, vocabulary: Vocabulary) -> List<TermId> {
  claim every id in result { not phrase.is_empty() and has_word(phrase, words, id) }

  // Finding the matches is the slow part, and most phrases don't need it.
  if phrase.is_empty() or not phrase.split(' ').any(piece => words.has(piece)) { return [] }
  vocabulary.words_in(phrase).filter_map(piece => words.position(piece).map(id => Size(id)))
}

// Each search that was counted is one that's stored under that day, and has the words that it was
// counted for.
spec fn is_from(searches: [SplitSearch], day: Date, state: State, words: Set<Text>) -> Bool {
  every counted in searches {
    any key: SearchKey {
      state.searches.row(key) is not none
        and key.0 == day
        and key.1 == counted.session
        and every id in counted.terms { has_word(key.2, words, id) }
    }
  }
}

spec fn has_word(phrase: Str, words: Set<Text>, id: TermId) -> Bool {
  id < words.size and phrase.bytes.parts(' ').has(words.key_at(id).bytes)
}
