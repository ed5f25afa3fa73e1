// Keeps the saved lists up to date, in the background.
//
// Counts are never stored or adjusted. They're worked out from the searches, all under one version
// of the dictionary, so an edit to it reaches this week and last year at once. The public sees the
// previous lists until the new ones are whole.
import time { Date, epoch_day }
import server/rules
import server/store
import ./days
import ./history { History }
import ./lists
import ./pacing
import ./reading
import ./samples
import ./search { SearchKey }
import ./state { State, current, database }
import ./tally { DayCounts, SplitSearch, Tally }
import ./vocabulary { Vocabulary }

pub fn run(min_sessions: Size) {
  var publisher = Publisher { min_sessions }
  loop {
    started = Clock.monotonic()
    pacing.with_priority(() => publisher.refresh())
    if not pacing.rest_after(started) { return }
  }
}

// What a day's counts depend on, besides the dictionary. A day's searches are only ever added to,
// so their number shows whether they've changed.
data Source { day: Date, searches: Int, sample_size: Size, keeps_pairs: Bool }

type Publisher {
  min_sessions: Size,
  dictionary_version: Int? = none,
  vocabulary: Vocabulary = Vocabulary(),

  // The days that the saved lists were made from.
  counted: Map<Source, Frozen<DayCounts>> = Map(),
}
  // Counts are only reused for their own day, and with the vocabulary that they were made by.
  claim every source, counts in @counted {
    is_for(counts, source) and is_split_by(counts, @vocabulary)
  }

// If this fails, the server starts `run` again, with a new Publisher.
fn Publisher.refresh(edit self) {
  // The week's samples are large enough to show that a term has reached the minimum.
  claim before lists.compile(today, _, history, minimum) {
    minimum == old @min_sessions and every counts in history.recent {
      epoch_day(counts.day) <= epoch_day(today) - 7 or counts.sample_size == old @min_sessions
    }
  }

  snapshot = database.state()
  if @dictionary_version != snapshot.dictionary_version {
    @vocabulary = store.read_state(copy snapshot, state => Vocabulary.of(state))
    @dictionary_version = snapshot.dictionary_version
    @counted.clear()
  }

  today = days.day_of(Clock.now())
  recent = sources(snapshot, days.recent_days(today), today, @min_sessions)
  season = sources(snapshot, days.season_days(today), today, @min_sessions)
  needed = recent + season
  if needed.all(source => @counted.has(source)) { return }

  @counted.retain((source, _) => needed.has(source))
  history = History { recent: @counts(snapshot, recent), season: @counts(snapshot, season) }
  latest = lists.compile(today, @vocabulary.entries, history, @min_sessions)
  database.change(rules.no_caller(), (state, tx) => {
    tx.allow_when_full()
    state.editions.put(current, latest)
  })
}

fn sources(
  snapshot: Frozen<State>,
  dates: [Date],
  today: Date,
  min_sessions: Size,
) -> List<Source> {
  claim if succeeds {
    result.size == dates.size and every i, source in result {
      source.day == dates[i]
        and (epoch_day(source.day) <= epoch_day(today) - 7 or source.sample_size == min_sessions)
    }
  }

  store.read_state(copy snapshot, state => dates.map(day => Source {
    day,
    searches: state.searches.count_under(day),
    sample_size: samples.size_on(day, today, min_sessions),
    keeps_pairs: days.is_in_week(day, today),  // A `with` is only about the week.
  }))
}

fn Publisher.counts(
  edit self,
  snapshot: Frozen<State>,
  needed: [Source],
) -> List<Frozen<DayCounts>> {
  claim if succeeds {
    result.size == needed.size and every i, counts in result {
      is_for(counts, needed[i]) and is_split_by(counts, @vocabulary)
    }
  }

  // What's returned is kept, and what's kept was either kept before or counted from this snapshot.
  claim if succeeds {
    every i, counts in result { identical(@counted.get(needed[i]), some(counts)) }
  }

  claim every source, counts in @counted {
    identical((old @counted).get(source), some(counts))
      or is_from(counts.searches, source.day, snapshot, @vocabulary)
  }

  var found = List<Frozen<DayCounts>>()
  for source in needed {
    if @counted.get(source) is some(known) {
      found.push(known)
    } else {
      fresh = Frozen.of(count_day(snapshot, @vocabulary, source))
      @counted[source] = fresh
      found.push(fresh)
    }
  }

  found
}

// The table has a day's searches in the order of their sessions, as a Tally needs them.
fn count_day(snapshot: Frozen<State>, vocabulary: Vocabulary, source: Source) -> DayCounts {
  claim if succeeds {
    is_for(result, source) and is_from(result.searches, source.day, snapshot, vocabulary)
  }

  var counting = Tally(source.day, vocabulary.entries.size, source.sample_size, source.keeps_pairs)
  var last: SearchKey? = none
  while reading.next_page(snapshot, source.day, edit last) is some(page) {
    invariant is_from(counting.searches, source.day, snapshot, vocabulary)

    for search in page.searches() {
      counting.add(search.session, vocabulary.terms_in(search.phrase), search.makes_pairs)
    }
  }

  counting.finish()
}

spec fn is_for(counts: DayCounts, source: Source) -> Bool {
  counts.day == source.day and counts.sample_size == source.sample_size
}

// Each search that was counted is one that's stored under that day, split by this vocabulary.
spec fn is_from(searches: [SplitSearch], day: Date, state: State, vocabulary: Vocabulary) -> Bool {
  every counted in searches {
    any key: SearchKey {
      state.searches.row(key) is not none
        and key.0 == day
        and key.1 == counted.session
        and vocabulary.terms_in(key.2) == counted.terms
    }
  }
}

// Each search that was counted has the terms that this vocabulary finds in some phrase.
spec fn is_split_by(counts: DayCounts, vocabulary: Vocabulary) -> Bool {
  every counted in counts.searches {
    any phrase: Text { vocabulary.terms_in(phrase) == counted.terms }
  }
}
