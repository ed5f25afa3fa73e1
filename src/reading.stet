// Reads a day's stored searches a page at a time, and decides what a script's are left out of.
import time { Date }
import server/store
import ./pacing
import ./search { SearchKey }
import ./state { Searched, State }

// A session with more different folded phrases than this in a day is taken for a script. Each of
// them is one stored search.
const max_phrases = 100

// A recount pauses before each page. With the worst dictionary, splitting one of the longest
// phrases takes several milliseconds, so a much larger page could keep it from pausing in time.
pub const page_size = 200

// A page has to hold more than any session that isn't a script. Otherwise `page_after` couldn't
// tell a script by one page, and a page that had just one session could be left empty.
claim page_size > max_phrases

// `scripts` has those of the keys' sessions that are scripts on their day.
pub type Page { pub readonly keys: List<SearchKey>, scripts: List<Text> }

// A stored search, as a recount is to count it. `phrase` counts for its terms, and `word_text` for
// its words.
pub data Countable { session: Str, phrase: Str, makes_pairs: Bool, word_text: Str }

// Nothing bounds what a script types, so a recount mustn't keep its pairs or its words. It still
// counts for its terms and toward the traffic.
pub fn Page.searches(self) -> List<Countable> {
  claim result.size == @keys.size and every i, search in result {
    search.session == @keys[i].1
      and search.phrase == @keys[i].2
      and (search.word_text == search.phrase or search.word_text.is_empty())
  }

  @keys.map(((_, session, phrase)) => {
    is_script = @scripts.has(session)
    Countable {
      session,
      phrase,
      makes_pairs: not is_script,
      word_text: if is_script { "" } else { phrase },
    }
  })
}

// Returns none at the end of the day. `last` keeps the place, and is none at first. All of a day's
// pages have to come from one snapshot.
pub fn next_page(snapshot: Frozen<State>, day: Date, edit last: SearchKey?) -> Page? {
  claim if succeeds and result is some(page) {
    every key in page.keys { key.0 == day and snapshot.searches.row(key) is not none }
  }

  pacing.pause()
  page = try store.read_state(copy snapshot, state => page_after(state.searches, day, last))
  last = page.keys.last()
  page
}

fn page_after(
  stored: store.Table<SearchKey, Searched, store.OnDisk>,
  day: Date,
  last: SearchKey?,
) -> Page? {
  claim if result is some(page) {
    every key in page.keys { key.0 == day and stored.row(key) is not none }
  }

  claim if result is some(page) { not page.keys.is_empty() }

  var keys = stored.all().under(day).after(last).limit(page_size).keys()
  prove every key in keys { key.0 == day and stored.row(key) is not none }
  runs = keys.chunks_by(key => key.1[..])
  final_size = (try runs.last()).size

  // Only a script's searches are divided between pages. Any other session that may not be whole is
  // left for the next.
  scripts = runs
    .filter(run => run.size > max_phrases or (last is some(key) and key.1 == run[0].1))
    .map(run => copy run[0].1)
  if keys.size == page_size and final_size <= max_phrases { keys.truncate(page_size - final_size) }

  Page { keys, scripts }
}
