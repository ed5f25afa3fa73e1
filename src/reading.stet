// Reads a day's stored searches a page at a time, and tells which sessions are scripts. Nothing
// bounds what a script types, so a recount mustn't keep its pairs or its words.
import time { Date }
import server/store
import ./pacing
import ./search { SearchKey }
import ./state { Searched, State }

// A session with more different folded phrases than this in a day is taken for a script. Each of
// them is one stored search.
const max_phrases = 100

// A recount pauses before each page. With the worst dictionary, splitting one of the longest
// phrases takes several milliseconds, so a much larger page could keep it from pausing in time.
pub const page_size = 200

// `scripts` has those of the searches' sessions that are scripts on their day.
pub data Page { searches: List<SearchKey>, scripts: List<Text> }

// Returns none at the end of the day. `last` keeps the place, and is none at first. All of a day's
// pages have to come from one snapshot.
pub fn next_page(snapshot: Frozen<State>, day: Date, edit last: SearchKey?) -> Page? {
  claim if succeeds and result is some(page) {
    every key in page.searches { key.0 == day and snapshot.searches.row(key) is not none }
  }

  pacing.pause()
  page = try store.read_state(copy snapshot, state => page_after(state.searches, day, last))
  last = page.searches.last()
  page
}

fn page_after(
  stored: store.Table<SearchKey, Searched, store.OnDisk>,
  day: Date,
  last: SearchKey?,
) -> Page? {
  claim if result is some(page) {
    every key in page.searches { key.0 == day and stored.row(key) is not none }
  }

  claim if result is some(page) { not page.searches.is_empty() }

  var searches = stored.all().under(day).after(last).limit(page_size).keys()
  prove every key in searches { key.0 == day and stored.row(key) is not none }
  runs = searches.chunks_by(key => key.1[..])
  final_size = (try runs.last()).size

  // Only a script's searches are divided between pages. Any other session that may not be whole is
  // left for the next.
  scripts = runs
    .filter(run => run.size > max_phrases or (last is some(key) and key.1 == run[0].1))
    .map(run => copy run[0].1)
  if searches.size == page_size and final_size <= max_phrases {
    searches.truncate(page_size - final_size)
  }

  Page { searches, scripts }
}
