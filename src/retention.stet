// Forgets the searches that are too old to matter to the lists.
import server/jobs
import server/saved_state { Tx }
import ./days
import ./search { SearchKey }
import ./state { State, database }

// Other writers wait for a change, so a day is removed in pieces. This keeps up with 7 million
// searches a day.
const searches_per_minute = 5000

pub fn run() {
  jobs.every(database, "forget old searches", 1m, forget_old_searches)
}

fn forget_old_searches(edit state: State, edit tx: Tx) {
  today = days.day_of(tx.now)
  if not state.clock.allows_erasing(today) { return }

  oldest = days.oldest_kept(today)
  spec before = state.searches
  for key in state.searches.all().before(oldest).limit(searches_per_minute).keys() {
    invariant every known: SearchKey {
      known.0 < oldest or identical(state.searches.row(known), before.row(known))
    }

    // The walk has no later days, but the proof of the rule in state.stet needs this test.
    if key.0 < oldest { state.searches.remove(key) }
  }
}
