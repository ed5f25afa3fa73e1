// Proves what the public's reply doesn't depend on. Nothing calls this code.
import error
import server/store
import ./edition { Edition }
import ./public { Trends }
import ./search { SearchKey }
import ./shortlist { Shortlist }
import ./state { Dismissed, Searched, State, current }

type Outcome = replied(Trends) | refused(error.Error)

fn outcome(state: State, min_sessions: Size) -> Outcome {
  :replied(public.trends(state, min_sessions) catch refusal { return :refused(refusal) })
}

// Session IDs and phrases are only stored in the searches, and the reply reads none of those.
pub fn searches_change_no_reply(
  edit state: State,
  min_sessions: Size,
  take others: store.Table<SearchKey, Searched, store.OnDisk>,
) -> ProofOnly<Bool> fails nothing {
  claim result

  before = outcome(state, min_sessions)
  state.searches = others
  after = outcome(state, min_sessions)
  proof_only(identical(before, after))
}

// Nor does it read the dismissed words, or the words that are suggested to editors.
pub fn words_change_no_reply(
  edit state: State,
  min_sessions: Size,
  take dismissed: store.Table<Text, Dismissed>,
  take shortlists: store.Table<Text, Shortlist>,
) -> ProofOnly<Bool> fails nothing {
  claim result

  before = outcome(state, min_sessions)
  state.dismissed = dismissed
  state.shortlists = shortlists
  after = outcome(state, min_sessions)
  proof_only(identical(before, after))
}

// Two editions give the same reply if they only differ in the listings and companions that are
// below the minimum.
pub fn rare_terms_change_no_reply(
  edit state: State,
  min_sessions: Size,
  one: Edition,
  other: Edition,
) -> ProofOnly<Bool> fails nothing {
  claim result

  if one.last_day != other.last_day
      or one.has_last_year != other.has_last_year
      or one.counted_to != other.counted_to {
    return proof_only(true)
  }

  prove if min_sessions <= one.counted_to
      and one.reaching(min_sessions) == other.reaching(min_sessions) {
    one.public_list(:rising, min_sessions) == other.public_list(:rising, min_sessions)
      and one.public_list(:seasonal, min_sessions) == other.public_list(:seasonal, min_sessions)
      and one.public_list(:fading, min_sessions) == other.public_list(:fading, min_sessions)
  }

  state.editions.put(current, one)
  before = outcome(state, min_sessions)
  state.editions.put(current, other)
  after = outcome(state, min_sessions)
  proof_only(one.reaching(min_sessions) != other.reaching(min_sessions) or identical(before, after))
}
