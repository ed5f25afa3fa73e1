// The suggestions as they were last worked out, and the only way to read them.
import time { Date }
import server/store

pub type Group = rising | seasonal | common

pub data Suggestion {
  word: Text,
  group: Group,
  sessions: Int,   // in the week, with each counted once a day
  expected: Int?,  // none for a common word, which needs no earlier weeks
  counts_for: List<Text>,

  // At least this many different sessions searched for the word in the week.
  different_sessions: Int,
}

// `suggestions` is private, so that no route can go around `in_group`.
pub type Shortlist {
  pub readonly last_day: Date,
  pub readonly has_last_year: Bool,
  suggestions: List<Suggestion>,
}

pub Shortlist is store.Row

pub fn Shortlist.new(
  last_day: Date,
  has_last_year: Bool,
  take suggestions: List<Suggestion>,
) -> Shortlist {
  Shortlist { last_day, has_last_year, suggestions }
}

// Claims may look at every suggestion.
pub spec fn Shortlist.saved(self) -> [Suggestion] { @suggestions }

// A recount only follows different sessions as far as its own minimum. If that has been raised past
// a saved word's, it can't tell whether the word reaches it, or which would take its place.
pub fn Shortlist.is_known_for(self, min_sessions: Int) -> Bool {
  @suggestions.all(it => it.different_sessions >= min_sessions)
}

// This leaves nothing out for the minimum, so the caller has to show that every word reaches it.
pub fn Shortlist.in_group(self, group: Group, min_sessions: ProofOnly<Int>) -> List<Suggestion> {
  proved require @is_known_for(min_sessions)

  @suggestions.filter(it => it.group == group)
}
