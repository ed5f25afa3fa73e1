// The route that shows editors the words that the dictionary is missing.
import json { Json }
import time { Date }
import server/http { Request, SignedIn }
import server/verbs { Verbs }
import ./days
import ./public { not_ready }
import ./shortlist { Group, Shortlist, Suggestion }
import ./state { State, current, database }
import ./word { fits_in_path }

pub fn add_routes(edit router: http.Router<Text>, min_sessions: Size) {
  router.read("GET /suggestions", (_: SignedIn<Text>, request: Request) => {
    database.read(request, state => suggestions(state, min_sessions))
  })
}

data Item is Json { word: Text, sessions: Int, expected: Int?, counts_for: List<Text> }

data Suggestions is Json {
  from: Date,
  through: Date,
  has_last_year: Bool,
  rising: List<Item>,
  seasonal: List<Item>,
  common: List<Item>,
}

fn suggestions(state: State, min_sessions: Size) -> Suggestions {
  claim succeeds
    == (state.shortlists.row(current) is some(saved)
      and saved.saved().all(it => it.different_sessions >= min_sessions))
  claim if succeeds and state.shortlists.row(current) is some(saved) {
    result.through == saved.last_day
      and result.has_last_year == saved.has_last_year
      and shows(result.rising, :rising, saved, state, min_sessions)
      and shows(result.seasonal, :seasonal, saved, state, min_sessions)
      and shows(result.common, :common, saved, state, min_sessions)
  }

  latest = state.shortlists.get(current) else fail not_ready()
  if not latest.is_known_for(min_sessions) { fail not_ready() }
  Suggestions {
    from: days.first_of_week(latest.last_day),
    through: latest.last_day,
    has_last_year: latest.has_last_year,
    rising: items(state, latest, :rising, min_sessions),
    seasonal: items(state, latest, :seasonal, min_sessions),
    common: items(state, latest, :common, min_sessions),
  }
}

// A word that an editor has dealt with goes at once, without waiting for the recount.
fn items(state: State, latest: Shortlist, group: Group, min_sessions: Size) -> List<Item> {
  proved require latest.is_known_for(min_sessions)
  claim shows(result, group, latest, state, min_sessions)

  latest.in_group(group, proof_only(min_sessions))
    .filter(it => state.may_suggest(it.word))
    .map(it => Item {
      word: it.word,
      sessions: it.sessions,
      expected: it.expected,
      counts_for: it.counts_for,
    })
}

// The list has an item for each saved suggestion that belongs in it, and nothing else.
spec fn shows(
  list: [Item],
  group: Group,
  latest: Shortlist,
  state: State,
  min_sessions: Size,
) -> Bool {
  wanted = latest.saved().filter(it => {
    it.group == group
      and it.different_sessions >= min_sessions
      and fits_in_path(it.word)
      and state.dismissed.row(it.word) is none
      and not state.is_spelling(it.word)
  })

  (every item in list {
    any suggestion in wanted { item.repeats(suggestion) }
  })
    and every suggestion in wanted {
      any item in list { item.repeats(suggestion) }
    }
}

spec fn Item.repeats(self, suggestion: Suggestion) -> Bool {
  @word == suggestion.word
    and @sessions == suggestion.sessions
    and @expected == suggestion.expected
    and @counts_for == suggestion.counts_for
}
