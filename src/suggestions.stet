// The route that shows editors the words that the dictionary is missing.
import error
import json { Json }
import time { Date }
import server/http { Request, SignedIn }
import server/verbs { Verbs }
import ./lists
import ./shortlist { Group, Shortlist }
import ./state { State, current, database }

pub fn add_routes(edit router: http.Router<Text>, min_sessions: Size) {
  router.read("GET /suggestions", (_: SignedIn<Text>, request: Request) => {
    database.read(request, state => suggestions(state, min_sessions))
  })
}

data Item is Json { word: Text, sessions: Int, expected: Int?, counts_for: List<Text> }

data Suggestions is Json {
  from: Date,
  through: Date,
  has_last_year: Bool,
  rising: List<Item>,
  seasonal: List<Item>,
  common: List<Item>,
}

fn suggestions(state: State, min_sessions: Size) -> Suggestions {
  latest = state.shortlists.get(current) else fail error.new(503, code: "not_ready")
  Suggestions {
    from: lists.first_of_week(latest.last_day),
    through: latest.last_day,
    has_last_year: latest.has_last_year,
    rising: items(state, latest, :rising, min_sessions),
    seasonal: items(state, latest, :seasonal, min_sessions),
    common: items(state, latest, :common, min_sessions),
  }
}

// A word that an editor has dealt with goes at once, without waiting for the recount.
fn items(state: State, latest: Shortlist, group: Group, min_sessions: Size) -> List<Item> {
  latest.reaching(group, min_sessions).filter(it => state.may_suggest(it.word)).map(it => Item {
    word: it.word,
    sessions: it.sessions,
    expected: it.expected,
    counts_for: it.counts_for,
  })
}
