// The one route that shows anything to the public.
import error
import json { Json }
import time { Date }
import server/http { Anyone, Request }
import server/verbs { Verbs }
import ./edition { Edition }
import ./lists
import ./state { State, current, database }
import ./term { Kind }
import ./trend { Trend }

pub fn add_routes(edit router: http.Router<Text>, min_sessions: Size) {
  router.read("GET /trends", (_: Anyone, request: Request) => {
    database.read(request, state => trends(state, min_sessions))
  })
}

data Item is Json { term: Text, kind: Kind, sessions: Int, expected: Int }

data Trends is Json {
  from: Date,
  through: Date,
  has_last_year: Bool,
  rising: List<Item>,
  seasonal: List<Item>,
  fading: List<Item>,
}

fn trends(state: State, min_sessions: Size) -> Trends {
  latest = state.editions.get(current) else fail error.new(503, code: "not_ready")
  Trends {
    from: lists.first_of_week(latest.last_day),
    through: latest.last_day,
    has_last_year: latest.has_last_year,
    rising: items(state, latest, :rising, min_sessions),
    seasonal: items(state, latest, :seasonal, min_sessions),
    fading: items(state, latest, :fading, min_sessions),
  }
}

// A term that an editor has withdrawn goes at once, without waiting for the recount.
fn items(state: State, latest: Edition, list: Trend, min_sessions: Size) -> List<Item> {
  latest.public_list(list, min_sessions)
    .filter(it => state.terms.get(it.term) is some(entry) and entry.kind is not :ignored)
    .map(it => Item { term: it.term, kind: it.kind, sessions: it.sessions, expected: it.expected })
}
