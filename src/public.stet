// The one route that shows anything to the public.
import error
import json { Json }
import time { Date }
import server/http { Anyone, Request }
import server/verbs { Verbs }
import ./days
import ./edition { Edition, Listing }
import ./state { State, Terms, current, database }
import ./term { Kind }
import ./trend { Trend }

pub fn add_routes(edit router: http.Router<Text>, min_sessions: Size) {
  router.read("GET /trends", (_: Anyone, request: Request) => {
    database.read(request, state => trends(state, min_sessions))
  })
}

// What the public sees of a Companion.
pub data ShownCompanion { term: Text, sessions: Int }

pub data Item {
  term: Text,
  kind: Kind,
  sessions: Int,
  expected: Int,
  companions: List<ShownCompanion>,
}

pub Item is Json { companions as "with" }

pub data Trends is Json {
  from: Date,
  through: Date,
  has_last_year: Bool,
  rising: List<Item>,
  seasonal: List<Item>,
  fading: List<Item>,
}

// privacy.stet proves what this doesn't depend on, so put any new logic here and not in the route.
pub fn trends(state: State, min_sessions: Size) -> Trends {
  claim succeeds
    == (state.editions.row(current) is some(saved) and min_sessions <= saved.counted_to)
  claim if succeeds and state.editions.row(current) is some(saved) {
    result.has_last_year == saved.has_last_year
      and shows(result.rising, :rising, saved, state, min_sessions)
      and shows(result.seasonal, :seasonal, saved, state, min_sessions)
      and shows(result.fading, :fading, saved, state, min_sessions)
  }

  latest = state.editions.get(current) else fail not_ready()
  if min_sessions > latest.counted_to { fail not_ready() }
  Trends {
    from: days.first_of_week(latest.last_day),
    through: latest.last_day,
    has_last_year: latest.has_last_year,
    rising: items(state, latest, :rising, min_sessions),
    seasonal: items(state, latest, :seasonal, min_sessions),
    fading: items(state, latest, :fading, min_sessions),
  }
}

pub fn not_ready() -> error.Error { error.new(503, code: "not_ready") }

// A term that an editor has withdrawn goes at once, without waiting for the recount.
fn items(state: State, latest: Edition, list: Trend, min_sessions: Size) -> List<Item> {
  proved require min_sessions <= latest.counted_to
  claim shows(result, list, latest, state, min_sessions)

  listings = latest.public_list(list, min_sessions)
  prove every it in latest.saved() {
    if it.trend == list and it.different_sessions >= min_sessions {
      listings.has(it.reaching(min_sessions))
    }
  }

  listings.filter(it => not is_withdrawn(state.terms, it.term)).map(it => item_for(it, state.terms))
}

// This takes just the dictionary, so that privacy.stet can tell that it reads no other table.
fn item_for(listing: Listing, terms: Terms) -> Item {
  claim result.repeats(listing, terms)

  Item {
    term: listing.term,
    kind: listing.kind,
    sessions: listing.sessions,
    expected: listing.expected,
    companions: listing.companions
      .filter(it => not is_withdrawn(terms, it.term))
      .map(it => ShownCompanion { term: it.term, sessions: it.sessions }),
  }
}

fn is_withdrawn(terms: Terms, name: Text) -> Bool {
  claim result == not is_in_use(terms, name)

  entry = terms.get(name) else return true
  entry.kind is :ignored
}

// The list has an item for each saved listing that belongs in it, and nothing else.
spec fn shows(
  list: [Item],
  trend: Trend,
  latest: Edition,
  state: State,
  min_sessions: Size,
) -> Bool {
  wanted = latest.saved().filter(
    it => it.trend == trend
      and it.different_sessions >= min_sessions
      and is_in_use(state.terms, it.term)
  )
  (every item in list {
    any listing in wanted { item.repeats(listing.reaching(min_sessions), state.terms) }
  })
    and every listing in wanted {
      any item in list { item.repeats(listing.reaching(min_sessions), state.terms) }
    }
}

spec fn is_in_use(terms: Terms, name: Text) -> Bool {
  terms.row(name) is some(entry) and entry.kind is :dish | :ingredient
}

spec fn Item.repeats(self, listing: Listing, terms: Terms) -> Bool {
  @term == listing.term
    and @kind == listing.kind
    and @sessions == listing.sessions
    and @expected == listing.expected
    and @companions
      == listing.companions
        .filter(it => is_in_use(terms, it.term))
        .map(it => ShownCompanion { term: it.term, sessions: it.sessions })
}
