// The route by which the site posts its searches.
import format
import json { Json, RawJson }
import server/http { Request, Response, SignedIn }
import server/verbs { Verbs }
import ./search { Refusal, Search, SearchKey, SessionId }
import ./state { Searched, State, database }

pub fn add_routes(edit router: http.Router<Text>) {
  router.with(http.Options { max_body: 4_000_000 }, group => group.write("POST /searches", record))
}

// A visitor decides what's in a session or a phrase, so any JSON string will do. A Text would fail
// the whole batch for half of a surrogate pair.
data AnyString { written: RawJson }

AnyString is format.AsWritten

AnyString is Json {
  fn put_to(self, edit out: json.Out, depth: format.Levels) {
    Json.put_to(@written, edit out, depth)
  }

  fn get_from<I: format.Reader of json.In>(edit input: I, depth: format.Levels) -> AnyString? {
    _ = try input.case_by_kind(only_strings, [:string])
    written: RawJson? = Json.get_from(edit input, depth)
    AnyString { written: try written }
  }
}

const only_strings: List<Int?> =
  format.Kind.all.map(kind => if kind is :string { some(0) } else { none })

// Half of a pair is read as U+FFFD.
fn AnyString.text(self) -> Text { json.unquote(@written.text()) else panic("it's a string") }

// U+FFFD would make two sessions one, so half of a pair won't do here.
fn AnyString.session_id(self) -> SessionId? {
  if json.has_lone_surrogate(@written.text()) { none } else { SessionId.of(@text()) }
}

data SentSearch is Json { session: AnyString?, phrase: AnyString, at: Moment? }

fn SentSearch.read(self) -> Search {
  Search { session: @session?.session_id(), phrase: @phrase.text(), at: @at }
}

type Searches = List<SentSearch> where it.size <= 1000, "must have at most 1000 searches"
data Batch is Json { searches: Searches }

data Rejected is Json { index: Int, reason: Refusal }
data Receipt is Json { accepted: Int, rejected: List<Rejected> }

fn record(caller: SignedIn<Text>, request: Request, batch: Batch) -> Response {
  searches = batch.searches.map(sent => sent.read())
  database.write(request, caller, (state, tx) => {
    rejected = store_all(edit state, searches, tx.now)
    http.json_of(200, Receipt { accepted: searches.size - rejected.size, rejected })
  })
}

// A visitor can type anything, so one search that's refused doesn't hold back the rest.
fn store_all(edit state: State, searches: [Search], now: Moment) -> List<Rejected> {
  // Each search is stored, or else reported with the reason that it can't be counted.
  claim every index, sent in searches {
    if sent.key(now) returns key {
      state.searches.row(key) is not none and every it in result { it.index != index }
    }
  }

  claim every index, sent in searches {
    if sent.key(now) fails reason {
      any it in result { it.index == index and it.reason == reason }
    }
  }

  // Nothing else is stored.
  claim every key: SearchKey {
    if state.searches.row(key) is not none and (old state).searches.row(key) is none {
      any sent in searches { sent.key(now) returns own and own == key }
    }
  }

  spec before = state.searches
  var rejected = List<Rejected>()
  for index, sent in searches {
    invariant every known: SearchKey {
      before.row(known) is none or state.searches.row(known) is not none
    }

    key = sent.key(now) catch reason {
      rejected.push(Rejected { index, reason })
      continue
    }

    state.searches.put(key, Searched {})
  }

  rejected
}
