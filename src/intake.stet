// The route by which the site posts its searches.
import json { Json }
import server/http { Request, Response, SignedIn }
import server/verbs { Verbs }
import ./search { Refusal, Search, SearchKey }
import ./state { Searched, State, database }

pub fn add_routes(edit router: http.Router<Text>) {
  router.with(http.Options { max_body: 4_000_000 }, group => group.write("POST /searches", record))
}

type Searches = List<Search> where it.size <= 1000, "must have at most 1000 searches"
data Batch is Json { searches: Searches }

data Rejected is Json { index: Int, reason: Refusal }
data Receipt is Json { accepted: Int, rejected: List<Rejected> }

fn record(caller: SignedIn<Text>, request: Request, batch: Batch) -> Response {
  database.write(request, caller, (state, tx) => {
    rejected = store_all(edit state, batch.searches, tx.now)
    http.json_of(200, Receipt { accepted: batch.searches.size - rejected.size, rejected })
  })
}

// A visitor can type anything, so one search that's refused doesn't hold back the rest.
fn store_all(edit state: State, searches: [Search], now: Moment) -> List<Rejected> {
  // Each search is stored, or else reported with the reason that it can't be counted.
  claim every index, sent in searches {
    if sent.key(now) returns key {
      state.searches.row(key) is not none and every it in result { it.index != index }
    }
  }

  claim every index, sent in searches {
    if sent.key(now) fails reason {
      any it in result { it.index == index and it.reason == reason }
    }
  }

  // Nothing else is stored.
  claim every key: SearchKey {
    if state.searches.row(key) is not none and (old state).searches.row(key) is none {
      any sent in searches { sent.key(now) returns own and own == key }
    }
  }

  spec before = state.searches
  var rejected = List<Rejected>()
  for index, sent in searches {
    invariant every known: SearchKey {
      before.row(known) is none or state.searches.row(known) is not none
    }

    key = sent.key(now) catch reason {
      rejected.push(Rejected { index, reason })
      continue
    }

    state.searches.put(key, Searched {})
  }

  rejected
}
