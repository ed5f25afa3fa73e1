// The route by which the site posts its searches.
import json { Json }
import server/http { Request, Response, SignedIn }
import server/verbs { Verbs }
import ./search { Refusal, Search, SearchKey }
import ./state { Searched, database }

pub fn add_routes(edit router: http.Router<Text>) {
  router.with(http.Options { max_body: 4_000_000 }, group => group.write("POST /searches", record))
}

type Searches = List<Search> where it.size <= 1000, "must have at most 1000 searches"
data Batch is Json { searches: Searches }

data Rejected is Json { index: Int, reason: Refusal }
data Receipt is Json { accepted: Int, rejected: List<Rejected> }

// A visitor can type anything, so one search that's refused doesn't hold back the rest.
fn record(caller: SignedIn<Text>, request: Request, batch: Batch) -> Response {
  database.write(request, caller, (state, tx) => {
    spec before = state.searches
    var rejected = List<Rejected>()
    for index, sent in batch.searches {
      invariant every known: SearchKey {
        before.row(known) is none or state.searches.row(known) is not none
      }

      key = sent.key(tx.now) catch reason {
        rejected.push(Rejected { index, reason })
        continue
      }

      state.searches.put(key, Searched {})
    }

    http.json_of(200, Receipt { accepted: batch.searches.size - rejected.size, rejected })
  })
}
