// Who may call what. This finds the routes by itself, so it covers any that are added later.
import server/access_test { Customer }
import server/request_search
import server/scenarios
import ./scenes { editor, put_term, searches, send, site, trends, with_server }

with scenarios

fn set_up(name: Str) -> Customer {
  _ = put_term(name)
  send(searches(name, name, 1))
  _ = trends()
  Customer {
    people: [editor(), site()],
    refused: [
      (site(), "/* except /searches /trends /healthz"),
      (editor(), "/* except /terms/* /dismissed/* /suggestions /split /trends /healthz"),
    ],
  }
}

test "each token is refused by every route but its own" {
  set_time_limit(5m)
  access_test.run(with_server, set_up, [:shared("/*")])
}

test "no request breaks a rule of the store, or gets a 500" (seed: request_search.Seed) {
  set_time_limit(5m)
  request_search.run(with_server, seed, set_up, requests: 200)
}
