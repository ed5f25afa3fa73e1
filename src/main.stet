// A service that finds unusually popular searches on a Japanese recipe site. NOTES.md lists the
// rules that must always hold, and README.md says how each is checked.

import cores
import semaphore
import settings
import system
import server/config
import server/http
import server/saved_state
import server/saved_state_disk
import ./access
import ./dictionary
import ./dismissals
import ./intake
import ./pacing
import ./privacy
import ./public
import ./publisher
import ./retention
import ./state { database }
import ./suggester
import ./suggestions

fn add_routes(edit router: http.Router<Text>, min_sessions: Size) {
  // Every route but the lists needs a token.
  claim before http.Router.adds(_, route, _) {
    route.entry is :credential
      or (route.text is "GET /trends" | "GET /healthz" and not route.writes)
  }

  public.add_routes(edit router, min_sessions)
  router.with(access.editors_only(), group => {
    dictionary.add_routes(edit group)
    dismissals.add_routes(edit group)
    suggestions.add_routes(edit group, min_sessions)
  })

  router.with(access.site_only(), group => intake.add_routes(edit group))
  router.health("/healthz", () => true)
  router.background(() => publisher.run(min_sessions))
  router.background(() => suggester.run(min_sessions))
  router.background(() => retention.run())
}

fn main() {
  system.private_file_modes()  // so that this machine's other users can't read what it saves
  host = settings.host("HOST") else "127.0.0.1"
  port = settings.port("PORT") else 8080
  min_sessions = Size(settings.int("MIN_SESSIONS", 1, system.no_limit) else 5)
  tokens = access.Tokens.from_settings()
  http_config = http.Config { max_body: 131_072 }

  // Check the settings first, since opening the data may upgrade it, and that can't be undone.
  http_config.validate(host)
  with saved_state.Store = saved_state_disk.open(database),
      pacing.Priority = semaphore.Semaphore.new(1) {
    cores.each(config.core_count(port), _ => {
      http.serve(
        host,
        port,
        http_config,
        request => tokens.sign_in(request),
        http.coded_errors,
        router => add_routes(edit router, min_sessions),
        store: database.upkeep(),
      )
    })
  }
}
