// Steps for the tests that run the real server on a simulated network, disk and clock.
import json { Json }
import random { Rng }
import server/scenarios {
  Checkpoint, Reply, TestClient, anonymous, as_user, kill, move_clock, set_disk_fault, start, wait,
}
import ./main
import ./model { Term }
import ./search { Search, SessionId }

const editor_token = "editor-token-for-tests"
const site_token = "site-token-for-tests"

pub const tokens: [Str] = ["EDITOR_TOKENS=aiko:{editor_token}", "SITE_TOKENS=web:{site_token}"]

pub fn with_server(scene: fn()) { scenarios.run(main.main, settings: tokens, scene) }

pub fn bearer(name: Str, token: Str) -> TestClient {
  as_user(name).with_header("authorization", "Bearer {token}")
}

pub fn editor() -> TestClient { bearer("aiko", editor_token) }
pub fn site() -> TestClient { bearer("web", site_token) }

pub fn term_path(name: Str) -> Text { "/terms/{name.percent_encode()}" }

pub fn put_term(name: Str, kind: Str = "dish", spellings: List<Text> = []) -> Reply {
  body = json.object().put("kind", kind).put("spellings", spellings).finish()
  editor().put(term_path(name), body)
}

pub fn add_terms(terms: [Term]) {
  for term in terms {
    expect put_term(term.name, term.kind, term.spellings).status() == 201
  }
}

pub fn dismiss(word: Str) -> Reply { editor().put("/dismissed/{word.percent_encode()}", "") }
pub fn undismiss(word: Str) -> Reply { editor().delete("/dismissed/{word.percent_encode()}") }

data Sent is Json { session: SessionId?, phrase: Text, at: Moment? }

pub fn post(searches: List<Search>) -> Reply {
  sent = searches.map(it => Sent { session: it.session, phrase: it.phrase, at: it.at })
  site().post("/searches", json.object().put("searches", sent).finish())
}

// Returns one search for the phrase by each of `count` sessions, which are named after `group`.
pub fn searches(phrase: Str, group: Str, count: Size, days_ago: Int = 0) -> List<Search> {
  at = Clock.now() - 24h * days_ago
  List.filled_by(count, i => Search { session: SessionId("{group}-{i}"), phrase, at })
}

pub fn send(batch: List<Search>) { expect post(batch).int_at("accepted") == batch.size }

// Gives the week and the weeks before it 200 sessions that search for no term.
pub fn send_traffic(days_ago: Int = 0) {
  send(searches("簡単", "other", 200, days_ago) + searches("簡単", "other", 200, days_ago + 14))
}

pub fn trends_now() -> Reply { anonymous().get("/trends") }
pub fn suggested_now() -> Reply { editor().get("/suggestions") }

// These two give the recounts time to catch up.
pub fn trends() -> Reply {
  wait(2s)
  trends_now()
}

pub fn suggested() -> Reply {
  wait(2s)
  suggested_now()
}

// Each item of one list, as its name and its sessions.
pub fn listed(reply: Reply, list: Str, name_field: Str = "term") -> List<Text> {
  List.filled_by(Size(reply.int_at("{list}.size")), i => {
    "{reply.text_at("{list}.{i}.{name_field}")} {reply.int_at("{list}.{i}.sessions")}"
  })
}

pub fn rising() -> List<Text> { listed(trends(), "rising") }

// Each item of the three public lists, as its list, its term, its sessions and its `with`.
pub fn shown_terms(reply: Reply) -> List<Text> {
  ["rising", "seasonal", "fading"].flat_map(list => {
    items = listed(reply, list)
    List.filled_by(
      items.size,
      i => "{list} {items[i]} ({listed(reply, "{list}.{i}.with").join(", ")})",
    )
  })
}

// Each item of the three lists of suggestions, as its list, its word and its sessions.
pub fn shown_words(reply: Reply) -> List<Text> {
  ["rising", "seasonal", "common"].flat_map(list => {
    listed(reply, list, "word").map(item => "{list} {item}")
  })
}

// Starts a server that knows the dish カレー and these terms. 200 regular sessions search for
// カレー today, and did 14 days ago.
pub fn with_regulars(terms: [Term], scene: fn()) {
  with_server(() => {
    add_terms([Term { name: "カレー", kind: "dish" }])
    add_terms(terms)
    for days_ago in [0, 14] { send(searches("カレー", "regular", 200, days_ago)) }
    scene()
  })
}

// Starts a server that knows the dish 鍋, and has had some traffic.
pub fn with_hot_pot(scene: fn()) {
  with_server(() => {
    _ = put_term("鍋")
    send_traffic()
    scene()
  })
}

pub fn with_rising_hot_pot(scene: fn()) {
  with_hot_pot(() => {
    send(searches("鍋", "a", 30))
    expect rising() == ["鍋 30"]
    scene()
  })
}

// Restarts with this minimum, and returns the replies to a GET from then until the recounts have
// ended. A slow disk holds those back, as a long history would.
pub fn replies_after_restart(min_sessions: Int, path: Str) -> List<Reply> {
  kill()
  set_disk_fault(:slow(300ms))
  start(["MIN_SESSIONS={min_sessions}"])
  var replies = List.filled_by(4, _ => {
    reply = editor().get(path)
    wait(300ms)
    reply
  })

  set_disk_fault(:ok)
  wait(15s)
  replies + [editor().get(path)]
}

// Leaves out each 503 that says that the service isn't ready, unless it's the last reply.
pub fn once_ready(replies: [Reply]) -> List<Reply> {
  last = replies.last() else return []
  replies.filter(it => it.status() != 503 or it.text_at("error") != "not_ready") + [last]
}

// Moves the clock, and gives the server time to erase.
pub fn run_after(day_count: Int) {
  move_clock(24h * day_count)
  wait(2m)
}

pub fn jumps_logged() -> Int {
  Checkpoint {}.log_lines().count(it => it.contains("clock jump"))
}

pub fn pick<T: Copy>(edit rng: Rng, items: [T]) -> T {
  rng.choice(items) else panic("there are items")
}
