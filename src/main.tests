// These tests run the real server on a simulated network, disk and clock.
import json { Json }
import tasks
import server/scenarios { Reply, TestClient, anonymous, as_user, power_loss, start, wait }
import ./search { Search, SessionId }

with scenarios

const editor_token = "editor-token-for-tests"
const site_token = "site-token-for-tests"

fn with_server(scene: fn()) {
  scenarios.run(
    main,
    settings: ["EDITOR_TOKENS=aiko:{editor_token}", "SITE_TOKENS=web:{site_token}"],
    scene,
  )
}

fn bearer(name: Str, token: Str) -> TestClient {
  as_user(name).with_header("authorization", "Bearer {token}")
}

fn editor() -> TestClient { bearer("aiko", editor_token) }
fn site() -> TestClient { bearer("web", site_token) }

fn term_path(name: Str) -> Text { "/terms/{name.percent_encode()}" }

fn put_dish(name: Str, spellings: List<Text> = []) -> Reply {
  editor()
    .put(term_path(name), json.object().put("kind", "dish").put("spellings", spellings).finish())
}

test "a term outlasts a power failure, and can be replaced" {
  with_server(() => {
    expect put_dish("唐揚げ").status() == 201
    power_loss()
    start([])
    replaced = put_dish("唐揚げ", ["からあげ"])
    expect replaced.status() == 200
    expect replaced.body == `{"name":"唐揚げ","kind":"dish","spellings":["からあげ"]}`
  })
}

test "a malformed term is refused" {
  with_server(() => {
    expect put_dish("あ".repeat(65)).status() == 400
    expect put_dish("鍋", [""]).status() == 400
    expect put_dish("鍋", ["\u{3000}"]).status() == 400
    expect editor().put(term_path("鍋"), `{"kind":"pot"}`).status() == 400
  })
}

test "only editors use the dictionary" {
  with_server(() => {
    for stranger in [anonymous(), site(), bearer("eve", "a-token-that-nobody-issued")] {
      expect stranger.put(term_path("鍋"), `{"kind":"dish"}`).status() == 401
      expect stranger.delete(term_path("鍋")).status() == 401
      for path in ["/terms", "/terms/x", "/split?phrase=x"] {
        expect stranger.get(path).status() == 401
      }
    }
  })
}

test "a spelling belongs to one term, in either script, until that term lets it go" {
  with_server(() => {
    expect put_dish("唐揚げ", ["からあげ", "カラアゲ"]).status() == 201
    for refused in [put_dish("カラアゲ"), put_dish("竜田揚げ", ["ｶﾗｱｹﾞ"])] {
      expect refused.status() == 409 and refused.text_at("term") == "唐揚げ"
    }

    expect put_dish("唐揚げ").status() == 200
    expect put_dish("カラアゲ").status() == 201
  })
}

test "when two editors want a spelling at once, one gets it" {
  with_server(() => {
    statuses =
      simulate(only: [], () => tasks.map_index(2, i => put_dish("鍋{i}", ["なべ"]).status()))
    expect statuses.has(201) and statuses.has(409)
  })
}

test "the longest spellings fit in the index" {
  with_server(() => {
    // Folding makes this character 18 times as long.
    expect put_dish("ﷺ".repeat(64), List.filled_by(100, i => "{i}" + "ﷺ".repeat(62))).status()
      == 201
  })
}

test "editors read, page through and remove terms" {
  with_server(() => {
    for name in ["1/2カレー", "おでん", "鍋"] { expect put_dish(name).status() == 201 }
    expect editor().get(term_path("1/2カレー")).text_at("name") == "1/2カレー"

    first = editor().get("/terms?limit=2")
    expect first.int_at("terms.size") == 2 and first.text_at("terms.1.name") == "おでん"
    rest = editor().get("/terms?from={first.text_at("next").percent_encode()}")
    expect rest.body == `{"terms":[{"name":"鍋","kind":"dish","spellings":[]}],"next":null}`

    expect editor().delete(term_path("おでん")).status() == 204
    expect editor().delete(term_path("おでん")).status() == 404
    expect editor().get(term_path("おでん")).status() == 404
    expect put_dish("オデン").status() == 201
  })
}

test "an editor sees how a phrase is split" {
  with_server(() => {
    _ = put_dish("パン")
    _ = put_dish("唐揚げ", ["からあげ"])
    _ = editor().put(term_path("フライパン"), `{"kind":"ignored"}`)
    expect editor().get("/split?phrase={"ﾌﾗｲﾊﾟﾝでカラアゲ".percent_encode()}").body
      == `{"folded":"ふらいぱんでからあげ","terms":[{"name":"フライパン","kind":"ignored"},{"name":"唐揚げ","kind":"dish"}]}`

    expect editor().get("/split?phrase={"a".repeat(200)}").status() == 200
    expect editor().get("/split?phrase={"a".repeat(201)}").status() == 400
  })
}

fn post(searches: List<Search>) -> Reply {
  site().post("/searches", json.object().put("searches", searches).finish())
}

test "only the site posts searches" {
  with_server(() => {
    for stranger in [anonymous(), editor(), bearer("eve", "a-token-that-nobody-issued")] {
      expect stranger.post("/searches", `{"searches":[]}`).status() == 401
    }
  })
}

test "a search that can't be counted is reported, and the rest are accepted" {
  with_server(() => {
    reply = post([
      Search { session: "s1", phrase: " ", at: none },
      Search { session: "s1", phrase: "鍋", at: none },
      Search { session: "s2", phrase: "鍋", at: Clock.now() + 1h },
    ])

    expect reply.body
      == `{"accepted":1,"rejected":[{"index":0,"reason":"blank_phrase"},{"index":2,"reason":"in_the_future"}]}`
  })
}

test "a malformed batch is refused" {
  with_server(() => {
    expect site().post("/searches", `{"searches":[{"session":"","phrase":"鍋"}]}`).status() == 400
    expect site().post("/searches", `{"searches":[{"phrase":"鍋"}]}`).status() == 400
    expect post(List.filled(1001, Search { session: "s", phrase: "鍋", at: none })).status() == 400
  })
}

// Returns one search for the phrase by each of `count` sessions, which are named after `group`.
fn searches(phrase: Str, group: Str, count: Size, days_ago: Int = 0) -> List<Search> {
  at = Clock.now() - 24h * days_ago
  List.filled_by(count, i => Search { session: SessionId("{group}-{i}"), phrase, at })
}

fn send(batch: List<Search>) { expect post(batch).int_at("accepted") == batch.size }

// Gives the week and the weeks before it 200 sessions that search for no term.
fn send_traffic(days_ago: Int = 0) {
  send(searches("簡単", "other", 200, days_ago) + searches("簡単", "other", 200, days_ago + 14))
}

// Gives the publisher time to catch up.
fn trends() -> Reply {
  wait(2s)
  anonymous().get("/trends")
}

fn listed(reply: Reply, list: Str) -> List<Text> {
  List.filled_by(Size(reply.int_at("{list}.size")), i => {
    "{reply.text_at("{list}.{i}.term")} {reply.int_at("{list}.{i}.sessions")}"
  })
}

test "a new service has empty lists" {
  with_server(() => {
    expect trends().body
      == `{"from":"2027-02-23","through":"2027-03-01","has_last_year":false,"rising":[],"seasonal":[],"fading":[]}`
  })
}

test "terms are listed as rising, seasonal or fading" {
  with_server(() => {
    for name in ["麻辣湯", "ちらし寿司", "チョコ", "カレー"] { _ = put_dish(name) }
    for days_ago in [0, 365] {
      send_traffic(days_ago)
      send(searches("ちらし寿司", "a", 30, days_ago) + searches("チョコ", "b", 6, days_ago))
      send(searches("チョコ", "b", 60, days_ago + 15))
      send(searches("カレー", "c", 40, days_ago) + searches("カレー", "c", 40, days_ago + 20))
    }

    send(searches("麻辣湯", "d", 24))
    lists = trends()
    expect lists.json_at("rising") == `[{"term":"麻辣湯","kind":"dish","sessions":24,"expected":0}]`
    expect listed(lists, "seasonal") == ["ちらし寿司 30"]
    expect lists.json_at("fading") == `[{"term":"チョコ","kind":"dish","sessions":6,"expected":60}]`
    expect lists.json_at("has_last_year") == "true"
  })
}

test "spellings share one count, in which a session counts once a day" {
  with_server(() => {
    _ = put_dish("唐揚げ", ["からあげ"])
    send_traffic()
    for phrase in ["唐揚げ", "カラアゲ", "鶏のからあげ ｶﾗｱｹﾞ", "唐揚げ"] {
      send(searches(phrase, "a", 20))
    }

    expect listed(trends(), "rising") == ["唐揚げ 20"]

    send(searches("ｶﾗｱｹﾞ", "b", 3) + searches("からあげ", "a", 20, days_ago: 1))
    expect listed(trends(), "rising") == ["唐揚げ 43"]
  })
}
