// These tests run the real server on a simulated network, disk and clock.
import tasks
import server/scenarios {
  anonymous, becomes_true, kill, move_clock, power_loss, set_disk_fault, start, wait,
}
import ./reading { page_size }
import ./scenes {
  bearer, editor, listed, post, put_term, rising, run_after, searches, send, send_traffic, site,
  term_path, trends, trends_now, with_hot_pot, with_server,
}
import ./search { Search, SessionId }

with scenarios

test "a term outlasts a power failure, and can be replaced" {
  with_server(() => {
    expect put_term("唐揚げ").status() == 201
    power_loss()
    start([])
    replaced = put_term("唐揚げ", spellings: ["からあげ"])
    expect replaced.status() == 200
    expect replaced.body == `{"name":"唐揚げ","kind":"dish","spellings":["からあげ"]}`
  })
}

test "a malformed term is refused" {
  with_server(() => {
    expect put_term("あ".repeat(65)).status() == 400
    expect put_term("鍋", spellings: [""]).status() == 400
    expect put_term("鍋", spellings: ["\u{3000}"]).status() == 400
    expect editor().put(term_path("鍋"), `{"kind":"pot"}`).status() == 400
  })
}

test "only editors use the dictionary" {
  with_server(() => {
    for stranger in [anonymous(), site(), bearer("eve", "a-token-that-nobody-issued")] {
      expect stranger.put(term_path("鍋"), `{"kind":"dish"}`).status() == 401
      expect stranger.delete(term_path("鍋")).status() == 401
      for path in ["/terms", "/terms/x", "/split?phrase=x"] {
        expect stranger.get(path).status() == 401
      }
    }
  })
}

test "a spelling belongs to one term, in either script, until that term lets it go" {
  with_server(() => {
    expect put_term("唐揚げ", spellings: ["からあげ", "カラアゲ"]).status() == 201
    for refused in [put_term("カラアゲ"), put_term("竜田揚げ", spellings: ["ｶﾗｱｹﾞ"])] {
      expect refused.status() == 409 and refused.text_at("term") == "唐揚げ"
    }

    expect put_term("唐揚げ").status() == 200
    expect put_term("カラアゲ").status() == 201
  })
}

test "when two editors want a spelling at once, one gets it" {
  with_server(() => {
    statuses = simulate(
      only: [],
      () => tasks.map_index(2, i => put_term("鍋{i}", spellings: ["なべ"]).status()),
    )
    expect statuses.has(201) and statuses.has(409)
  })
}

test "the longest spellings fit in the index" {
  with_server(() => {
    // Folding makes this character 18 times as long.
    expect put_term("ﷺ".repeat(64), spellings: List.filled_by(100, i => "{i}" + "ﷺ".repeat(62)))
        .status()
      == 201
  })
}

test "editors read, page through and remove terms" {
  with_server(() => {
    for name in ["1/2カレー", "おでん", "鍋"] { expect put_term(name).status() == 201 }
    expect editor().get(term_path("1/2カレー")).text_at("name") == "1/2カレー"

    first = editor().get("/terms?limit=2")
    expect first.int_at("terms.size") == 2 and first.text_at("terms.1.name") == "おでん"
    rest = editor().get("/terms?from={first.text_at("next").percent_encode()}")
    expect rest.body == `{"terms":[{"name":"鍋","kind":"dish","spellings":[]}],"next":null}`

    expect editor().delete(term_path("おでん")).status() == 204
    expect editor().delete(term_path("おでん")).status() == 404
    expect editor().get(term_path("おでん")).status() == 404
    expect put_term("オデン").status() == 201
  })
}

test "an editor sees how a phrase is split" {
  with_server(() => {
    _ = put_term("パン")
    _ = put_term("唐揚げ", spellings: ["からあげ"])
    _ = editor().put(term_path("フライパン"), `{"kind":"ignored"}`)
    expect editor().get("/split?phrase={"ﾌﾗｲﾊﾟﾝでカラアゲ".percent_encode()}").body
      == `{"folded":"ふらいぱんでからあげ","terms":[{"name":"フライパン","kind":"ignored"},{"name":"唐揚げ","kind":"dish"}]}`

    expect editor().get("/split?phrase={"a".repeat(200)}").status() == 200
    expect editor().get("/split?phrase={"a".repeat(201)}").status() == 400
  })
}

test "a large dictionary doesn't keep an editor from seeing how a phrase is split" {
  with_server(() => {
    for name in ["a", "b", "鍋"] {
      expect put_term(name, spellings: List.filled_by(100, i => "{name}{i}" + "ﷺ".repeat(61)))
          .status()
        == 201
    }

    expect editor().get("/split?phrase={"鍋".percent_encode()}").body
      == `{"folded":"鍋","terms":[{"name":"鍋","kind":"dish"}]}`
  })
}

test "only the site posts searches" {
  with_server(() => {
    for stranger in [anonymous(), editor(), bearer("eve", "a-token-that-nobody-issued")] {
      expect stranger.post("/searches", `{"searches":[]}`).status() == 401
    }
  })
}

test "a search that can't be counted is reported, and the rest are accepted" {
  with_server(() => {
    reply = post([
      Search { session: "s1", phrase: " ", at: none },
      Search { session: "s1", phrase: "鍋", at: none },
      Search { session: "s2", phrase: "鍋", at: Clock.now() + 1h },
    ])

    expect reply.body
      == `{"accepted":1,"rejected":[{"index":0,"reason":"blank_phrase"},{"index":2,"reason":"in_the_future"}]}`
  })
}

test "a batch of over 1,000 searches is refused" {
  with_server(() => {
    expect post(List.filled(1001, Search { session: "s", phrase: "鍋", at: none })).status() == 400
  })
}

test "a new service has empty lists" {
  with_server(() => {
    expect trends().body
      == `{"from":"2027-02-23","through":"2027-03-01","has_last_year":false,"rising":[],"seasonal":[],"fading":[]}`
  })
}

test "terms are listed as rising, seasonal or fading" {
  with_server(() => {
    for name in ["麻辣湯", "ちらし寿司", "チョコ", "カレー"] { _ = put_term(name) }
    for days_ago in [0, 365] {
      send_traffic(days_ago)
      send(searches("ちらし寿司", "a", 30, days_ago) + searches("チョコ", "b", 6, days_ago))
      send(searches("チョコ", "b", 60, days_ago + 15))
      send(searches("カレー", "c", 40, days_ago) + searches("カレー", "c", 40, days_ago + 20))
    }

    send(searches("麻辣湯", "d", 24))
    lists = trends()
    expect lists.json_at("rising")
      == `[{"term":"麻辣湯","kind":"dish","sessions":24,"expected":0,"with":[]}]`
    expect listed(lists, "seasonal") == ["ちらし寿司 30"]
    expect lists.json_at("fading")
      == `[{"term":"チョコ","kind":"dish","sessions":6,"expected":60,"with":[]}]`
    expect lists.json_at("has_last_year") == "false"  // Most weeks of the season are empty.
  })
}

// The logs begin `lead` days before the same date last year, and lack `gap` days from the 30th
// before it.
test "has_last_year is false while a week of last year's season has no searches" {
  set_time_limit(5m)
  (lead, gap, has_last_year, list) = each(
    (-1, 0, "false", "rising"),
    (41, 0, "false", "seasonal"),
    (42, 0, "true", "seasonal"),
    (48, 6, "true", "seasonal"),
    (48, 7, "false", "seasonal"),
  )

  with_server(() => {
    for name in ["カレー", "七草粥"] { _ = put_term(name) }
    var logs = List<Search>()
    for days_ago in 0..=365 + lead {
      if 395 - gap < days_ago <= 395 { continue }
      fans = if days_ago % 365 < 7 { 30 } else { 2 }
      logs += searches("カレー", "a", 100, days_ago) + searches("七草粥", "b", fans, days_ago)
    }

    for batch in logs.chunks(1000) { send(batch) }
    lists = trends()
    expect lists.json_at("has_last_year") == has_last_year
    for name in ["rising", "seasonal", "fading"] {
      expect lists.json_at(name)
        == if name == list {
          `[{"term":"七草粥","kind":"dish","sessions":210,"expected":18,"with":[]}]`
        } else {
          "[]"
        }
    }
  })
}

test "spellings share one count, in which a session counts once a day" {
  with_server(() => {
    _ = put_term("唐揚げ", spellings: ["からあげ"])
    send_traffic()
    for phrase in ["唐揚げ", "カラアゲ", "鶏のからあげ ｶﾗｱｹﾞ", "唐揚げ"] {
      send(searches(phrase, "a", 20))
    }

    expect listed(trends(), "rising") == ["唐揚げ 20"]

    send(searches("ｶﾗｱｹﾞ", "b", 3) + searches("からあげ", "a", 20, days_ago: 1))
    expect listed(trends(), "rising") == ["唐揚げ 43"]
  })
}

test "an edit to the dictionary reaches earlier searches" {
  with_hot_pot(() => {
    send(searches("トマト鍋", "a", 30) + searches("とまとなべ", "a", 40))
    expect rising() == ["鍋 30"]

    _ = put_term("トマト鍋")
    expect rising() == ["トマト鍋 30"]

    _ = put_term("トマト鍋", spellings: ["トマトなべ"])
    expect rising() == ["トマト鍋 40"]

    _ = editor().delete(term_path("トマト鍋"))
    expect rising() == ["鍋 30"]
  })
}

test "a term that's new to the dictionary, but not to visitors, isn't a surprise" {
  with_hot_pot(() => {
    send(searches("カレー", "a", 40) + searches("カレー", "a", 40, days_ago: 10))
    send_traffic(days_ago: 365)
    send(searches("桜餅", "b", 30) + searches("桜餅", "b", 30, days_ago: 365))
    expect rising().is_empty()

    for name in ["カレー", "桜餅"] { _ = put_term(name) }
    expect rising().is_empty() and listed(trends(), "seasonal") == ["桜餅 30"]
  })
}

test "a withdrawn term leaves the lists at once" {
  with_hot_pot(() => {
    send(searches("鍋", "a", 30))
    expect rising() == ["鍋 30"]
    if each(true, false) {
      _ = editor().delete(term_path("鍋"))
    } else {
      _ = editor().put(term_path("鍋"), `{"kind":"ignored"}`)
    }

    expect not trends_now().contains("鍋")
  })
}

test "a term is hidden until five different sessions have searched for it" {
  with_hot_pot(() => {
    for days_ago in 0..7 { send(searches("鍋", "regular", 4, days_ago)) }
    expect not trends().contains("鍋")

    send(searches("鍋", "newcomer", 1, days_ago: 3))
    expect rising() == ["鍋 29"]
  })
}

test "a new minimum applies from the first request after a restart" {
  with_hot_pot(() => {
    send(searches("鍋", "a", 30))
    expect rising() == ["鍋 30"]

    kill()
    start(["MIN_SESSIONS=31"])
    expect not trends_now().contains("鍋") and rising().is_empty()

    kill()
    start(["MIN_SESSIONS=30"])
    expect rising() == ["鍋 30"]
  })
}

test "the lists move on at midnight in Japan, with no new searches" {
  with_hot_pot(() => {
    send(searches("鍋", "a", 30, days_ago: 6))
    move_clock(5h + 58m)
    expect rising() == ["鍋 30"]

    move_clock(2m)
    expect rising().is_empty() and trends().text_at("through") == "2027-03-02"
  })
}

test "a session whose searches span several pages counts once" {
  with_hot_pot(() => {
    send(searches("鍋", "a", 900))
    send(List.filled_by(500, i => Search { session: "b", phrase: "鍋 {i}", at: none }))
    expect rising() == ["鍋 901"]
  })
}

// A full page leaves its last session for the next, so the second is full at `2 * page_size - 1`.
test "no search is missed at the end of a page" {
  count = Size(page_size * each(1, 2, 5, 10) + each(-2..=1))
  with_hot_pot(() => {
    for batch in searches("鍋", "a", count, days_ago: 1).chunks(1000) { send(batch) }
    expect rising() == ["鍋 {count}"]
  })
}

// Counting relies on the store to order sessions as texts compare.
test "any text will do as a session's ID" {
  ids: List<SessionId> = [
    "a",
    "a\u{0}",
    "a\u{0}b",
    "a\u{1}",
    "a b",
    "A",
    "\u{0}",
    "é",
    "ｱ",
    "😀",
    "z".repeat(128),
  ]
  with_hot_pot(() => {
    for phrase in ["鍋", "a 鍋"] {
      send(ids.map(session => Search { session, phrase, at: none }))
    }

    expect rising() == ["鍋 11"]
  })
}

test "whatever fails, accepted searches are kept, and a retry counts once" {
  set_time_limit(120s)
  with_hot_pot(() => {
    batch = searches("鍋", "a", 20)
    first = simulate(() => post(batch))
    power_loss()
    start([])
    if first.end is :status(200) { expect rising() == ["鍋 20"] }

    send(batch)
    expect rising() == ["鍋 20"]
  })
}

test "the lists catch up after a disk fault" {
  with_hot_pot(() => {
    expect rising().is_empty()
    send(searches("鍋", "a", 20))
    set_disk_fault(:full)
    wait(5s)
    expect trends_now().status() == 200

    set_disk_fault(:ok)
    expect becomes_true(2m, () => rising() == ["鍋 20"])
  })
}

// No route shows old searches, so this sets the clock back to see which are left.
test "searches are forgotten after 420 days" {
  with_hot_pot(() => {
    send(searches("鍋", "a", 20) + searches("鍋", "b", 10, days_ago: 1))
    expect rising() == ["鍋 30"]

    // Erasing waits for a week after a jump.
    for step in [413, 2, 2, 2, 1] { run_after(step) }
    move_clock(-24h * 420)
    send_traffic()
    expect rising() == ["鍋 20"]
  })
}

type Small = Int where 0 <= it < 4
type Step = search(phrase: Small, day: Small) | define(Small) | undefine(Small) | pass_days(Small)

test "reusing a day's counts gives the same lists as counting afresh" (steps: [Step; 8]) {
  phrases: List<Text> = ["トマト", "トマト鍋", "鍋", "なべ"]
  with_hot_pot(() => {
    for index, step in steps {
      match step {
        :search(phrase, day) => send(searches(phrases[phrase], "s{index}", 15, [0, 6, 7, 365][day]))
        :define(phrase) => _ = put_term(phrases[phrase])
        :undefine(phrase) => _ = editor().delete(term_path(phrases[phrase]))
        :pass_days(count) => move_clock(24h * count)
      }

      wait(2s)
    }

    kept = trends()
    kill()
    start([])
    expect trends().body == kept.body
  })
}
