// Answers that a change could alter without anyone meaning it to. NOTES.md and README.md have the
// rules behind them.
import server/scenarios { Reply, kill, set_disk_fault, start, wait }
import ./main
import ./model { Term }
import ./scenes {
  bearer, searches, send, shown_terms, shown_words, site, suggested, suggested_now, term_path,
  trends, trends_now, with_regulars,
}

with scenarios

const dictionary: List<Term> = [
  Term { name: "鯖缶", kind: "dish" },
  Term { name: "大根", kind: "ingredient" },
  Term { name: "キャベツ", kind: "ingredient" },
  Term { name: "なす", kind: "ingredient" },
]

test "a lower minimum shows terms at once, and pairs and words after the recounts" {
  with_regulars(dictionary, () => {
    for days_ago in 0..7 { send(searches("鯖缶 大根 クルンジ", "a", 4, days_ago)) }
    expect shown_terms(trends()).is_empty() and shown_words(suggested()).is_empty()

    kill()
    set_disk_fault(:slow(300ms))  // This holds back the recounts, as a long history would.
    start(["MIN_SESSIONS=4"])
    expect shown_terms(trends_now()) == ["rising 大根 28 ()", "rising 鯖缶 28 ()"]
    expect shown_words(suggested_now()).is_empty()

    set_disk_fault(:ok)
    wait(15s)
    expect shown_terms(trends()) == ["rising 大根 28 (鯖缶 28)", "rising 鯖缶 28 (大根 28)"]
    expect shown_words(suggested()) == ["rising くるんじ 28"]
  })
}

test "a tie in `with` goes by the names as they're written, and not as they're folded" {
  with_regulars(dictionary, () => {
    send(searches("鯖缶", "a", 20) + searches("鯖缶 キャベツ なす", "b", 5))
    expect shown_terms(trends()) == ["rising 鯖缶 25 (なす 5, キャベツ 5)"]
  })
}

test "sessions that search for no term count toward the traffic" {
  with_regulars(dictionary, () => {
    send(searches("x", "a", 200))
    reply = trends()
    expect shown_terms(reply) == ["fading カレー 200 ()"]
    expect reply.int_at("fading.0.expected") == 400
  })
}

test "a script's words are left out of the earlier weeks too" {
  with_regulars(dictionary, () => {
    send(searches("クルンジ", "a", 40) + searches("クルンジ", "b", 10, days_ago: 14))
    before = suggested()
    expect shown_words(before) == ["rising くるんじ 40"]
      and before.int_at("rising.0.expected") == 11

    for number in 1..=100 { send(searches("x{number}", "b", 1, days_ago: 14)) }
    after = suggested()
    expect shown_words(after) == ["rising くるんじ 40"] and after.int_at("rising.0.expected") == 10
    expect shown_terms(trends()).is_empty()
  })
}

fn post_bytes(body: [u8]) -> Reply { site().call_with_bytes("POST", "/searches", body) }

test "a batch has to be UTF-8, and may have 4,000,000 bytes but no more" {
  items = List.filled_by(30, i => `{"session":"a` + "{i}" + `","phrase":"鯖缶"}`)
  batch = `{"searches":[` + items.join(",") + "]}"
  var damaged = copy batch.bytes
  damaged.insert(batch.size - `缶"}]}`.size, 0xff)

  with_regulars(dictionary, () => {
    expect post_bytes(damaged).status() == 400
    expect shown_terms(trends()).is_empty()

    expect post_bytes(batch + " ".repeat(4_000_001 - batch.size)).status() == 413
    expect shown_terms(trends()).is_empty()

    expect post_bytes(batch + " ".repeat(4_000_000 - batch.size)).body
      == `{"accepted":30,"rejected":[]}`
    expect shown_terms(trends()) == ["rising 鯖缶 30 ()"]
  })
}

test "a token that's in both settings is the site's" {
  token = "one-token-for-both"
  scenarios.run(
    main.main,
    settings: ["EDITOR_TOKENS=aiko:{token}", "SITE_TOKENS=web:{token}"],
    () => {
      caller = bearer("both", token)
      expect caller.post("/searches", `{"searches":[{"session":"a","phrase":"鯖缶"}]}`).status()
        == 200
      expect caller.put(term_path("鯖缶"), `{"kind":"dish"}`).status() == 401
      for path in ["/terms", "/suggestions"] { expect caller.get(path).status() == 401 }
    },
  )
}
