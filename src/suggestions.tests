import random
import sim
import server/scenarios { anonymous, becomes_true, kill, move_clock, set_disk_fault, start }
import ./model { Term }
import ./scenes {
  dismiss, editor, once_ready, pick, put_term, replies_after_restart, rising, searches, send,
  shown_words, site, suggested, suggested_now, term_path, trends, undismiss, with_regulars,
  with_server,
}

with scenarios

const dictionary: List<Term> = [
  Term { name: "チョコ", kind: "ingredient" },
  Term { name: "ナシ", kind: "ingredient" },
]

const three_words = `{"from":"2027-02-23","through":"2027-03-01","has_last_year":false,"rising":[`
  + `{"word":"くるんじ","sessions":30,"expected":0,"counts_for":[]},`
  + `{"word":"どばいちょこ","sessions":20,"expected":0,"counts_for":["チョコ"]},`
  + `{"word":"卵なし","sessions":15,"expected":0,"counts_for":["ナシ"]}],"seasonal":[],"common":[]}`

fn with_three_words(scene: fn()) {
  with_regulars(dictionary, () => {
    for phrase in ["クルンジ", "くるんじ", "ｸﾙﾝｼﾞ"] { send(searches(phrase, "a", 30)) }
    send(searches("ドバイチョコ", "b", 20) + searches("卵なし\u{3000}カレー", "c", 15))
    expect suggested().body == three_words
    scene()
  })
}

test "editors, and nobody else, see the words that the dictionary is missing" {
  with_three_words(() => {
    expect rising() == ["チョコ 20", "ナシ 15"]
    for stranger in [anonymous(), site()] { expect stranger.get("/suggestions").status() == 401 }
  })
}

test "a word that becomes a spelling goes at once, and comes back when it's removed" {
  with_three_words(() => {
    expect put_term("ドバイチョコ").status() == 201
    expect put_term("卵なし", "ignored").status() == 201
    expect shown_words(suggested_now()) == ["rising くるんじ 30"]
    expect rising() == ["ドバイチョコ 20"]

    _ = editor().delete(term_path("ドバイチョコ"))
    expect shown_words(suggested()) == ["rising くるんじ 30", "rising どばいちょこ 20"]
    expect suggested_now().json_at("rising.1.counts_for") == `["チョコ"]`
  })
}

test "a dismissed word goes at once, and stays away until that's undone" {
  with_three_words(() => {
    public = trends().body
    for _ in 0..2 { expect dismiss("ドバイチョコ").status() == 204 }
    expect shown_words(suggested_now()) == ["rising くるんじ 30", "rising 卵なし 15"]

    kill()
    start([])
    expect shown_words(suggested()) == ["rising くるんじ 30", "rising 卵なし 15"]
    expect editor().get("/dismissed").body == `{"words":["どばいちょこ"],"next":null}`
    expect trends().body == public

    expect undismiss("ﾄﾞﾊﾞｲﾁｮｺ").status() == 204
    expect suggested().body == three_words and trends().body == public
  })
}

test "a word needs the minimum of different sessions, from the first reply after it's raised" {
  with_regulars(dictionary, () => {
    for days_ago in 0..7 { send(searches("秘密", "a", 4, days_ago)) }
    expect shown_words(suggested()).is_empty()

    send(searches("秘密", "b", 1))
    expect shown_words(suggested()) == ["rising 秘密 29"]

    for reply in once_ready(replies_after_restart(6, "/suggestions")) {
      expect shown_words(reply).is_empty()
    }
  })
}

test "after the minimum is raised, a reply has the words that reach it, or is a 503" {
  with_regulars(dictionary, () => {
    send(searches("クルンジ", "a", 301))
    expect shown_words(suggested()) == ["rising くるんじ 301"]
    for reply in once_ready(replies_after_restart(6, "/suggestions")) {
      expect shown_words(reply) == ["rising くるんじ 301"]
    }
  })
}

test "a restart serves the previous suggestions, with their own dates, until the recount" {
  with_three_words(() => {
    kill()
    move_clock(24h * 7)
    set_disk_fault(:slow(300ms))  // This holds back the new suggestions, as a long recount would.
    start([])
    expect suggested_now().body == three_words
    expect becomes_true(1m, () => suggested_now().text_at("through") == "2027-03-08")
    expect shown_words(suggested_now()).is_empty()
  })
}

test "a word isn't suggested if it's inside a match, a spelling or too long" {
  with_regulars(dictionary, () => {
    expect put_term("pot au feu").status() == 201
    expect put_term("フライパン", "ignored").status() == 201
    send(searches("Pot au feu 簡単", "a", 30) + searches("フライパン", "b", 9))
    send(searches("チョコカレーフライパンチョコ", "c", 8) + searches("feu", "d", 6))
    send(searches("x".repeat(64), "e", 7) + searches("x".repeat(65), "f", 7))
    reply = suggested()
    expect shown_words(reply) == [
      "rising 簡単 30",
      "common ちょこかれーふらいぱんちょこ 8",
      "common {"x".repeat(64)} 7",
      "common feu 6",
    ]
    expect reply.json_at("common.0")
      == `{"word":"ちょこかれーふらいぱんちょこ","sessions":8,"counts_for":["チョコ","カレー"]}`
  })
}

test "words are rising, seasonal or common" {
  with_regulars(dictionary, () => {
    for days_ago in [365, 379] { send(searches("カレー", "earlier", 200, days_ago)) }
    send(searches("七草がゆ", "a", 30) + searches("七草がゆ", "b", 30, days_ago: 365))
    send(searches("クルンジ", "c", 20))
    for days_ago in [0, 14] { send(searches("簡単", "regular", 100, days_ago)) }
    send(searches("おせち", "regular", 10) + searches("おせち", "regular", 100, days_ago: 14))
    reply = suggested()
    expect shown_words(reply)
      == ["rising くるんじ 20", "seasonal 七草がゆ 30", "common 簡単 100", "common おせち 10"]
    expect reply.int_at("seasonal.0.expected") == 0 and reply.json_at("has_last_year") == "false"
  })
}

test "a dictionary can be started from the common words" {
  with_server(() => {
    send(searches("から揚げ 簡単", "a", 8) + searches("簡単", "b", 4) + searches("鍋", "c", 8))
    expect shown_words(suggested()) == ["common 簡単 12", "common から揚げ 8", "common 鍋 8"]
  })
}

test "a list shows its first 100 words, and the next moves up when one is dismissed" {
  with_regulars(dictionary, () => {
    words = List.filled_by(101, i => "w{i.zero_pad(3)}")
    for pair in words.chunks(2) { send(searches(pair.join(" "), "regular", 10)) }
    expect shown_words(suggested()) == words[..100].map(word => "rising {word} 10")

    _ = dismiss("w000")
    expect shown_words(suggested()) == words[1..].map(word => "rising {word} 10")
  })
}

test "the suggestions catch up after a disk fault" {
  with_regulars(dictionary, () => {
    expect shown_words(suggested()).is_empty()
    send(searches("クルンジ", "a", 20))
    set_disk_fault(:full)
    expect suggested().status() == 200

    set_disk_fault(:ok)
    expect becomes_true(2m, () => shown_words(suggested_now()) == ["rising くるんじ 20"])
  })
}

test "half of an emoji and the dots of a path aren't suggested, and what is can be dismissed" {
  with_regulars(dictionary, () => {
    sent =
      List.filled_by(20, i => `{"session":"a` + "{i}" + `","phrase":"ケーキ \ud83c . .. ． ..."}`)
    expect site().post("/searches", `{"searches":[` + sent.join(",") + "]}").int_at("accepted")
      == 20
    expect shown_words(suggested()) == ["rising ... 20", "rising けーき 20"]

    expect dismiss("...").status() == 204 and shown_words(suggested_now()) == ["rising けーき 20"]
    expect dismiss("けーき").status() == 204 and shown_words(suggested_now()).is_empty()
  })
}

test "another word with those in it is suggested, just if it can be dismissed" {
  with_server(() => {
    kept: List<Text> = ["..a", "1.5", "a./b", "a/...", "\u{fffd}\u{fffd}", "\u{fffd}/a"]
    refused: List<Text> = ["./a", "a/..", "..\\", "a;.;b"]
    for word in kept + refused { send(searches(word, "a", 5)) }
    expect shown_words(suggested()) == kept.sorted().map(word => "common {word} 5")

    for word in kept { expect dismiss(word).status() == 204 }
    for word in refused { expect dismiss(word).status() == 400 }
  })
}

// These mean something in a path or a URL, or change as they're folded.
const awkward_pieces: List<Text> = [
  ".",
  "..",
  "．",
  "…",
  "/",
  "\u{ff0f}",
  "\\",
  "%",
  "%2e",
  "%2F",
  "%00",
  "?",
  "#",
  ";",
  "+",
  "*",
  ":",
  "~",
  "\"",
  "\u{fffd}",
  "\u{ffff}",
  "\u{0}",
  "\u{200b}",
  "\u{202e}",
  "\u{301}",
  "\u{345}",
  "゛",
  "ﾞ",
  "ヷ",
  "İ",
  "ẞ",
  "´",
  "ᄀ",
  "ᅡ",
  "か",
  "a",
  "🍰",
]

test "every suggested word can be dismissed as it's shown" (seed: sim.Seed) {
  var rng = random.new(seed)
  typed = List.filled_by(12, _ => {
    List.filled_by(Size(rng.between(1, 4)), _ => pick(edit rng, awkward_pieces)).join("")
  })

  with_server(() => {
    for word in typed { send(searches("簡単 {word}", "a", 5)) }
    reply = suggested()
    expect reply.contains("簡単")
    for i in 0..reply.int_at("common.size") {
      word = reply.text_at("common.{i}.word")
      expect dismiss(word).status() == 204
        and not shown_words(suggested_now()).has("common {word} 5")
    }

    expect shown_words(suggested()).is_empty()
  })
}
