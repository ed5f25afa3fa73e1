// What each listed term is searched with.
import server/scenarios { kill, start }
import ./model { Term }
import ./scenes {
  editor, once_ready, put_term, replies_after_restart, searches, send, shown_terms, term_path,
  trends, trends_now, with_regulars,
}

with scenarios

const dictionary: List<Term> = [
  Term { name: "トマト鍋", kind: "dish" },
  Term { name: "鯖缶", kind: "dish", spellings: ["さば缶"] },
  Term { name: "大根", kind: "ingredient", spellings: ["ダイコン"] },
  Term { name: "トマト", kind: "ingredient" },
  Term { name: "キャベツ", kind: "ingredient" },
  Term { name: "卵", kind: "ingredient" },
  Term { name: "パン", kind: "ingredient" },
  Term { name: "フライパン", kind: "ignored" },
]

test "an item has the terms that it was searched with, whether or not they're listed" {
  with_regulars(dictionary, () => {
    send(
      searches("鯖缶 大根", "a", 12)
        + searches("トマトとサバ缶", "b", 8)
        + searches("鯖缶", "c", 10)
    )
    reply = trends()
    expect reply.json_at("rising.0")
      == `{"term":"鯖缶","kind":"dish","sessions":30,"expected":0,`
        + `"with":[{"term":"大根","sessions":12},{"term":"トマト","sessions":8}]}`
    expect shown_terms(reply) == ["rising 鯖缶 30 (大根 12, トマト 8)", "rising 大根 12 (鯖缶 12)"]
  })
}

test "a session counts once a day for a pair, in any order and spelling, and only in the week" {
  with_regulars(dictionary, () => {
    for phrase in ["鯖缶 大根", "だいこん さば缶", "鯖缶大根鯖缶"] {
      send(searches(phrase, "a", 40))
    }

    send(searches("鯖缶 大根", "a", 6, days_ago: 6) + searches("鯖缶 大根", "b", 5, days_ago: 7))
    reply = trends()
    expect shown_terms(reply) == ["rising 大根 46 (鯖缶 46)", "rising 鯖缶 46 (大根 46)"]
    expect reply.int_at("rising.0.expected") == 6 and reply.int_at("rising.1.expected") == 6
  })
}

test "two separate searches don't make a pair" {
  with_regulars(dictionary, () => {
    for phrase in ["鯖缶", "大根"] { send(searches(phrase, "a", 30)) }
    expect shown_terms(trends()) == ["rising 大根 30 ()", "rising 鯖缶 30 ()"]
  })
}

test "a withdrawn term leaves `with` at once, and the recount fills its place" {
  with_regulars(dictionary, () => {
    send(
      searches("鯖缶 大根 卵", "a", 9)
        + searches("鯖缶 トマト", "b", 7)
        + searches("鯖缶 キャベツ", "c", 7)
    )
    expect shown_terms(trends()) == ["rising 鯖缶 23 (卵 9, 大根 9, キャベツ 7)"]

    expect editor().delete(term_path("卵")).status() == 204
    expect shown_terms(trends_now()) == ["rising 鯖缶 23 (大根 9, キャベツ 7)"]
    expect shown_terms(trends()) == ["rising 鯖缶 23 (大根 9, キャベツ 7, トマト 7)"]

    expect put_term("大根", "ignored").status() == 200
    expect shown_terms(trends_now()) == ["rising 鯖缶 23 (キャベツ 7, トマト 7)"]
    expect shown_terms(trends()) == ["rising 鯖缶 23 (キャベツ 7, トマト 7)"]
  })
}

test "`with` has no ignored term, no term inside a longer match and no other word" {
  with_regulars(dictionary, () => {
    send(searches("鯖缶 トマト鍋 フライパン 簡単", "a", 20))
    expect shown_terms(trends()) == ["rising トマト鍋 20 (鯖缶 20)", "rising 鯖缶 20 (トマト鍋 20)"]
  })
}

test "seasonal and fading items have `with` too, from the first reply after a restart" {
  with_regulars(dictionary, () => {
    for days_ago in [365, 379] { send(searches("カレー", "regular", 200, days_ago)) }
    for days_ago in [0, 365] { send(searches("鯖缶 大根", "a{days_ago}", 30, days_ago)) }
    send(searches("パン 卵", "regular", 10) + searches("パン 卵", "regular", 100, days_ago: 14))
    before = trends()
    expect shown_terms(before) == [
      "seasonal 大根 30 (鯖缶 30)",
      "seasonal 鯖缶 30 (大根 30)",
      "fading パン 10 (卵 10)",
      "fading 卵 10 (パン 10)",
    ]

    kill()
    start([])
    expect trends_now().body == before.body
  })
}

test "a term is in no `with` until five different sessions have searched for the pair" {
  with_regulars(dictionary, () => {
    send(searches("鯖缶", "a", 30))
    for days_ago in [0, 1] { send(searches("鯖缶 卵", "a", 4, days_ago)) }
    send(searches("鯖缶 カレー", "a", 1))
    expect shown_terms(trends()) == ["rising 鯖缶 34 ()"]

    send(searches("卵", "regular", 1))
    expect shown_terms(trends()) == ["rising 鯖缶 34 ()"]

    send(searches("鯖缶 卵", "a", 5))
    expect shown_terms(trends()) == ["rising 鯖缶 34 (卵 9)"]
  })
}

test "a raised minimum applies to `with` from the first request after a restart" {
  with_regulars(dictionary, () => {
    for days_ago in 0..3 { send(searches("鯖缶", "a{days_ago}", 10, days_ago)) }
    send(searches("鯖缶 卵", "a0", 5))
    expect shown_terms(trends()) == ["rising 鯖缶 30 (卵 5)"]

    for reply in once_ready(replies_after_restart(6, "/trends")) {
      expect shown_terms(reply) == ["rising 鯖缶 30 ()"]
    }

    kill()
    start(["MIN_SESSIONS=5"])
    expect shown_terms(trends()) == ["rising 鯖缶 30 (卵 5)"]
  })
}

test "one visitor's pair isn't shown, though both of its terms reach the minimum" {
  with_regulars(dictionary, () => {
    expect put_term("離乳食").status() == 201
    send(searches("鯖缶", "a", 40) + searches("離乳食", "b", 5) + searches("鯖缶 離乳食", "c", 1))
    expect shown_terms(trends()) == ["rising 鯖缶 41 ()"]
  })
}

test "a pair needs five different sessions in the week, and then each counts once a day" {
  with_regulars(dictionary, () => {
    send(searches("鯖缶", "a", 40) + searches("大根", "b", 30))
    for days_ago in 0..5 { send(searches("鯖缶 大根", "c", 1, days_ago)) }
    send(searches("鯖缶 大根", "d", 3) + searches("鯖缶 大根", "e", 1, days_ago: 7))
    expect shown_terms(trends()) == ["rising 鯖缶 48 ()", "rising 大根 38 ()"]

    send(searches("鯖缶 大根", "f", 1, days_ago: 6))
    expect shown_terms(trends()) == ["rising 鯖缶 49 (大根 9)", "rising 大根 39 (鯖缶 9)"]
  })
}

// The pair with 卵 has the most sessions, but only four different ones.
fn with_four_pairs(scene: fn()) {
  with_regulars(dictionary, () => {
    send(searches("鯖缶 大根", "a", 7) + searches("鯖缶 トマト", "b", 6))
    send(searches("鯖缶 キャベツ", "c", 5) + searches("卵", "d", 2))
    for days_ago in [0, 1] { send(searches("鯖缶 卵", "e", 4, days_ago)) }
    scene()
  })
}

test "a pair below the minimum takes none of the three places" {
  with_four_pairs(() => {
    expect shown_terms(trends()) == ["rising 鯖缶 26 (大根 7, トマト 6, キャベツ 5)"]
  })
}

test "after the minimum is raised, a reply has the terms and pairs that reach it, or is a 503" {
  with_four_pairs(() => {
    expect trends().status() == 200
    for reply in once_ready(replies_after_restart(6, "/trends")) {
      expect shown_terms(reply) == ["rising 鯖缶 26 (大根 7, トマト 6)"]
    }
  })
}
