import tasks
import server/scenarios { anonymous, power_loss, start }
import ./scenes { dismiss, editor, put_term, site, term_path, undismiss, with_server }

with scenarios

fn dismissed() -> Text { editor().get("/dismissed").json_at("words") }

test "a word is dismissed in any script, until that's undone" {
  with_server(() => {
    for _ in 0..2 { expect dismiss("ドバイチョコ").status() == 204 }
    expect editor().get("/dismissed").body == `{"words":["どばいちょこ"],"next":null}`
    expect undismiss("ﾄﾞﾊﾞｲﾁｮｺ").status() == 204
    expect undismiss("ﾄﾞﾊﾞｲﾁｮｺ").status() == 404
    expect dismissed() == "[]"
  })
}

test "a dismissal outlasts a power failure, and edits to the dictionary" {
  with_server(() => {
    expect dismiss("簡単").status() == 204
    power_loss()
    start([])
    expect put_term("簡単").status() == 201
    expect editor().delete(term_path("簡単")).status() == 204
    expect dismissed() == `["簡単"]`
  })
}

test "what isn't one word of 1 to 64 characters, once it's folded, gets 400" {
  with_server(() => {
    for typed in ["a b", "a\u{3000}b", " ", "\u{200b}", "x".repeat(65), "㌔".repeat(33)] {
      expect dismiss(typed).status() == 400 and undismiss(typed).status() == 400
    }

    expect dismiss("").status() == 404  // A path with no word has no route, as with /terms/.
    expect dismissed() == "[]"
  })
}

test "a word is dismissed in its folded form, even with characters that mean something in a path" {
  with_server(() => {
    for (typed, folded) in [
      ("ｶﾞ".repeat(64), "が".repeat(64)),
      (" Easy ", "easy"),
      ("1/2", "1/2"),
      ("100%", "100%"),
      ("a\\b?#", "a\\b?#"),
      ("．．", ".."),  // The server refuses any path with a segment that's . or ..
    ] {
      expect dismiss(typed).status() == 204
      expect editor().get("/dismissed").text_at("words.0") == folded
      expect undismiss(typed).status() == 204
    }
  })
}

test "editors page through the dismissed words, in order" {
  with_server(() => {
    for word in ["簡単", "レシピ", "easy"] { _ = dismiss(word) }
    first = editor().get("/dismissed?limit=2")
    expect first.json_at("words") == `["easy","れしぴ"]`
    rest = editor().get("/dismissed?from={first.text_at("next").percent_encode()}")
    expect rest.body == `{"words":["簡単"],"next":null}`
    for limit in [0, 1001] {
      expect editor().get("/dismissed?limit={limit}").status() == 400
    }
  })
}

test "only editors dismiss words, or see which are dismissed" {
  with_server(() => {
    for stranger in [anonymous(), site()] {
      expect stranger.put("/dismissed/x", "").status() == 401
      expect stranger.delete("/dismissed/x").status() == 401
      expect stranger.get("/dismissed").status() == 401
    }
  })
}

test "when two editors undo a dismissal at once, one of them gets 404" {
  with_server(() => {
    _ = dismiss("簡単")
    statuses = simulate(only: [], () => tasks.map_index(2, _ => undismiss("簡単").status()))
    expect statuses.sorted() == [204, 404]
  })
}
