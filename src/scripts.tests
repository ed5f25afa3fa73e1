// A session with over 100 different folded phrases in a day. test/floods.py has the large ones.
import server/scenarios
import ./scenes { editor, listed, put_dish, searches, send, trends, with_server }

with scenarios

fn expect_sessions(terms: Int, pair: Int, word: Int) {
  reply = trends()
  expect listed(reply, "rising") == ["大根 {terms}", "鯖缶 {terms}"]
  expect listed(reply, "rising.0.with") == ["鯖缶 {pair}"]
  expect listed(reply, "rising.1.with") == ["大根 {pair}"]
  expect reply.json_at("seasonal") == "[]" and reply.json_at("fading") == "[]"
  expect editor().get("/suggestions").json_at("rising")
    == `[{"word":"くるんじ","sessions":` + "{word}" + `,"expected":0,"counts_for":[]}]`
}

test "a session's 101st phrase takes away its pairs and words of that day, but not its terms" {
  with_server(() => {
    for name in ["カレー", "鯖缶", "大根"] { _ = put_dish(name) }
    for days_ago in [0, 14] { send(searches("カレー", "regular", 200, days_ago)) }
    send(searches("鯖缶 大根 クルンジ", "a", 30) + searches("鯖缶 大根 くるんじ", "a", 1))
    send(List.filled_by(99, i => "x{i + 1}").flat_map(phrase => searches(phrase, "a", 1)))
    expect_sessions(terms: 30, pair: 30, word: 30)

    send(searches("x100", "a", 1))
    expect_sessions(terms: 30, pair: 29, word: 29)

    send(searches("鯖缶 大根 クルンジ", "a", 1, days_ago: 1))
    expect_sessions(terms: 31, pair: 30, word: 30)
  })
}
