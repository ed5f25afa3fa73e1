// A session with over 100 different folded phrases in a day. test/floods.py has the large ones.
import server/scenarios
import ./model { Term }
import ./scenes { listed, searches, send, suggested_now, trends, with_regulars }

with scenarios

const dictionary: List<Term> = [
  Term { name: "鯖缶", kind: "dish" },
  Term { name: "大根", kind: "dish" },
]

fn expect_sessions(terms: Int, pair: Int, word: Int) {
  reply = trends()
  expect listed(reply, "rising") == ["大根 {terms}", "鯖缶 {terms}"]
  expect listed(reply, "rising.0.with") == ["鯖缶 {pair}"]
  expect listed(reply, "rising.1.with") == ["大根 {pair}"]
  expect reply.json_at("seasonal") == "[]" and reply.json_at("fading") == "[]"
  expect suggested_now().json_at("rising")
    == `[{"word":"くるんじ","sessions":` + "{word}" + `,"expected":0,"counts_for":[]}]`
}

test "a session's 101st phrase takes away its pairs and words of that day, but not its terms" {
  with_regulars(dictionary, () => {
    send(searches("鯖缶 大根 クルンジ", "a", 30) + searches("鯖缶 大根 くるんじ", "a", 1))
    send(List.filled_by(99, i => "x{i + 1}").flat_map(phrase => searches(phrase, "a", 1)))
    expect_sessions(terms: 30, pair: 30, word: 30)

    send(searches("x100", "a", 1))
    expect_sessions(terms: 30, pair: 29, word: 29)

    send(searches("鯖缶 大根 クルンジ", "a", 1, days_ago: 1))
    expect_sessions(terms: 31, pair: 30, word: 30)
  })
}
