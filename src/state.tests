import time { Date }

fn days_ago(count: Int) -> Date { days.plus(Date { year: 2027, month: 3, day: 1 }, -count) }

// Returns whether the rules let a search from this day be removed, on 2027-03-01 in Japan.
fn may_remove(day: Date, clock: Watch = Watch { last_seen: days_ago(0) }) -> Bool {
  key: SearchKey = (day, "s1", "鍋")
  var before = State { clock }
  before.searches.put(key, Searched {})

  now = time.parse("2027-03-01T23:59:59+09:00") else panic("that's a time")
  var after = copy before, tx = saved_state.fake_tx("", now)
  after.searches.remove(key)
  saved_state.run_rules(before, after, edit tx)
  tx.broken_rule is none
}

test "a search is kept for 420 days" {
  expect may_remove(Date { year: 2026, month: 1, day: 4 })
  expect not may_remove(Date { year: 2026, month: 1, day: 5 })
}

test "the store won't remove a search at a jump of the clock, or for a week after it" {
  old_day = days_ago(500)
  expect may_remove(old_day, Watch { last_seen: days_ago(each(-2, 2)), last_jump: days_ago(7) })
  expect not may_remove(old_day, Watch { last_seen: days_ago(each(-3, 3)) })
  expect not may_remove(old_day, Watch { last_seen: days_ago(0), last_jump: days_ago(each(-1, 6)) })
  expect not may_remove(old_day, Watch {})
}

// Returns the roles that the rules let make this change, to a state with one term and one
// dismissed word.
fn roles_that_may(change: fn(edit State)) -> List<Int> {
  var before = State {}
  before.terms.put("鍋", Term { kind: :dish })
  before.dismissed.put("簡単", Dismissed {})
  var after = copy before, allowed = List<Int>()
  change(edit after)
  for role in [0, access.site_role, access.editor_role] {
    var tx = saved_state.fake_tx("someone", Clock.now(), role)
    saved_state.run_rules(before, after, edit tx)
    if tx.broken_rule is none { allowed.push(role) }
  }

  allowed
}

test "only an editor adds, replaces or removes a term" {
  name = each("鍋", "パン")
  expect roles_that_may(state => state.terms.put(name, Term { kind: :ignored }))
    == [access.editor_role]
  expect roles_that_may(state => state.terms.remove("鍋")) == [access.editor_role]
}

test "only an editor dismisses a word, or undoes that" {
  expect roles_that_may(state => state.dismissed.put("人気", Dismissed {})) == [access.editor_role]
  expect roles_that_may(state => state.dismissed.remove("簡単")) == [access.editor_role]
}

test "only the site adds a search" {
  key: SearchKey = (days.day_of(Clock.now()), "s1", "鍋")
  expect roles_that_may(state => state.searches.put(key, Searched {})) == [access.site_role]
}

// The route looks for a clash first, so no request gets this far.
test "the store itself won't give a spelling to two terms, in either script" {
  var state = State {}
  state.terms.put("唐揚げ", Term { kind: :dish, spellings: ["からあげ"] })
  expect state.terms.has_conflict("カラアゲ", Term { kind: :dish })
  expect state.terms.has_conflict("竜田揚げ", Term { kind: :dish, spellings: ["ｶﾗｱｹﾞ"] })
  expect not state.terms.has_conflict("唐揚げ", Term { kind: :dish, spellings: ["カラアゲ"] })
}
