// Batches as the site writes them, with strings that no Text could hold.
import random { Rng }
import sim
import server/scenarios { Reply }
import ./scenes { pick, rising, site, with_rising_hot_pot }

with scenarios

fn post_json(items: [Str]) -> Reply {
  site().post("/searches", "\{\"searches\":[{items.join(",")}]}")
}

test "an emoji that's cut in half doesn't keep a phrase from counting" {
  with_rising_hot_pot(() => {
    reply = post_json([
      `{"session":"x","phrase":"鍋\ud83c"}`,
      `{"session":"y","phrase":"\udf72鍋"}`,
      `{"session":"z","phrase":"鍋"}`,
    ])

    expect reply.status() == 200 and reply.body == `{"accepted":3,"rejected":[]}`
    expect rising() == ["鍋 33"]
  })
}

test "a bad session costs only its own search, and comes before any other reason" {
  with_rising_hot_pot(() => {
    reply = post_json([
      `{"session":"x","phrase":"鍋"}`,
      `{"session":"","phrase":"鍋"}`,
      `{"session":null,"phrase":"鍋"}`,
      `{"phrase":"鍋"}`,
      `{"session":"` + "a".repeat(129) + `","phrase":"鍋"}`,
      `{"session":"y\ud83c","phrase":"鍋"}`,
      `{"session":"","phrase":""}`,
    ])

    rejected = List.filled_by(6, i => "\{\"index\":{i + 1},\"reason\":\"bad_session\"}").join(",")
    expect reply.status() == 200 and reply.body == "\{\"accepted\":1,\"rejected\":[{rejected}]}"
    expect rising() == ["鍋 31"]
  })
}

test "the site's own mistake gets a 400 that names the field, and nothing is stored" {
  mistakes = [
    (`{"session":12,"phrase":"鍋"}`, "session"),
    (`{"session":"y"}`, "phrase"),
    (`{"session":"y","phrase":"鍋","at":"2027-01-06 12:00:00"}`, "at"),
    (`{"session":["y"],"phrase":"鍋"}`, "session"),
    (`{"session":"y","phrase":null}`, "phrase"),
    (`{"session":"y","phrase":12}`, "phrase"),
    (`{"session":"","phrase":"鍋\ud83c","at":"soon"}`, "at"),
    (`{"session":"y","phrase":"鍋","page":2}`, "page"),
    (`{}`, "phrase"),
  ]
  with_rising_hot_pot(() => {
    for (search, field) in mistakes {
      reply = post_json([`{"session":"x","phrase":"鍋"}`, search])
      expect reply.status() == 400 and reply.text_at("field") == "searches[1].{field}"
    }

    expect rising() == ["鍋 30"]
  })
}

// A string as JavaScript has it, in UTF-16, where half of a pair can stand alone.
type Units = List<Int>

const hot_pot = 0x934b

// 鍋, a pair and each of its halves, U+FFFD, a space, a NUL, a quote, and the six letters \ud83c.
const pieces: List<Units> = [
  [hot_pot],
  [hot_pot],
  [0xd83c, 0xdf72],
  [0xd83c],
  [0xdf72],
  [0xfffd],
  [0x20],
  [0],
  [0x22],
  [0x5c, 0x75, 0x64, 0x38, 0x33, 0x63],
]

// Some are padded with letters, to near the limit or far past it.
fn draw_string(edit rng: Rng, limit: Size) -> Units {
  var units: Units = List.filled(Size(pick(edit rng, [0, 0, 0, limit - 3, limit, 2000])), 0x61)
  for _ in 0..rng.below(4) { units += pick(edit rng, pieces) }
  units
}

fn quoted(edit rng: Rng, units: Units) -> Text {
  var written = "\""
  for unit in units {
    if unit is 0x22 | 0x5c { written.push('\\') }
    if Char.of(u32(unit)) is some(letter) and unit != 0 and (unit < 0x80 or rng.chance(0.5)) {
      written.push_char(letter)
    } else {
      written.add("\\u{unit.hex(4)}")
    }
  }

  written + "\""
}

fn pair_count(units: Units) -> Int {
  var count = 0
  for at in 1..units.size {
    if units[at - 1] == 0xd83c and units[at] == 0xdf72 { count += 1 }
  }

  count
}

// README.md's reasons, for strings that are made of the pieces.
fn reason_for(session: Units?, phrase: Units) -> Text? {
  id = session else return "bad_session"
  halves = id.count(unit => unit is 0xd800..=0xdfff)
  bytes = id.sum(unit => if unit < 0x80 { 1 } else { 3 }) - halves
  if halves != 2 * pair_count(id) or bytes == 0 or bytes > 128 { return "bad_session" }
  if phrase.size - pair_count(phrase) > 200 { return "phrase_too_long" }
  if phrase.all(unit => unit is 0 | 0x20) { "blank_phrase" } else { none }
}

test "whatever strings the others have, each search is counted or rejected by its own" (
  seed: sim.Seed,
) {
  var rng = random.new(seed), items = List<Text>(), rejected = List<Text>(), fans = Set<Units>()
  for index in 0..100 {
    session: Units? = if rng.chance(0.1) { none } else { draw_string(edit rng, 128) }
    phrase = draw_string(edit rng, 200)
    member = match session {
      some(id) => "\"session\": {quoted(edit rng, id)} ,"
      none => copy pick(edit rng, [`"session": null ,`, ""])
    }

    items.push("\{{member}\"phrase\": {quoted(edit rng, phrase)}}")
    if reason_for(session, phrase) is some(reason) {
      rejected.push("\{\"index\":{index},\"reason\":\"{reason}\"}")
    } else if session is some(id) and phrase.has(hot_pot) {
      fans.add(id)
    }
  }

  with_rising_hot_pot(() => {
    expect post_json(items.map(item => item[..])).body
      == "\{\"accepted\":{items.size - rejected.size},\"rejected\":[{rejected.join(",")}]}"
    expect rising() == ["鍋 {30 + fans.size}"]
  })
}
