// Batches as the site writes them, with strings that no Text could hold.
import server/scenarios { Reply }
import ./scenes { rising, site, with_rising_hot_pot }

with scenarios

fn post_json(items: [Str]) -> Reply {
  site().post("/searches", "\{\"searches\":[{items.join(",")}]}")
}

test "an emoji that's cut in half doesn't keep a phrase from counting" {
  with_rising_hot_pot(() => {
    reply = post_json([
      `{"session":"x","phrase":"鍋\ud83c"}`,
      `{"session":"y","phrase":"\udf72鍋"}`,
      `{"session":"z","phrase":"鍋"}`,
    ])

    expect reply.status() == 200 and reply.body == `{"accepted":3,"rejected":[]}`
    expect rising() == ["鍋 33"]
  })
}

test "a bad session costs only its own search, and comes before any other reason" {
  with_rising_hot_pot(() => {
    reply = post_json([
      `{"session":"x","phrase":"鍋"}`,
      `{"session":"","phrase":"鍋"}`,
      `{"session":null,"phrase":"鍋"}`,
      `{"phrase":"鍋"}`,
      `{"session":"` + "a".repeat(129) + `","phrase":"鍋"}`,
      `{"session":"y\ud83c","phrase":"鍋"}`,
      `{"session":"","phrase":""}`,
    ])

    rejected = List.filled_by(6, i => "\{\"index\":{i + 1},\"reason\":\"bad_session\"}").join(",")
    expect reply.status() == 200 and reply.body == "\{\"accepted\":1,\"rejected\":[{rejected}]}"
    expect rising() == ["鍋 31"]
  })
}

test "the site's own mistake gets a 400 that names the field, and nothing is stored" {
  mistakes = [
    (`{"session":12,"phrase":"鍋"}`, "session"),
    (`{"session":"y"}`, "phrase"),
    (`{"session":"y","phrase":"鍋","at":"2027-01-06 12:00:00"}`, "at"),
    (`{"session":["y"],"phrase":"鍋"}`, "session"),
    (`{"session":"y","phrase":null}`, "phrase"),
    (`{"session":"y","phrase":12}`, "phrase"),
    (`{"session":"","phrase":"鍋\ud83c","at":"soon"}`, "at"),
    (`{"session":"y","phrase":"鍋","page":2}`, "page"),
    (`{}`, "phrase"),
  ]
  with_rising_hot_pot(() => {
    for (search, field) in mistakes {
      reply = post_json([`{"session":"x","phrase":"鍋"}`, search])
      expect reply.status() == 400 and reply.text_at("field") == "searches[1].{field}"
    }

    expect rising() == ["鍋 30"]
  })
}
