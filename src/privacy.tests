// Searches are private, and the log isn't a place for them. histories.tests checks the public
// reply.
import server/scenarios { checkpoint, wait }
import ./scenes { dismiss, post, searches, send, site, suggested, undismiss, with_hot_pot }

with scenarios

test "session IDs and phrases stay out of the log, even from a batch that's refused" {
  with_hot_pot(() => {
    since = checkpoint()
    send(searches("鍋 secret-phrase", "secret-session", 20))
    too_old = searches("secret-phrase", "secret-session", 1, days_ago: 421)
    expect post(too_old).int_at("accepted") == 0
    malformed = `{"searches":[{"session":"secret-session","phrase":"secret-phrase","at":"soon"}]}`
    expect site().post("/searches", malformed).status() == 400
    cut = `{"searches":[{"session":"secret-session\ud83c","phrase":"secret-phrase\ud83c"}]}`
    expect site().post("/searches", cut).int_at("accepted") == 0
    wait(1m)
    expect since.places_reached(each("secret-session", "secret-phrase")).is_empty()
  })
}

test "a word stays out of the log as it's suggested and dismissed" {
  with_hot_pot(() => {
    since = checkpoint()
    send(searches("secret-word", "a", 20))
    expect suggested().contains("secret-word")
    expect dismiss("secret-word").status() == 204 and dismiss("secret-word x").status() == 400
    for status in [204, 404] { expect undismiss("secret-word").status() == status }
    wait(1m)
    expect not since.log_lines().any(line => line.contains("secret-word"))
  })
}
