// Opens data that earlier releases wrote.
import time { Date }
import server/scenarios { anonymous, becomes_true, kill, move_clock, set_disk_fault, start, wait }
import ./main
import ./scenes {
  editor, jumps_logged, listed, rising, run_after, suggested_now, tokens, trends_now,
}

with scenarios

// Written on 2027-01-07. It has the dish 鍋, five sessions that searched for it that day, and
// searches for 簡単 from 14, 352 and 364 days before.
const first_release: [(Str, [u8])] = embed "../test/first_release/"

// Written on 2027-01-08, with the usual minimum, by the last release in which a pair had none. 30
// sessions searched for "鯖缶 水煮 ." that day, five for 離乳食 and one for "鯖缶 離乳食". Four
// searched for 卵 on each of three days, and 60 for 簡単 14 days before.
const rare_pair: [(Str, [u8])] = embed "../test/rare_pair/"

// The server isn't started, and the clock is at 2027-01-08.
fn with_data(files: [(Str, [u8])], scene: fn()) {
  scenarios.run(main.main, autostart: false, settings: tokens + ["DATA=data"], files, () => {
    move_clock(Date { year: 2027, month: 1, day: 8 }.start_of_day() - Clock.now())
    scene()
  })
}

// The slow disk holds back the new lists, as a long recount would.
fn start_slowly(settings: List<Text>) {
  set_disk_fault(:slow(2s))
  start(settings)
  expect becomes_true(1m, () => anonymous().get("/healthz").end is :status(200))
}

test "opening the first release's data is a jump, the first time" {
  with_data(first_release, () => {
    start([])
    expect rising() == ["鍋 5"] and jumps_logged() == 1

    kill()
    start([])
    expect rising() == ["鍋 5"] and jumps_logged() == 1
  })
}

test "the first release's has_last_year isn't passed on, since it promised less" {
  with_data(first_release, () => {
    start_slowly([])
    saved = trends_now()
    expect saved.text_at("through") == "2027-01-07" and listed(saved, "rising") == ["鍋 5"]
    expect saved.json_at("has_last_year") == "false"
    expect saved.json_at("rising.0.with") == "[]"  // That release saved none.
  })
}

test "searches from before an upgrade are suggested, after a 503 until they've been counted" {
  with_data(first_release, () => {
    start_slowly([])
    early = suggested_now()
    expect early.status() == 503 and early.text_at("error") == "not_ready"

    set_disk_fault(:ok)
    _ = editor().delete("/terms/{"鍋".percent_encode()}")
    wait(30s)
    expect suggested_now().json_at("rising")
      == `[{"word":"鍋","sessions":5,"expected":0,"counts_for":[]}]`
  })
}

test "opening the first release's data with a wrong clock erases nothing" {
  with_data(first_release, () => {
    move_clock(24h * 800)
    start([])
    wait(2m)
    run_after(-800)
    expect rising() == ["鍋 5"] and jumps_logged() == 2
  })
}

test "a pair that an earlier release saved isn't shown, since it may be below the minimum" {
  with_data(rare_pair, () => {
    start_slowly([])
    expect trends_now().json_at("rising")
      == `[{"term":"鯖缶","kind":"dish","sessions":31,"expected":0,"with":[]}]`
  })
}

test "raising the minimum during an upgrade hides no term or word that reaches it" {
  with_data(rare_pair, () => {
    start_slowly(["MIN_SESSIONS=6"])
    for path in ["/trends", "/suggestions"] { expect editor().get(path).status() == 503 }

    set_disk_fault(:ok)
    wait(30s)
    expect rising() == ["鯖缶 31"] and suggested_now().contains("水煮")
  })
}

test "an earlier release's suggestions are served at once, but for a word that can't be dismissed" {
  with_data(rare_pair, () => {
    start_slowly([])
    expect suggested_now().json_at("rising")
      == `[{"word":"水煮","sessions":30,"expected":0,"counts_for":[]}]`
  })
}
