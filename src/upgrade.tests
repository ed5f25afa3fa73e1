// Opens data that the first release wrote, on 2027-01-07. It has the dish 鍋, five sessions that
// searched for it that day, and searches for 簡単 from 14, 352 and 364 days before.
import time { Date }
import server/scenarios { anonymous, becomes_true, kill, move_clock, set_disk_fault, start, wait }
import ./main
import ./scenes { editor, jumps_logged, listed, rising, run_after, tokens }

with scenarios

const files: [(Str, [u8])] = embed "../test/first_release/"

// The server isn't started, and the clock is at the day after the data was written.
fn with_old_data(scene: fn()) {
  scenarios.run(main.main, autostart: false, settings: tokens + ["DATA=data"], files, () => {
    move_clock(Date { year: 2027, month: 1, day: 8 }.start_of_day() - Clock.now())
    scene()
  })
}

test "opening the first release's data is a jump, the first time" {
  with_old_data(() => {
    start([])
    expect rising() == ["鍋 5"] and jumps_logged() == 1

    kill()
    start([])
    expect rising() == ["鍋 5"] and jumps_logged() == 1
  })
}

// The slow disk holds back the new lists, as a long recount would.
test "the first release's has_last_year isn't passed on, since it promised less" {
  with_old_data(() => {
    set_disk_fault(:slow(2s))
    start([])
    expect becomes_true(1m, () => anonymous().get("/healthz").end is :status(200))
    saved = anonymous().get("/trends")
    expect saved.text_at("through") == "2027-01-07" and listed(saved, "rising") == ["鍋 5"]
    expect saved.json_at("has_last_year") == "false"
    expect saved.json_at("rising.0.with") == "[]"  // That release saved none.
  })
}

test "searches from before an upgrade are suggested, after a 503 until they've been counted" {
  with_old_data(() => {
    set_disk_fault(:slow(2s))
    start([])
    expect becomes_true(1m, () => anonymous().get("/healthz").end is :status(200))
    early = editor().get("/suggestions")
    expect early.status() == 503 and early.text_at("error") == "not_ready"

    set_disk_fault(:ok)
    _ = editor().delete("/terms/{"鍋".percent_encode()}")
    wait(30s)
    expect editor().get("/suggestions").json_at("rising")
      == `[{"word":"鍋","sessions":5,"expected":0,"counts_for":[]}]`
  })
}

test "opening the first release's data with a wrong clock erases nothing" {
  with_old_data(() => {
    move_clock(24h * 800)
    start([])
    wait(2m)
    run_after(-800)
    expect rising() == ["鍋 5"] and jumps_logged() == 2
  })
}
