// What the real server erases, and when. No route shows old searches, so these tests put the clock
// back to see which are left.
import server/scenarios { Checkpoint, checkpoint, kill, move_clock, start, wait }
import ./scenes { listed, rising, searches, send, trends, with_hot_pot }

with scenarios

fn with_rising_hot_pot(scene: fn()) {
  with_hot_pot(() => {
    send(searches("鍋", "a", 30))
    expect rising() == ["鍋 30"]
    scene()
  })
}

// Moves the clock, and gives the server time to erase.
fn run_after(day_count: Int) {
  move_clock(24h * day_count)
  wait(2m)
}

fn restart_after(day_count: Int) {
  kill()
  move_clock(24h * day_count)
  start([])
  wait(2m)
}

fn jumps_logged(since: Checkpoint) -> Int {
  since.log_lines().count(line => line.contains("clock jump"))
}

fn lists_are_empty() -> Bool {
  lists = trends()
  ["rising", "seasonal", "fading"].all(list => listed(lists, list).is_empty())
}

test "a clock that's far ahead for two minutes erases nothing, and each jump is logged" {
  with_rising_hot_pot(() => {
    run_after(800)
    run_after(-800)
    expect trends().json_at("rising") == `[{"term":"鍋","kind":"dish","sessions":30,"expected":0}]`
    expect jumps_logged(Checkpoint {}) == 2
  })
}

test "a clock that's far ahead erases on the seventh day, and a restart doesn't hasten that" {
  last_day = each(6, 7)
  with_rising_hot_pot(() => {
    restart_after(800)
    for day in 1..=last_day {
      run_after(1)
      if day == 3 { restart_after(0) }
    }

    run_after(-800 - last_day)
    expect if last_day == 6 { rising() == ["鍋 30"] } else { lists_are_empty() }
  })
}

test "erasing goes on as usual after the clock is put right" {
  set_time_limit(5m)
  with_rising_hot_pot(() => {
    run_after(800)
    run_after(-800)
    expect rising() == ["鍋 30"]

    for _ in 0..211 { run_after(2) }
    run_after(-422)
    expect lists_are_empty()
  })
}
