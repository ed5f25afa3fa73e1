// What the real server erases, and when. No route shows old searches, so these tests put the clock
// back to see which are left.
import random { Rng }
import sim
import server/scenarios { kill, move_clock, start, wait }
import ./scenes {
  jumps_logged, listed, pick, rising, run_after, searches, send, send_traffic, shown_terms, trends,
  with_hot_pot, with_rising_hot_pot,
}

with scenarios

fn restart_after(day_count: Int) {
  kill()
  move_clock(24h * day_count)
  start([])
  wait(2m)
}

fn lists_are_empty() -> Bool { shown_terms(trends()).is_empty() }

test "a clock that's far ahead for two minutes erases nothing, and each jump is logged" {
  with_rising_hot_pot(() => {
    run_after(800)
    run_after(-800)
    expect trends().json_at("rising")
      == `[{"term":"鍋","kind":"dish","sessions":30,"expected":0,"with":[]}]`
    expect jumps_logged() == 2
  })
}

test "a clock that's far ahead erases on the seventh day, and a restart doesn't hasten that" {
  last_day = each(6, 7)
  with_rising_hot_pot(() => {
    restart_after(800)
    for day in 1..=last_day {
      run_after(1)
      if day == 3 { restart_after(0) }
    }

    run_after(-800 - last_day)
    expect if last_day == 6 { rising() == ["鍋 30"] } else { lists_are_empty() }
  })
}

test "erasing goes on as usual after the clock is put right" {
  set_time_limit(5m)
  with_rising_hot_pot(() => {
    run_after(800)
    run_after(-800)
    expect rising() == ["鍋 30"]

    for _ in 0..211 { run_after(2) }
    run_after(-422)
    expect lists_are_empty()
  })
}

test "a wrong clock that's put right within six days costs no search that the lists need" (
  seed: sim.Seed,
) {
  var rng = random.new(seed)
  with_hot_pot(() => {
    send_traffic(days_ago: 365)
    send(searches("鍋", "a", 30) + searches("鍋", "b", 30, days_ago: 365))
    before = trends().body
    expect listed(trends(), "seasonal") == ["鍋 30"]

    // `error` is how far the clock is ahead. It may be set wrong again before it's put right.
    var error = 0, days_passed = 0
    for _ in 0..8 {
      passed = rng.between(0, min(3, 6 - days_passed))
      new_error = if rng.chance(0.6) and error != 0 { error } else { draw_error(edit rng) }
      pass(passed + new_error - error, is_stopped: rng.chance(0.3))
      error = new_error
      days_passed += passed
    }

    pass(-error, is_stopped: rng.chance(0.3))
    run_after(-days_passed)
    expect trends().body == before
  })
}

fn draw_error(edit rng: Rng) -> Int { pick(edit rng, [-800, -3, 3, 60, 420, 800, 9000]) }

fn pass(day_count: Int, is_stopped: Bool) {
  if is_stopped { restart_after(day_count) } else { run_after(day_count) }
}

// README.md's rule, in days from the scene's start.
data Eraser { today: Int = 0, jumps: List<Int> = [], oldest_left: Int = -420 }

fn Eraser.pass(edit self, day_count: Int) {
  @today += day_count
  if day_count.abs() > 2 { @jumps.push(@today) }
  if @jumps.last() is some(jump) and @today < jump + 7 { return }
  @oldest_left = max(@oldest_left, @today - 420)
}

// 鍋 has ten sessions on each day of the first week, so its count tells which days are left. The
// clock wanders around the dates on which they're due to be erased.
test "whatever the clock does, just the right days are erased and each jump is logged" (
  seed: sim.Seed,
) {
  var rng = random.new(seed), eraser = Eraser {}
  steps = [rng.between(404, 414)]
    + List.filled_by(9, _ => pick(edit rng, [-3, -2, 0, 1, 1, 1, 2, 2, 2, 2, 2, 2, 2, 3]))
  with_hot_pot(() => {
    for days_ago in 0..7 { send(searches("鍋", "a", 10, days_ago)) }
    for step in steps {
      pass(step, is_stopped: rng.chance(0.3))
      eraser.pass(step)
    }

    expect jumps_logged() == eraser.jumps.size
    run_after(-eraser.today)
    send(searches("簡単", "again", 900, days_ago: 14))
    days_left = (1 - eraser.oldest_left).clamp(0, 7)
    expect rising() == if days_left == 0 { [] } else { ["鍋 {10 * days_left}"] }
  })
}
