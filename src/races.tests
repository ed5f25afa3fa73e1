// Requests at the same time. Each scene is as small as it can be, so that many orders are tried.
import tasks
import server/scenarios { becomes_true, move_clock, set_disk_fault, wait }
import ./scenes {
  dismiss, editor, jumps_logged, listed, put_term, rising, searches, send, suggested, suggested_now,
  term_path, trends, trends_now, with_server,
}

with scenarios

// The earlier weeks have just enough sessions for five in this one to be a rise.
fn with_quiet_site(scene: fn()) {
  with_server(() => {
    _ = put_term("鍋")
    send(searches("簡単", "other", 9, days_ago: 14))
    scene()
  })
}

test "two posts at once count a session that's in both just once" {
  with_quiet_site(() => {
    simulate(only: [], () => {
      _ = tasks.all(() => send(searches("鍋", "a", 5)), () => send(searches("鍋 簡単", "a", 6)))
    })

    expect rising() == ["鍋 6"]
  })
}

test "a post is counted under a spelling that's added at the same time" {
  with_quiet_site(() => {
    simulate(only: [], () => {
      _ = tasks.all(
        () => send(searches("ナベ", "a", 5)),
        () => put_term("鍋", spellings: ["なべ"]).status(),
      )
    })

    expect rising() == ["鍋 5"]
  })
}

test "two posts at once just after the clock jumps log it once" {
  with_quiet_site(() => {
    move_clock(24h * 3)
    simulate(only: [], () => {
      _ = tasks.all(() => send(searches("鍋", "a", 5)), () => send(searches("鍋", "b", 1)))
    })

    expect rising() == ["鍋 6"] and jumps_logged() == 1
  })
}

// Each choice of who starts first gets its own orders.
test "posts and edits at the same time are all counted, once" {
  (first, step) = (each(0..3), each(1, 2))
  with_quiet_site(() => {
    simulate(only: [], () => {
      _ = tasks.map_index(3, i => match (first + i * step) % 3 {
        0 => send(searches("鍋", "a", 5))
        1 => send(searches("ナベ", "a", 7))
        else => _ = put_term("鍋", spellings: ["なべ"])
      })
    })

    expect rising() == ["鍋 7"]
  })
}

// On a slow disk, the second change and the reads fall before, during and after the first's
// recount.
test "a change during a recount isn't missed, and the public only sees whole lists" {
  (edits_first, delay) = (each(true, false), 100ms * each(0..16))
  with_quiet_site(() => {
    send(searches("簡単", "more", 40, days_ago: 14))
    send(searches("鍋", "a", 5) + searches("ナベ", "b", 2))
    expect rising() == ["鍋 5"]

    set_disk_fault(:slow(300ms))
    (_, _, seen) = tasks.all(
      () => {
        if edits_first { wait(delay) }
        send(searches("鍋", "c", 1) + searches("ナベ", "d", 4))
      },
      () => {
        if not edits_first { wait(delay) }
        put_term("鍋", spellings: ["なべ"])
      },
      () => List.filled_by(20, _ => {
        wait(200ms)
        listed(trends_now(), "rising")
      }),
    )

    // These are the counts with neither change, with one of them and with both.
    between = if edits_first { "鍋 7" } else { "鍋 6" }
    expect seen.all(list => list == ["鍋 5"] or list == [between] or list == ["鍋 12"])
    expect becomes_true(30s, () => rising() == ["鍋 12"])
  })
}

// On a slow disk, the editor acts before, during and after the recount that the post sets off.
test "a recount that's under way doesn't bring back a word that an editor has dealt with" {
  (dismisses, delay) = (each(true, false), 200ms * each(0..10))
  with_quiet_site(() => {
    send(searches("おでん 湯豆腐", "a", 5))
    wait(2s)
    set_disk_fault(:slow(300ms))
    _ = tasks.all(
      () => send(searches("おでん 湯豆腐", "b", 1)),
      () => {
        wait(delay)
        expect (if dismisses { dismiss("オデン") } else { put_term("オデン") }).status() < 300
        for _ in 0..20 {
          expect not suggested_now().contains("おでん")
          wait(200ms)
        }
      },
    )

    expect becomes_true(30s, () => {
      suggested_now().json_at("rising")
        == `[{"word":"湯豆腐","sessions":6,"expected":0,"counts_for":[]}]`
    })
  })
}

test "a post, an edit and a dismissal at the same time all reach the suggestions" {
  with_quiet_site(() => {
    simulate(only: [], () => {
      _ = tasks.all(
        () => send(searches("おでん 湯豆腐", "a", 5)),
        () => put_term("豆腐").status(),
        () => dismiss("おでん").status(),
      )
    })

    expect suggested().json_at("rising")
      == `[{"word":"湯豆腐","sessions":5,"expected":0,"counts_for":["豆腐"]}]`
  })
}

// On a slow disk, the editor acts before, during and after the recount that the post sets off.
test "a recount that's under way doesn't bring a withdrawn term back into `with`" {
  (removes, delay) = (each(true, false), 200ms * each(0..10))
  with_quiet_site(() => {
    for name in ["豆腐", "白菜"] { _ = put_term(name) }
    send(searches("鍋 豆腐 白菜", "a", 5))
    expect trends().contains("豆腐")

    set_disk_fault(:slow(300ms))
    _ = tasks.all(
      () => send(searches("鍋 豆腐 白菜", "b", 1)),
      () => {
        wait(delay)
        path = term_path("豆腐")
        reply = if removes {
          editor().delete(path)
        } else {
          editor().put(path, `{"kind":"ignored"}`)
        }

        expect reply.status() < 300
        for _ in 0..20 {
          expect not trends_now().contains("豆腐")
          wait(200ms)
        }
      },
    )

    expect becomes_true(30s, () => listed(trends(), "rising.0.with") == ["鍋 6"])
  })
}
