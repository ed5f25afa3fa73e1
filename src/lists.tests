import ./days
import ./tally { Tally }

const today = Date { year: 2027, month: 2, day: 3 }
const min_sessions = 5

fn sessions_on(day: Date, count: Size) -> List<Text> {
  List.filled_by(count, i => "{day}/{i.zero_pad(4)}")
}

const others: List<Text> = List.filled_by(1000, i => "other/{i.zero_pad(4)}")

// `searchers` gives the sessions that search for a term on a day. Others make the day's traffic up
// to 1,000.
fn edition_of(entries: [Entry], searchers: fn(TermId, Date) -> List<Text>) -> Edition {
  var counted = List<Frozen<DayCounts>>()
  for day in days.recent_days(today) + days.season_days(today) {
    var searches = List<(Text, TermId)>(), tally = Tally(day, entries.size, min_sessions, true)
    for id in 0..entries.size {
      for session in searchers(id, day) { searches.push((session, id)) }
    }

    for (session, id) in searches.sorted() { tally.add(session, [id]) }
    for other in others[tally.finish().all..] { tally.add(other, []) }
    counted.push(Frozen.of(tally.finish()))
  }

  compile_days(entries, counted)
}

fn compile_days(entries: [Entry], counted: [Frozen<DayCounts>]) -> Edition {
  history = History { recent: copy counted[..35], season: copy counted[35..] }
  compile(today, entries, history, min_sessions)
}

fn dishes(names: [Str]) -> List<Entry> { names.map(name => Entry { name, kind: :dish }) }

fn Edition.names(self, list: Trend) -> List<Text> {
  @public_list(list, min_sessions).map(listing => copy listing.term)
}

fn ago(day: Date) -> Int { time.days_between(day, today) }

test "each list has the most surprising first, and ties by name" {
  lists = edition_of(dishes(["small", "tie b", "tie a", "large", "steady", "going"]), (id, day) => {
    sessions_on(day, if ago(day) < 7 { [25, 40, 40, 90, 10, 2][id] } else { 10 })
  })

  expect lists.names(:rising) == ["large", "tie a", "tie b", "small"]
  expect lists.names(:fading) == ["going"] and lists.names(:seasonal).is_empty()

  top = lists.public_list(:rising, min_sessions)[0]
  expect top.sessions == 630 and top.expected == 70
}

// Returns whether a peak today is seasonal, if last year's was this many days after the same date.
fn is_seasonal_with_shift(shift: Int) -> Bool {
  lists = edition_of(dishes(["恵方巻"]), (_, day) => {
    sessions_on(day, if ago(day) == 0 or ago(day) == 365 - shift { 200 } else { 3 })
  })

  expect lists.names(:rising).size + lists.names(:seasonal).size == 1
  lists.names(:seasonal).size == 1
}

expect is_seasonal_with_shift(each(-20, -7, 0, 14))
expect not is_seasonal_with_shift(each(-21, 15, 100))

// The gap begins on each day of the season in turn, and on those just outside it.
test "a week without searches anywhere in last year's season clears has_last_year" {
  (first, length) = (each(-7..64), each(6, 7))
  counted = (days.recent_days(today) + days.season_days(today)).map(day => {
    var tally = Tally(day, 0, min_sessions)
    if not (first <= 365 + 48 - ago(day) < first + length) { tally.add("s1", []) }
    Frozen.of(tally.finish())
  })

  lists = compile_days([], counted)
  expect lists.has_last_year == (length == 6 or first < 0 or first + length > 63)
}

test "the minimum is of different sessions in the week" {
  lists = edition_of(
    dishes(["four regulars", "five once each", "five, one too early"]),
    (id, day) => {
      match id {
        0 => if ago(day) < 7 { sessions_on(today, 4) } else { [] }
        1 => sessions_on(day, if ago(day) < 5 { 1 } else { 0 })
        else => if ago(day) < 7 {
          sessions_on(today, 4)
        } else {
          sessions_on(day, if ago(day) == 7 { 1 } else { 0 })
        }
      }
    },
  )

  expect lists.names(:rising) == ["five once each"]
}

test "a term that has fallen below the minimum isn't shown as fading" {
  lists = edition_of(dishes(["four", "five"]), (id, day) => {
    if ago(day) < 7 { sessions_on(today, 4 + id) } else { sessions_on(day, 50) }
  })

  expect lists.names(:fading) == ["five"]
}

test "an ignored term isn't listed" {
  lists = edition_of([Entry { name: "フライパン", kind: :ignored }], (_, day) => {
    sessions_on(day, if ago(day) < 7 { 50 } else { 0 })
  })

  expect lists.names(each(Trend.all)).is_empty()
}

// Each search is how many days ago it was made, by how many sessions, and for which terms. The
// same sessions come back on every day. Returns the companions of the first term.
fn companions_of_first(entries: [Entry], searches: [(Int, Size, List<TermId>)]) -> List<Text> {
  counted = (days.recent_days(today) + days.season_days(today)).map(day => {
    var tally = Tally(day, entries.size, min_sessions, keeps_pairs: true)
    for i, session in others[..100] {
      tally.add(session, [])
      for (days_ago, sessions, terms) in searches {
        if days_ago == ago(day) and i < sessions { tally.add(session, terms) }
      }
    }

    Frozen.of(tally.finish())
  })

  listings = compile_days(entries, counted).public_list(:rising, min_sessions)
  first = listings.first_where(it => it.term == entries[0].name) else panic("it has risen")
  first.companions.map(it => "{it.term} {it.sessions}")
}

test "a listing has the three terms that were with it most in the week, and ties by name" {
  found = companions_of_first(dishes(["listed", "tie c", "tie b", "tie a", "daily", "too early"]), [
    (0, 8, [1, 0, 2, 3]),
    (0, 5, [0, 4]),
    (6, 5, [4, 0]),
    (7, 9, [0, 5]),
    (0, 20, [5]),
  ])

  expect found == ["daily 10", "tie a 8", "tie b 8"]
}

test "a term that's ignored, or whose pair is below the minimum, takes none of the three places" {
  entries =
    dishes(["listed", "four regulars", "a", "b", "c"]) + [Entry { name: "pan", kind: :ignored }]
  found = companions_of_first(entries, [
    (0, 20, [0, 5]),
    (0, 4, [0, 1]),
    (1, 4, [0, 1]),
    (2, 20, [1]),
    (0, 5, [0, 2, 3, 4]),
  ])

  expect found == ["a 5", "b 5", "c 5"]
}
