import ./days
import ./tally { Tally }

const today = Date { year: 2027, month: 2, day: 3 }
const min_sessions = 5

// Each day has the same 1,000 sessions, and `fans` says how many of them search for a word.
fn count(words: Set<Text>, dates: [Date], fans: fn(Str, Int) -> Size) -> List<Frozen<DayCounts>> {
  dates.map(day => {
    sizes = words.map(word => fans(word, time.days_between(day, today)))
    var tally = Tally(day, words.size, min_sessions)
    var ids = List.filled_by(words.size, id => Size(id))
    for session in 0..1000 {
      ids.retain(id => session < sizes[id])
      tally.add(session.zero_pad(3), ids)
    }

    Frozen.of(tally.finish())
  })
}

// `fans` is given a word and how many days ago it is.
fn shortlist_of(listed: List<Text>, fans: fn(Str, Int) -> Size) -> Shortlist {
  words = Set.of(listed)
  recent = count(words, days.recent_days(today), fans)
  risen = risen_among(words, recent)
  history = History { recent, season: count(risen, days.season_days(today), fans) }
  compile(today, WordCounts { words, risen, history }, Vocabulary(), min_sessions)
}

fn Shortlist.words(self, group: Group) -> List<Text> {
  @in_group(group, proof_only(min_sessions)).map(it => copy it.word)
}

test "rising words go by surprise, common ones by sessions, and ties by word" {
  shortlist = shortlist_of(
    ["busy", "new b", "new a", "few b", "few a", "faded", "steady"],
    (word, ago) => {
      (now, before) = match word {
        "busy" => (90, 60)
        "new a" | "new b" => (20, 0)
        "few a" | "few b" => (6, 6)
        "faded" => (10, 50)
        else => (200, 200)
      }

      Size(if ago < 7 { now } else { before })
    },
  )

  expect shortlist.words(:rising) == ["new a", "new b", "busy"]
  expect shortlist.words(:common) == ["steady", "faded", "few a", "few b"]
  expect shortlist.in_group(:rising, proof_only(min_sessions)).map(it => (it.sessions, it.expected))
    == [(140, some(0)), (140, some(0)), (630, some(420))]
}

// The steady word comes first, so the others have different IDs in the season.
test "a word is seasonal by its own counts last year" {
  shortlist = shortlist_of(["steady", "new", "yearly"], (word, ago) => {
    if word == "steady" or ago == 0 or (word == "yearly" and ago == 365) { 30 } else { 0 }
  })

  expect shortlist.words(:rising) == ["new"] and shortlist.words(:seasonal) == ["yearly"]
}

test "a word below the minimum takes no place in a full list" {
  group = each(Group.rising, :common)
  words = List.filled_by(102, i => "w{i.zero_pad(3)}")
  shortlist = shortlist_of(words, (word, ago) => {
    if ago >= 7 and group is :rising {
      0
    } else if word == "w000" {
      4
    } else if ago % 7 == 0 {
      5
    } else {
      0
    }
  })

  for other in Group.all {
    expect shortlist.words(other)[..] == if other == group { words[1..101] } else { [] }
  }
}
