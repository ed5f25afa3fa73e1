// A slow, plain version of the service, written from README.md. It imports none of the service's
// code and has to stay that way, or a mistake there would be in both.
import json { Json }
import time { Date }

pub data Term { name: Text, kind: Text, spellings: List<Text> = [] }

// `day` is a date's number, so that the day before is one less.
pub data Visit { day: Int, session: Text, phrase: Text }

pub data Model {
  today: Int,
  min_sessions: Int = 5,
  dictionary: List<Term> = [],
  visits: List<Visit> = [],
  dismissed: Set<Text> = Set(),  // in hiragana
}

pub fn date_of(day: Int) -> Date { Date.from_day_number(time.DayNumber(day)) }

// The letters that the tests' phrases use, in hiragana, katakana and half-width katakana.
pub const alphabet: List<[Text; 3]> = [
  ["ぱ", "パ", "ﾊﾟ"],
  ["べ", "ベ", "ﾍﾞ"],
  ["げ", "ゲ", "ｹﾞ"],
  ["あ", "ア", "ｱ"],
  ["い", "イ", "ｲ"],
  ["か", "カ", "ｶ"],
  ["と", "ト", "ﾄ"],
  ["な", "ナ", "ﾅ"],
  ["の", "ノ", "ﾉ"],
  ["ふ", "フ", "ﾌ"],
  ["ま", "マ", "ﾏ"],
  ["ら", "ラ", "ﾗ"],
  ["ん", "ン", "ﾝ"],
]

pub fn in_hiragana(text: Str) -> Text {
  var result: Text = text
  for letter in alphabet {
    result = result.replace(letter[1], letter[0]).replace(letter[2], letter[0])
  }

  result
}

// Each spelling in hiragana, with the name of its term.
fn spellings_of(terms: [Term]) -> List<(Text, Text)> {
  terms.flat_map(term => (term.spellings + [term.name]).map(it => (in_hiragana(it), term.name)))
}

// Returns false, and changes nothing, if another term has one of the spellings.
pub fn Model.define(edit self, term: Term) -> Bool {
  others = @dictionary.filter(it => it.name != term.name)
  taken = spellings_of(others).map(it => it.0)
  if spellings_of([term]).any(it => taken.has(it.0)) { return false }
  @dictionary = others + [term]
  true
}

// The phrase in hiragana, cut into its matches, with their terms' names, and the letters between.
fn pieces_of(phrase: Str, spellings: [(Text, Text)]) -> List<(Text, Text?)> {
  var rest = in_hiragana(phrase), pieces = List<(Text, Text?)>()
  while rest.chars.first() is some(letter) {
    if spellings.filter(it => rest.starts_with(it.0)).max_by(it => it.0.size) is some(longest) {
      pieces.push((longest.0, longest.1))
      rest = rest[longest.0.size..]
    } else {
      pieces.push(("{letter}", none))
      rest = rest[letter.utf8_size()..]
    }
  }

  pieces
}

fn names_in(phrase: Str, spellings: [(Text, Text)]) -> List<Text> {
  pieces_of(phrase, spellings).filter_map(it => copy it.1)
}

// The terms that GET /split should find.
pub fn Model.split(self, phrase: Str) -> List<Text> { names_in(phrase, spellings_of(@dictionary)) }

// The days on which something was searched for, each with a session that did so.
type Sightings = Set<(Int, Text)>

// A term's sessions and everyone's, in a week and in the 28 days before it.
data Week { now: Int, all_now: Int, before: Int, all_before: Int }

fn week_ending(last: Int, term: Sightings, all: Sightings) -> Week {
  Week {
    now: term.count(it => last - 7 < it.0 <= last),
    all_now: all.count(it => last - 7 < it.0 <= last),
    before: term.count(it => last - 35 < it.0 <= last - 7),
    all_before: all.count(it => last - 35 < it.0 <= last - 7),
  }
}

// The square of the standard deviations by which `now` is off, rounded down, if each of the term's
// sessions is as likely to fall in the week as anyone's.
fn Week.surprise(self) -> Int {
  tries = @now + @before
  if tries == 0 or @all_now == 0 or @all_before == 0 { return 0 }
  excess = @now * (@all_now + @all_before) - tries * @all_now
  excess * excess / (tries * @all_now * @all_before)
}

// A numerator and a positive denominator.
type Fraction = (Int, Int)

fn is_at_least(a: Fraction, b: Fraction) -> Bool { a.0 * b.1 >= b.0 * a.1 }
fn times(a: Fraction, b: Fraction) -> Fraction { (a.0 * b.0, a.1 * b.1) }

fn Week.share(self) -> Fraction { (@now, @all_now) }
fn Week.earlier_share(self) -> Fraction { (@before, @all_before) }

fn Week.gain(self) -> Fraction {
  (@now * @all_before - @before * @all_now, @all_now * @all_before)
}

fn Week.repeats(self, then: Week) -> Bool {
  then.surprise() >= 4
    and is_at_least(then.share(), times(then.earlier_share(), (5, 4)))
    and is_at_least(then.gain(), times(@gain(), (1, 2)))
}

pub fn Model.same_date_last_year(self) -> Int {
  Date { year, month, day } = date_of(@today)
  same = Date.of(year - 1, month, day) else Date.of(year - 1, 2, 28) else panic("that's a date")
  same.day_number()
}

// The last day of each week that counts as the same season last year.
fn Model.season(self) -> List<Int> { List.filled_by(29, i => @same_date_last_year() - 14 + i) }

fn Model.has_last_year(self) -> Bool {
  busy_days = Set.of(@visits.map(visit => visit.day))
  var days_without = 0
  for day in @same_date_last_year() - 48..=@same_date_last_year() + 14 {
    days_without = if busy_days.has(day) { 0 } else { days_without + 1 }
    if days_without == 7 { return false }
  }

  true
}

pub data Companion { term: Text, sessions: Int }
pub data Item { term: Text, kind: Text, sessions: Int, expected: Int, companions: List<Companion> }
pub Item is Json { companions as "with" }

pub data Lists is Json {
  from: Date,
  through: Date,
  has_last_year: Bool,
  rising: List<Item>,
  seasonal: List<Item>,
  fading: List<Item>,
}

// The list that these sightings belong in, if any.
fn Model.list_for(self, seen: Sightings, everyone: Sightings) -> Text? {
  week = week_ending(@today, seen, everyone)
  if week.surprise() < 9 { return none }
  if is_at_least(week.share(), times(week.earlier_share(), (3, 2))) {
    is_seasonal = @season().any(last => week.repeats(week_ending(last, seen, everyone)))
    if is_seasonal { "seasonal" } else { "rising" }
  } else if is_at_least(times(week.earlier_share(), (2, 3)), week.share()) {
    "fading"
  } else {
    none
  }
}

fn Model.reaches_minimum(self, seen: Sightings) -> Bool {
  Set.of(seen.filter(it => @today - 7 < it.0 <= @today).map(it => it.1)).size >= @min_sessions
}

fn Week.expected(self) -> Int { (2 * @before * @all_now + @all_before) / (2 * @all_before) }

// Each day and session that has over 100 different phrases.
pub fn Model.scripts(self) -> Set<(Int, Text)> {
  var phrases = Map<(Int, Text), Set<Text>>(), folded = Map<Text, Text>()
  for visit in @visits {
    phrase = folded.get_or_insert_by(visit.phrase, () => in_hiragana(visit.phrase))
    phrases.get_or_insert((visit.day, copy visit.session), Set()).add(phrase)
  }

  Set.of(phrases.keys().filter(key => phrases.get(key) is some(own) and own.size > 100))
}

// The `with` of the term that has this name.
fn Model.companions(
  self,
  name: Text,
  splits: Map<Text, List<Text>>,
  sightings: Map<Text, Sightings>,
  scripts: Set<(Int, Text)>,
) -> List<Companion> {
  var companions = List<Companion>()
  for other in @dictionary {
    seen = sightings.get(other.name) else continue
    if other.name == name or other.kind == "ignored" or not @reaches_minimum(seen) { continue }

    var together = Set<(Int, Text)>()
    for visit in @visits {
      names = splits.get(visit.phrase) else panic("every phrase has been split")
      if @today - 7 < visit.day <= @today and names.has(name) and names.has(other.name) {
        together.add((visit.day, visit.session))
      }
    }

    together = together.difference(scripts)
    if @reaches_minimum(together) {
      companions.push(Companion { term: other.name, sessions: together.size })
    }
  }

  companions.sort_by(it => (-it.sessions, it.term[..]))
  companions.truncate(3)
  companions
}

// What GET /trends should reply.
pub fn Model.lists(self) -> Lists {
  spellings = spellings_of(@dictionary)
  var everyone = Set<(Int, Text)>()
  var sightings = Map<Text, Sightings>()
  var splits = Map<Text, List<Text>>()
  for visit in @visits {
    everyone.add((visit.day, visit.session))
    for name in splits.get_or_insert_by(visit.phrase, () => names_in(visit.phrase, spellings)) {
      sightings.get_or_insert(name, Set()).add((visit.day, visit.session))
    }
  }

  scripts = @scripts()
  var found = List<(Text, Int, Item)>()  // each with its list and its surprise
  for term in @dictionary {
    seen = sightings.get(term.name) else continue
    if term.kind == "ignored" or not @reaches_minimum(seen) { continue }

    list = @list_for(seen, everyone) else continue
    week = week_ending(@today, seen, everyone)
    item = Item {
      term: term.name,
      kind: term.kind,
      sessions: week.now,
      expected: week.expected(),
      companions: @companions(term.name, splits, sightings, scripts),
    }

    found.push((list, week.surprise(), item))
  }

  found.sort_by(it => (-it.1, it.2.term[..]))
  Lists {
    from: date_of(@today - 6),
    through: date_of(@today),
    has_last_year: @has_last_year(),
    rising: found.filter(it => it.0 == "rising").map(it => it.2),
    seasonal: found.filter(it => it.0 == "seasonal").map(it => it.2),
    fading: found.filter(it => it.0 == "fading").map(it => it.2),
  }
}

// Each letter is marked with the match that it's in, and a word is kept unless its letters all have
// the same mark.
fn words_in(phrase: Str, spellings: [(Text, Text)]) -> List<Text> {
  var letters = List<(Char, Int?)>()
  for number, (text, name) in pieces_of(phrase, spellings) {
    for letter in text.chars { letters.push((letter, name.map(_ => number))) }
  }

  var words = List<Text>()
  for word in letters.split_where(it => it.0 == ' ') {
    if word.any(it => it.1 is none or it.1 != word[0].1) {
      words.push(word.map(it => "{it.0}").join(""))
    }
  }

  words
}

pub data Suggestion { word: Text, sessions: Int, expected: Int?, counts_for: List<Text> }

pub data Suggestions is Json {
  from: Date,
  through: Date,
  has_last_year: Bool,
  rising: List<Suggestion>,
  seasonal: List<Suggestion>,
  common: List<Suggestion>,
}

pub fn Model.may_suggest(self, word: Str) -> Bool {
  path = "/{word}/".replace("\\", "/").replace(";", "/")
  word.char_count() <= 64
    and not (path.contains("/./") or path.contains("/../") or word == "\u{fffd}")
    and not @dismissed.has(word)
    and spellings_of(@dictionary).all(it => it.0 != word)
}

// What GET /suggestions should reply.
pub fn Model.suggestions(self) -> Suggestions {
  spellings = spellings_of(@dictionary)
  everyone = Set.of(@visits.map(visit => (visit.day, copy visit.session)))
  var sightings = Map<Text, Sightings>(), splits = Map<Text, List<Text>>()
  scripts = @scripts()
  for visit in @visits {
    if scripts.has((visit.day, visit.session)) { continue }
    for word in splits.get_or_insert_by(visit.phrase, () => words_in(visit.phrase, spellings)) {
      sightings.get_or_insert(word, Set()).add((visit.day, visit.session))
    }
  }

  var found = List<(Text, Int, Suggestion)>()  // each with its list and what that's ordered by
  for word, seen in sightings {
    if not (@may_suggest(word) and @reaches_minimum(seen)) { continue }

    names = Set.of(names_in(word, spellings)).keys()
    counts_for =
      names.filter(name => @dictionary.any(it => it.name == name and it.kind != "ignored"))
    week = week_ending(@today, seen, everyone)
    item = Suggestion { word, sessions: week.now, expected: none, counts_for }
    found.push(
      if @list_for(seen, everyone) is some(list) and list != "fading" {
        (list, week.surprise(), Suggestion { ..item, expected: week.expected() })
      } else {
        ("common", week.now, item)
      }
    )
  }

  found.sort_by(it => (-it.1, it.2.word[..]))
  Suggestions {
    from: date_of(@today - 6),
    through: date_of(@today),
    has_last_year: @has_last_year(),
    rising: first_100(found, "rising"),
    seasonal: first_100(found, "seasonal"),
    common: first_100(found, "common"),
  }
}

fn first_100(found: [(Text, Int, Suggestion)], list: Str) -> List<Suggestion> {
  found.filter(it => it.0 == list).first_items(100).map(it => copy it.2)
}
