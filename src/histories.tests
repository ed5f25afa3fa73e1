// Draws a site's history, and checks the server's whole reply against model.tests.
import json
import random { Rng }
import sim
import time { Date }
import server/scenarios { kill, move_clock, start, wait }
import ./model { Model, Term, Visit }
import ./scenes {
  add_terms, dismiss, editor, once_ready, pick, put_term, replies_after_restart, send, suggested,
  suggested_now, term_path, trends, trends_now, undismiss, with_server,
}
import ./search { Search, SessionId }

with scenarios

// Some of these are inside others, and the last two clash with earlier ones.
const terms: List<Term> = [
  Term { name: "トマト", kind: "ingredient" },
  Term { name: "鍋", kind: "dish", spellings: ["なべ"] },
  Term { name: "トマト鍋", kind: "dish", spellings: ["とまとなべ"] },
  Term { name: "唐揚げ", kind: "dish", spellings: ["からあげ", "から揚げ"] },
  Term { name: "パン", kind: "ingredient" },
  Term { name: "フライパン", kind: "ignored" },
  Term { name: "鍋", kind: "ingredient" },
  Term { name: "ナベ", kind: "dish", spellings: ["土鍋"] },
]

const phrases: List<Text> = [
  "トマト", "とまと鍋", "ﾄﾏﾄ ナベ", "土鍋", "なべのパン", "唐揚げ", "カラアゲとから揚げ", "ﾊﾟﾝ",
  "フライパンのからあげ",
]

// The days on each side of the ends of the week, and of the weeks before it.
const edge_days = [0, 0, 0, 1, 3, 6, 6, 6, 7, 34, 35]

// There are few sessions, so the same ones come back on other days and for other phrases.
fn burst(edit rng: Rng, day: Int, phrase: Str, most: Size) -> List<Visit> {
  first = rng.below(12)
  List.filled_by(Size(rng.between(1, most)), i => Visit { day, session: "s{first + i}", phrase })
}

// Last year repeats some of this year's bursts, near the same date or just outside the season.
fn draw_visits(edit rng: Rng, today: Int) -> List<Visit> {
  year_ago = today - 365 - pick(edit rng, [-16, -15, -14, -13, 0, 13, 14, 15, 19, 20, 21])
  var visits = List<Visit>()
  for last_day in [today, year_ago] {
    for ago in [rng.below(7), rng.between(7, 34), rng.between(7, 34)] {
      visits += burst(edit rng, last_day - ago, "簡単", 40)
    }
  }

  for _ in 0..8 {
    (ago, phrase) = (pick(edit rng, edge_days), pick(edit rng, phrases))
    visits += burst(edit rng, today - ago, phrase, 24)
    if rng.chance(0.5) {
      visits += burst(edit rng, max(year_ago - ago, today - 420), phrase, 24)
    }
  }

  // A favorite that has faded.
  phrase = pick(edit rng, phrases)
  for ago in [7, 21, 34] { visits += burst(edit rng, today - ago, phrase, 36) }
  visits + burst(edit rng, today - rng.below(7), phrase, 8)
}

// Half of the histories end around a leap day or a new year.
fn draw_day(edit rng: Rng) -> Int {
  first = Date { year: 2028, month: 2, day: 29 }.day_number()
  first + if rng.chance(0.5) { pick(edit rng, [-59, -1, 0, 1, 365, 366]) } else { rng.below(1461) }
}

fn draw_site(edit rng: Rng) -> Model {
  today = draw_day(edit rng)
  var site = Model { today, dictionary: terms[..6], visits: draw_visits(edit rng, today) }
  if rng.chance(0.7) {
    site.visits += draw_trickle(edit rng, site.same_date_last_year())
  }

  site
}

// A search every few days, from around the start of last year's season to around its end. Most gaps
// are just short of a week, and a few are a whole one.
fn draw_trickle(edit rng: Rng, same_date: Int) -> List<Visit> {
  var visits = List<Visit>(), day = same_date - 48 + pick(edit rng, [-1, 0, 5, 6, 7])
  while day <= same_date + 15 {
    visits += burst(edit rng, day, "簡単", 1)
    day += if rng.chance(0.1) { 8 } else { pick(edit rng, [1, 6, 7, 7]) }
  }

  visits
}

fn noon(day: Int) -> Moment { model.date_of(day).start_of_day() + 3h }  // in Japan

fn post_visits(visits: [Visit]) {
  for batch in visits.chunks(1000) {
    send(batch.map(it => Search {
      session: SessionId(it.session),
      phrase: it.phrase,
      at: noon(it.day),
    }))
  }
}

// Starts a server that has the site's date, dictionary and searches.
fn with_site(site: Model, scene: fn()) {
  with_server(() => {
    move_clock(noon(site.today) - Clock.now())
    add_terms(site.dictionary)
    post_visits(site.visits)
    scene()
  })
}

// Makes one change, both to the server and to the model.
fn change(edit rng: Rng, edit site: Model) {
  match rng.below(5) {
    0 => {
      day = site.today - pick(edit rng, edge_days) - pick(edit rng, [0, 365])
      visits = burst(edit rng, day, pick(edit rng, phrases), 24)
      post_visits(visits)
      site.visits += visits
    }
    1 => {
      term = pick(edit rng, terms)
      expect (put_term(term.name, term.kind, term.spellings).status() != 409) == site.define(term)
    }
    2 => {
      name = pick(edit rng, terms).name
      _ = editor().delete(term_path(name))
      site.dictionary.retain(term => term.name != name)
    }
    3 => {
      site.today += pick(edit rng, [1, 1, 6, 7])
      move_clock(noon(site.today) - Clock.now())
    }
    else => {
      site.min_sessions = rng.between(1, 24)
      kill()
      start(["MIN_SESSIONS={site.min_sessions}"])
    }
  }
}

test "the whole reply is the model's, as searches, edits, days and restarts go by" (
  seed: sim.Seed,
) {
  var rng = random.new(seed)
  var site = draw_site(edit rng)
  with_site(copy site, () => {
    expect trends().body == json.encode(site.lists())
    for _ in 0..4 {
      change(edit rng, edit site)
      expect trends().body == json.encode(site.lists())
    }
  })
}

// Empty lists would agree with any model.
test "the drawn histories fill every list, and have terms that only the minimum hides" {
  var shown = List<model.Lists>(), hidden = 0
  for seed in 0..32 {
    var rng = random.new(u64(seed))
    site = draw_site(edit rng)
    shown.push(site.lists())
    if Model { ..site, min_sessions: 1 }.lists() != site.lists() { hidden += 1 }
  }

  expect shown.count(it => it.rising.size > 1) >= 4 and hidden >= 4
  expect shown.count(it => it.seasonal.size > 0) >= 4 and shown.count(it => it.fading.size > 0) >= 4
  expect 8 <= shown.count(it => it.has_last_year) <= 24
}

// Each burst gets a phrase that joins up to three of the usual ones. A few sessions also search for
// 河豚 every day, so that it has large pairs whether or not it reaches the minimum. Many search for
// 蟹, but only some of six sessions put it with other terms, on any days.
fn draw_mixed_site(edit rng: Rng) -> Model {
  var site = draw_site(edit rng)
  mixed = phrases.map(_ => rng.sample(phrases, Size(rng.between(1, 3))).join(" "))
  for edit visit in site.visits {
    visit.phrase = mixed[phrases.find(visit.phrase) else continue]
  }

  site.dictionary.push(Term { name: "河豚", kind: "ingredient" })
  fans = burst(edit rng, site.today, "河豚 {pick(edit rng, mixed)}", 5)
  for ago in 0..7 {
    site.visits += fans.map(visit => Visit { ..visit, day: site.today - ago })
  }

  site.dictionary.push(Term { name: "蟹", kind: "ingredient" })
  site.visits += List.filled_by(40, i => Visit { day: site.today, session: "s{i}", phrase: "蟹" })
  for _ in 0..14 {
    site.visits.push(Visit {
      day: site.today - pick(edit rng, edge_days),
      session: "s{rng.below(6)}",
      phrase: "蟹 {pick(edit rng, mixed)}",
    })
  }

  site
}

fn items_of(lists: model.Lists) -> List<model.Item> { lists.rising + lists.seasonal + lists.fading }

test "`with` is the model's after a recount, and harmless before it" (seed: sim.Seed) {
  set_time_limit(120s)
  var rng = random.new(seed)
  var site = draw_mixed_site(edit rng)
  with_site(copy site, () => {
    for _ in 0..4 {
      expect trends().body == json.encode(site.lists())

      minimum = site.min_sessions
      change(edit rng, edit site)
      next = trends_now()
      if site.min_sessions > minimum and next.status() == 503 { continue }
      for item in items_of(json.decode<model.Lists>(next.body)) {
        for other in item.companions {
          expect other.term != item.term and 1 <= other.sessions <= item.sessions
          expect site.dictionary.any(it => it.name == other.term and it.kind != "ignored")
        }
      }
    }
  })
}

test "the drawn histories fill `with`, and have terms that the minimum keeps out of it" {
  var full = 0, hidden = 0
  for seed in 0..32 {
    var rng = random.new(u64(seed))
    site = draw_mixed_site(edit rng)
    shown = items_of(site.lists())
    if shown.any(it => it.companions.size == 3) { full += 1 }

    unhidden = items_of(Model { ..site, min_sessions: 1 }.lists())
    if shown.any(it => not unhidden.has(it)) { hidden += 1 }
  }

  expect full >= 8 and hidden >= 4
}

test "the drawn histories have pairs of many sessions on each side of the minimum" {
  var shown = 0, hidden = 0
  for seed in 0..32 {
    var rng = random.new(u64(seed))
    site = draw_mixed_site(edit rng)
    crab = items_of(site.lists()).first_where(it => it.term == "蟹") else continue
    if not crab.companions.is_empty() { shown += 1 }

    unhidden = items_of(Model { ..site, min_sessions: 1 }.lists()).filter(it => it.term == "蟹")
    if unhidden[0].companions.any(it => it.sessions >= 5 and not crab.companions.has(it)) {
      hidden += 1
    }
  }

  expect shown >= 8 and hidden >= 8
}

// With these, a match can take in a whole word, a part of one, or several.
const spaced_terms: List<Term> = [
  Term { name: "トマト ナベ", kind: "dish", spellings: ["鍋 の パン"] },
  Term { name: "の パ", kind: "ignored" },
]

const typed_words: List<Text> = [
  "トマト", "ﾅﾍﾞ", "なべのパン", "鍋", "の", "パン", "フライパンの鍋鍋", "簡単",
]

// Each phrase is replaced by a few words, which often run into one of the spaced terms.
fn draw_wordy_site(edit rng: Rng) -> Model {
  var site = draw_site(edit rng)
  site.dictionary += spaced_terms
  pieces = typed_words + ["トマト なべ", "鍋 の パン"]
  wordy =
    phrases.map(_ => List.filled_by(Size(rng.between(1, 3)), _ => pick(edit rng, pieces)).join(" "))
  for edit visit in site.visits {
    visit.phrase = wordy[phrases.find(visit.phrase) else continue]
  }

  site
}

// Dismisses a word, or undoes that, both on the server and in the model.
fn toggle(word: Str, edit site: Model) {
  folded = model.in_hiragana(word)
  reply = if site.dismissed.swap_remove(folded) {
    undismiss(word)
  } else {
    site.dismissed.add(folded)
    dismiss(word)
  }

  expect reply.status() == 204
}

// The model's public lists don't look at what's dismissed.
test "the suggestions are the model's, and dismissing leaves the public lists alone" (
  seed: sim.Seed,
) {
  set_time_limit(120s)
  var rng = random.new(seed)
  var site = draw_wordy_site(edit rng)
  with_site(copy site, () => {
    for _ in 0..5 {
      expect trends().body == json.encode(site.lists())
      expect suggested_now().body == json.encode(site.suggestions())

      minimum = site.min_sessions
      change(edit rng, edit site)
      if rng.chance(0.5) { toggle(pick(edit rng, typed_words), edit site) }
      reply = suggested_now()
      if site.min_sessions > minimum and reply.status() == 503 { continue }
      next = json.decode<model.Suggestions>(reply.body)
      for item in next.rising + next.seasonal + next.common { expect site.may_suggest(item.word) }
    }
  })
}

test "the drawn histories fill every list of suggestions, and have words that the minimum hides" {
  var shown = List<model.Suggestions>(), hidden = 0
  for seed in 0..32 {
    var rng = random.new(u64(seed))
    site = draw_wordy_site(edit rng)
    shown.push(site.suggestions())
    if Model { ..site, min_sessions: 1 }.suggestions() != site.suggestions() { hidden += 1 }
  }

  expect shown.count(it => it.rising.size > 1) >= 4 and shown.count(it => it.common.size > 1) >= 4
  expect shown.count(it => it.seasonal.size > 0) >= 4 and hidden >= 4
}

fn Model.reply_to(self, path: Str) -> Text {
  if path == "/trends" { json.encode(@lists()) } else { json.encode(@suggestions()) }
}

test "every 200 is the model's after the minimum is raised, and otherwise none is held back" (
  seed: sim.Seed,
) {
  set_time_limit(120s)
  var rng = random.new(seed)
  var site = draw_mixed_site(edit rng)
  with_site(copy site, () => {
    wait(2s)
    for _ in 0..3 {
      (path, before) = (pick(edit rng, ["/trends", "/suggestions"]), site.min_sessions)
      site.min_sessions = max(1, before + pick(edit rng, [-4, -1, 0, 1, 2, 12]))
      (replies, wanted) = (replies_after_restart(site.min_sessions, path), site.reply_to(path))
      if site.min_sessions <= before { expect replies.all(it => it.status() == 200) }
      if site.min_sessions >= before { expect once_ready(replies).all(it => it.body == wanted) }
      expect editor().get(path).body == wanted
    }
  })
}

// Has the session of one of the visits search for more that day, until it has about 100 different
// phrases or far more. They sort before and after its others, and some are typed in two scripts.
fn draw_padding(edit rng: Rng, site: Model) -> List<Visit> {
  in_week = site.visits.filter(it => it.day > site.today - 7 and it.phrase.has(' '))
  chosen = pick(edit rng, if in_week.is_empty() or rng.chance(0.3) { site.visits } else { in_week })
  own = site.visits.filter(it => it.day == chosen.day and it.session == chosen.session)
  var padding = List<Visit>()
  for i in Set.of(own.map(it => model.in_hiragana(it.phrase))).size..pick(edit rng, [
    100, 101, 250,
  ]) {
    start = pick(edit rng, ["x", "𩸽"])
    padding.push(Visit { ..chosen, phrase: "{start}{i}か" })
    if rng.chance(0.1) { padding.push(Visit { ..chosen, phrase: "{start}{i}カ" }) }
  }

  padding
}

test "a session with over 100 phrases in a day counts as the model says" (seed: sim.Seed) {
  set_time_limit(120s)
  var rng = random.new(seed)
  var site = draw_mixed_site(edit rng)
  with_site(copy site, () => {
    for _ in 0..2 {
      wait(2s)  // The day is counted before the session goes on, too.
      for _ in 0..2 {
        padding = draw_padding(edit rng, site)
        post_visits(padding)
        site.visits += padding
      }

      expect trends().body == json.encode(site.lists())
      expect suggested_now().body == json.encode(site.suggestions())
    }
  })
}

// These take from one to four bytes, and there are few of them, so that spellings overlap.
const letters: List<Text> = ["a", "é", "カ", "か", "鍋", "𩸽"]

fn draw_text(edit rng: Rng, most: Size) -> Text {
  var text = ""
  for _ in 0..rng.between(1, most) { text.add(pick(edit rng, letters)) }
  text
}

test "an editor is shown the model's split, whatever the dictionary" (seed: sim.Seed) {
  var rng = random.new(seed), site = Model { today: 0 }
  for _ in 0..12 {
    name = draw_text(edit rng, 3)
    _ = site.define(Term { name, kind: "dish", spellings: [draw_text(edit rng, 4)] })
  }

  typed = List.filled_by(10, _ => draw_text(edit rng, 12))
  with_server(() => {
    add_terms(site.dictionary)
    for phrase in typed {
      reply = editor().get("/split?phrase={phrase.percent_encode()}")
      shown = List.filled_by(Size(reply.int_at("terms.size")), i => reply.text_at("terms.{i}.name"))
      expect shown == site.split(phrase)
    }
  })
}

// Returns all that a new server sends the public about this site.
fn reply_for(site: Model) -> Text {
  var sent = ""
  with_site(site, () => {
    reply = trends()
    sent = "{reply.status()}\n{reply.header_text}\n{reply.body}"
  })

  sent
}

// Types each letter in any of its three forms.
fn in_any_script(edit rng: Rng, text: Str) -> Text {
  var typed = ""
  for letter in text.chars {
    forms = model.alphabet.first_where(it => it.has("{letter}"))
    typed.add(if forms is some(known) { pick(edit rng, known) } else { "{letter}" })
  }

  typed
}

test "typing the searches and the dictionary in another script changes nothing" (seed: sim.Seed) {
  var rng = random.new(seed)
  site = draw_site(edit rng)
  var retyped = copy site
  for edit visit in retyped.visits { visit.phrase = in_any_script(edit rng, visit.phrase) }
  for edit term in retyped.dictionary {
    term.spellings = term.spellings.map(spelling => in_any_script(edit rng, spelling))
  }

  expect reply_for(retyped) == reply_for(site)
}

test "searching by other spellings of the same terms changes nothing" (seed: sim.Seed) {
  var rng = random.new(seed)
  var by_name = draw_site(edit rng)
  var respelled = copy by_name

  // Each phrase is replaced by one or two terms, which are kept apart so as not to make a third.
  meanings = phrases.map(_ => rng.sample(by_name.dictionary, Size(rng.between(1, 2))))
  for at in 0..by_name.visits.size {
    meaning = meanings[phrases.find(by_name.visits[at].phrase) else continue]
    spellings = meaning.map(term => pick(edit rng, term.spellings + [term.name]))
    by_name.visits[at].phrase = meaning.map(term => term.name).join("の")
    respelled.visits[at].phrase = in_any_script(edit rng, spellings.join("の"))
  }

  expect reply_for(respelled) == reply_for(by_name)
}

test "the reply gives away no session ID, phrase or term below the minimum" (seed: sim.Seed) {
  var rng = random.new(seed)
  var site = draw_site(edit rng)
  site.dictionary.push(Term { name: "河豚", kind: "ingredient" })

  // Here the sessions have other IDs, in another order, and type more. Up to four of them search
  // for 河豚 this week, and before that either everyone does or nobody.
  var other = copy site, ids = List.filled_by(60, i => "secret-{i}")
  rng.shuffle(edit ids)
  (fans, was_popular) = (rng.between(1, 4), rng.chance(0.5))
  for edit visit in other.visits {
    number = visit.session[1..].to_int() else panic("a session is named by its number")
    visit.session = ids[number]
    visit.phrase += " 秘密{rng.below(3)}"
    if (if visit.day > site.today - 7 { 10 <= number < 10 + fans } else { was_popular }) {
      visit.phrase += "河豚"
    }
  }

  expect reply_for(other) == reply_for(site)
}
