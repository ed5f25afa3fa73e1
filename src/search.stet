// A search that a visitor made on the site.
import json { Json }
import time { Date }
import ./days
import ./folding { fold }

const max_phrase_chars = 200

// Returns the folded phrase, or none if it's too long. Folding can make it longer.
pub fn folded_phrase(typed: Str) -> Text? {
  if typed.char_count() > max_phrase_chars { return none }
  phrase = fold(typed)
  if phrase.char_count() > max_phrase_chars { none } else { phrase }
}

pub type SessionId = Text where 1 <= it.size <= 128

// All that's kept of a search: its day, its session and its folded phrase.
pub type SearchKey = (Date, Text, Text)

// `session` is none if the visitor had no usable one. A search without `at` was made just now.
pub data Search { session: SessionId?, phrase: Text, at: Moment? }

pub type Refusal = bad_session | blank_phrase | phrase_too_long | in_the_future | too_old
pub Refusal is Json

// How far the site's clock may be ahead of ours.
const clock_tolerance = 5m

// Fails with a Refusal if the search can't be counted.
pub fn Search.key(self, now: Moment) -> SearchKey {
  claim if succeeds {
    @session is some(id) and result == (days.day_of(@at else now), id, fold(@phrase))
  }

  claim (@session is none) == (fails Refusal.bad_session)

  session = @session else fail Refusal.bad_session
  moment = @at else now
  if moment > now + clock_tolerance { fail Refusal.in_the_future }
  day = days.day_of(moment)
  if day < days.oldest_kept(days.day_of(now)) { fail Refusal.too_old }

  phrase = folded_phrase(@phrase) else fail Refusal.phrase_too_long
  if phrase.is_empty() { fail Refusal.blank_phrase }
  (day, copy session, phrase)
}
