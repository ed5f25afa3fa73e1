// A search that a visitor made on the site.
import ./folding { fold }

const max_phrase_chars = 200

// Returns the folded phrase, or none if it's too long. Folding can make it longer.
pub fn folded_phrase(typed: Str) -> Text? {
  if typed.char_count() > max_phrase_chars { return none }
  phrase = fold(typed)
  if phrase.char_count() > max_phrase_chars { none } else { phrase }
}
