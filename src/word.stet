// A word is a piece of a folded phrase between spaces.

// A longer word couldn't be made a spelling, so it's neither suggested nor dismissed.
pub type Word = Text where 1 <= it.char_count() <= 64 and not it.has(' ')

const path_separators = ascii_set(`/\;`)

// Whether the server takes a path that ends in this word, as it has to for an editor to dismiss it.
// It refuses dots that a proxy could read as a folder, even if the slash beside them is escaped.
pub fn fits_in_path(word: Str) -> Bool {
  word != "\u{fffd}" and word.split_in(path_separators).all(part => part is not "." | "..")
}
