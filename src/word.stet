// A word is a piece of a folded phrase between spaces.

// A longer word couldn't be made a spelling, so it's neither suggested nor dismissed.
pub type Word = Text where 1 <= it.char_count() <= 64 and not it.has(' ')
