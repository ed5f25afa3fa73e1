// Folds the ways of typing a phrase into one, so that トマト, ﾄﾏﾄ and とまと compare equal.
import unicode

// Unicode lays out the two scripts in the same order, this far apart.
const script_distance = 0x60

pub fn to_hiragana(letter: Char) -> Char {
  // Each katakana letter and repeat mark becomes the hiragana in the same place of the alphabet.
  claim if 'ァ' <= letter <= 'ヶ' or 'ヽ' <= letter <= 'ヾ' {
    Int(result) - Int('あ') == Int(letter) - Int('ア')
  } else {
    result == letter
  }

  if letter is not ('ァ'..='ヶ' | 'ヽ' | 'ヾ') { return letter }
  Char.of(u32(Int(letter) - script_distance)) else panic("hiragana are characters")
}

// Returns the text in hiragana, lower case and ordinary widths, with one space between its words
// and no invisible characters.
//
// Searches are stored in this form, so a change here doesn't reach those that are already saved.
pub fn fold(text: Str) -> Text {
  // Decomposing would put a space before a voicing mark that was typed on its own, as in か゛.
  attached = text.replace("゛", "\u{3099}").replace("゜", "\u{309a}")

  var folded = "", is_after_space = false
  for letter in unicode.lower_simple(unicode.nfkd(attached)).chars {
    if is_separator(letter) {
      is_after_space = not folded.is_empty()
    } else if not unicode.is_default_ignorable(letter) {
      if is_after_space { folded.push(' ') }
      is_after_space = false
      folded.push_char(to_hiragana(letter))
    }
  }

  unicode.nfc(folded)
}

fn is_separator(letter: Char) -> Bool {
  letter.is_space() or unicode.category(letter).label is "Cc" | "Zs" | "Zl" | "Zp"
}
