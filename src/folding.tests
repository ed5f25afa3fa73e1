const hiragana =
  "ぁあぃいぅうぇえぉおかがきぎくぐけげこごさざしじすずせぜそぞただちぢっつづてでとどなにぬねの"
    + "はばぱひびぴふぶぷへべぺほぼぽまみむめもゃやゅゆょよらりるれろゎわゐゑをんゔゕゖゝゞ"

const katakana =
  "ァアィイゥウェエォオカガキギクグケゲコゴサザシジスズセゼソゾタダチヂッツヅテデトドナニヌネノ"
    + "ハバパヒビピフブプヘベペホボポマミムメモャヤュユョヨラリルレロヮワヰヱヲンヴヵヶヽヾ"

test "katakana folds to hiragana, which stays as it is" {
  expect fold(katakana) == hiragana
  expect fold(hiragana) == hiragana
  expect fold("鶏ムネ肉のカレー") == "鶏むね肉のかれー"
}

test "a voicing mark joins its letter, however it was typed" {
  expect fold(each("ハンバーグ", "ﾊﾝﾊﾞｰｸﾞ", "はんは゛ーく゛", "ハンハ\u{3099}ーク\u{3099}"))
    == "はんばーぐ"
  expect fold(each("パン", "ﾊﾟﾝ", "は゜ん")) == "ぱん"
}

// These are different foods: oyster and key, bread and board, beer and building.
expect fold("カキ") != fold("カギ")
expect fold("パン") != fold("バン")
expect fold("ビール") != fold("ビル")

expect fold("ＢＬＴサンド") == "bltさんど"
expect fold("\u{3000}トマト\u{3000}\t 鍋\r\n") == "とまと 鍋"
expect fold("ト\u{200b}マ\u{feff}ト\u{0}鍋") == "とまと 鍋"
expect fold(" \u{3000}\u{200b}") == ""

test "folding twice changes nothing more" (text: Text) { expect fold(fold(text)) == fold(text) }

// An editor dismisses a word, or makes it a spelling, by sending it back as it was shown.
test "each word of a folded phrase is folded already" (text: Text) {
  for word in fold(text).split(' ') { expect fold(word) == word }
}
