const terms: List<(Entry, List<Text>)> = [
  (Entry { name: "Pot au feu", kind: :dish }, ["pot au feu"]),
  (Entry { name: "Feu de bois", kind: :dish }, ["feu de bois"]),
  (Entry { name: "カレー", kind: :dish }, ["かれー"]),
  (Entry { name: "チョコ", kind: :ingredient }, ["ちょこ", "しょこら"]),
  (Entry { name: "フライパン", kind: :ignored }, ["ふらいぱん", "frying pan"]),
]

fn dictionary() -> Vocabulary {
  var vocabulary = Vocabulary { entries: terms.map(term => copy term.0) }
  for id, (_, spellings) in terms {
    for spelling in spellings { vocabulary.splitter.add(spelling, id) }
  }

  vocabulary
}

fn words_of(phrase: Str) -> Text { dictionary().words_in(phrase).join("|") }

test words_of {
  "卵なし かれー"      => "卵なし"
  "どばいちょこ"       => "どばいちょこ"
  "ちょこかれー"       => "ちょこかれー"
  "簡単 pot au feu 鍋" => "簡単|鍋"
  "pot au"             => "pot|au"
  "feu pot au feu"     => "feu"
  "hotpot au feux"     => "hotpot|feux"
  "pot au feu de bois" => "de|bois"
  "frying pan"         => ""
}

expect dictionary().counts_for("ちょこかれーふらいぱんしょこら") == ["チョコ", "カレー"]
expect dictionary().counts_for(each("くるんじ", "ふらいぱんで", "feu")).is_empty()
