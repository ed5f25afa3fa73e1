import random
import sim
import tasks

const words: List<Text> = [
  "とまと", "とまと鍋", "鍋", "鍋焼きうどん", "うどん", "すいか", "いか", "pot au feu",
]

fn found_in(phrase: Str) -> List<Text> {
  var splitter = Splitter {}
  for id, word in words { splitter.add(word, id) }
  splitter.split(phrase).map(found => copy words[found.id])
}

expect found_in("とまと鍋") == ["とまと鍋"]
expect found_in("とまと 鍋") == ["とまと", "鍋"]
expect found_in("簡単とまとのうどん") == ["とまと", "うどん"]
expect found_in("すいかといか") == ["すいか", "いか"]
expect found_in("easy pot au feu") == ["pot au feu"]

// A longer spelling that breaks off doesn't hide a shorter one.
expect found_in("鍋焼き") == ["鍋"]

// The match on the left wins, even over a longer one that overlaps it.
expect found_in("とまと鍋焼きうどん") == ["とまと鍋", "うどん"]

expect found_in(each("", "とま", "かれー")).is_empty()
expect Splitter {}.split("とまと").is_empty()

// Each dictionary has about 200 KB of spellings, which may be many short ones or a few long ones.
test "a splitter's memory is in proportion to its spellings" (seed: sim.Seed) {
  var rng = random.new(seed)
  size = Size(16 << rng.below(8))
  spellings = List.filled_by(200_000 / size, _ => List.filled_by(size, _ => u8(rng.below(256))))
  allowed = (1 << 20) + spellings.size * (2 * size + 100)
  found = tasks.isolated(limits: tasks.Limits { memory: allowed }, () => {
    var splitter = Splitter {}
    for id, spelling in spellings { splitter.add(spelling, id) }
    splitter.split(spellings[0])
  })

  expect found == [Match { id: 0, start: 0, end: size }]
}
