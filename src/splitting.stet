// Finds the dictionary's terms in a phrase. Japanese has no spaces between words, so this takes the
// longest spelling at each place, from left to right.

// Identifies a term within one Splitter.
pub type TermId = Size

// A spelling, and where it was found in a phrase, in bytes.
pub data Match { id: TermId, start: Size, end: Size }

// `sizes` has the sizes of the spellings that begin with each byte, so a search tries only those.
pub type Splitter { ids: Map<List<u8>, TermId> = Map(), sizes: Map<u8, List<Size>> = Map() }
  claim every spelling, _ in @ids {
    spelling.is_empty() or (@sizes.get(spelling[0]) is some(known) and known.has(spelling.size))
  }

pub fn Splitter.new() -> Splitter {
  claim every spelling: List<u8> { result.owner(spelling) is none }

  Splitter {}
}

// The term that a spelling stands for.
pub spec fn Splitter.owner(self, spelling: [u8]) -> TermId? { @ids.get(spelling) }

// The spelling has to be folded, as phrases are.
pub fn Splitter.add(edit self, spelling: [u8], id: TermId) {
  claim @ids.get(spelling) == some(id)
  claim every other, owner in old @ids { other == spelling or @ids.get(other) == some(owner) }
  claim every other: List<u8> {
    other == spelling or @owner(other) == (old self).owner(other)
  }

  if spelling.first() is some(first) { @sizes.get_or_insert(first, []).push_unique(spelling.size) }
  @ids[copy spelling] = id
}

// Returns the longest spelling that begins at `start`. Comparing bytes is enough, since one valid
// UTF-8 text can't match in the middle of another's character.
fn Splitter.longest_at(self, phrase: [u8], start: Size) -> Match? {
  require start < phrase.size
  claim match result {
    some(found) => found.start == start and @is_longest(phrase, found)
    none => @has_none_at(phrase, start)
  }

  sizes = try @sizes.get(phrase[start])
  var longest: Match? = none
  for done, size in sizes {
    invariant if longest is some(found) {
      found.start == start < found.end <= phrase.size
        and @ids.get(phrase[start..found.end]) == some(found.id)
    }

    invariant every end in start + 1..phrase.size + 1 {
      if sizes[..done].has(end - start) and @ids.has(phrase[start..end]) {
        longest is some(found) and end <= found.end
      }
    }

    if not 0 < size <= phrase.size - start { continue }
    end = start + size
    if longest is some(found) and end <= found.end { continue }
    if @ids.get(phrase[start..end]) is some(id) { longest = Match { id, start, end } }
  }

  longest
}

// Returns the spellings in a folded phrase, in order. Text that begins no spelling is skipped.
pub fn Splitter.split(self, phrase: [u8]) -> List<Match> {
  // Each match is a spelling of its term, and no longer spelling begins there.
  claim every found in result { @is_longest(phrase, found) }

  // Matches don't overlap.
  claim every i in 1..result.size { result[i - 1].end <= result[i].start }

  // No spelling is missed, unless it begins inside another match.
  claim every place in 0..phrase.size { is_covered(result, place) or @has_none_at(phrase, place) }

  var matches = List<Match>(), at: Size = 0
  while at < phrase.size {
    invariant every found in matches { @is_longest(phrase, found) and found.end <= at }

    if @longest_at(phrase, at) is some(found) {
      matches.push(found)
      at = found.end
    } else {
      at += 1
    }
  }

  matches
}

spec fn Splitter.is_longest(self, phrase: [u8], found: Match) -> Bool {
  found.start < found.end <= phrase.size
    and @ids.get(phrase[found.start..found.end]) == some(found.id)
    and every end in found.end + 1..phrase.size + 1 { not @ids.has(phrase[found.start..end]) }
}

spec fn Splitter.has_none_at(self, phrase: [u8], start: Int) -> Bool {
  0 <= start and every end in start + 1..phrase.size + 1 { not @ids.has(phrase[start..end]) }
}

spec fn is_covered(matches: [Match], place: Int) -> Bool {
  any found in matches { found.start <= place < found.end }
}
