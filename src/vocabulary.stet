// The dictionary at one moment, arranged for splitting phrases.
import json { Json }
import ./splitting { Splitter, TermId }
import ./state { State }
import ./term { Kind }

pub data Entry is Json { name: Text, kind: Kind }

pub type Vocabulary {
  pub readonly entries: List<Entry> = [],  // by TermId
  splitter: Splitter = Splitter(),
}

pub fn Vocabulary.new() -> Vocabulary { Vocabulary {} }

pub fn Vocabulary.of(state: State) -> Vocabulary {
  spec terms = state.terms.entries()

  // Each of the dictionary's terms has one ID.
  claim result.entries.size == terms.size
  claim every id, (name, entry) in terms { result.entries[id] == Entry { name, kind: entry.kind } }

  // Each of their spellings is loaded, and stands for a term that has it. Nothing else is loaded.
  claim every (name, entry) in terms {
    every spelling in entry.folded_spellings(name) {
      result.splitter.owner(spelling.bytes) is not none
    }
  }

  claim every spelling: List<u8> {
    if result.splitter.owner(spelling) is some(id) {
      id < terms.size
        and any known in terms[id].1.folded_spellings(terms[id].0) { known.bytes == spelling }
    }
  }

  var vocabulary = Vocabulary {}
  for id, (name, entry) in state.terms.all().to_list() {
    // The proof is found without this, but only by a long search.
    invariant every i in 0..id {
      every spelling in terms[i].1.folded_spellings(terms[i].0) {
        vocabulary.splitter.owner(spelling.bytes) is not none
      }
    }

    for spelling in entry.folded_spellings(name) { vocabulary.splitter.add(spelling, id) }

    vocabulary.entries.push(Entry { name, kind: entry.kind })
  }

  vocabulary
}

// Loads only the spellings that occur in this folded phrase, which is enough to split it. A term
// gets an ID for each place where it occurs, so these can't be used for counting.
fn Vocabulary.for_phrase(state: State, phrase: Str) -> Vocabulary {
  var vocabulary = Vocabulary {}
  for start in 0..phrase.size {
    for end in start + 1..=phrase.size {
      piece = phrase.slice(start, end) else continue  // It would cut a character in two.
      (name, entry) = state.terms.find(it => it.spelling, piece) else continue
      vocabulary.splitter.add(piece, vocabulary.entries.size)
      vocabulary.entries.push(Entry { name, kind: entry.kind })
    }
  }

  vocabulary
}

// Returns the terms in a folded phrase, in order, with any repeats and those that are ignored.
pub fn Vocabulary.terms_in(self, phrase: Str) -> List<TermId> {
  // A search for just one of a term's spellings counts for that term, and for no other.
  claim if not phrase.is_empty() and @splitter.owner(phrase.bytes) is some(id) { result == [id] }

  @splitter.split(phrase).map(found => found.id)
}

// Returns the pieces of a folded phrase between spaces, but for those that lie inside one match.
pub fn Vocabulary.words_in(self, phrase: Str) -> List<Str> {
  claim every word in result { phrase.bytes.parts(' ').has(word.bytes) }

  matches = @splitter.split(phrase)
  var words = List<Str>(), start = 0
  for word in phrase.split(' ') {
    end = start + word.size
    if not matches.any(found => found.start <= start and end <= found.end) { words.push(word) }
    start = end + 1
  }

  words
}

// Returns the names of the terms that a folded phrase counts for, in order and without repeats.
pub fn Vocabulary.counts_for(self, phrase: Str) -> List<Text> {
  var names = List<Text>()
  for id in @terms_in(phrase) {
    if @entries[id].kind is not :ignored { names.push_unique(@entries[id].name) }
  }

  names
}

// Splits one folded phrase as the whole dictionary would, without loading that.
pub fn entries_in(state: State, phrase: Str) -> List<Entry> {
  vocabulary = Vocabulary.for_phrase(state, phrase)
  vocabulary.terms_in(phrase).map(id => copy vocabulary.entries[id])
}
