// The dictionary at one moment, arranged for splitting phrases.
import json { Json }
import ./splitting { Splitter, TermId }
import ./state { State }
import ./term { Kind }

pub data Entry is Json { name: Text, kind: Kind }

pub type Vocabulary {
  pub readonly entries: List<Entry> = [],  // by TermId
  splitter: Splitter = Splitter(),
}

pub fn Vocabulary.new() -> Vocabulary { Vocabulary {} }

pub fn Vocabulary.of(state: State) -> Vocabulary {
  var vocabulary = Vocabulary {}
  for row in state.terms.all() {
    name = row.key()
    entry = row.value()
    for spelling in entry.folded_spellings(name) {
      vocabulary.splitter.add(spelling, vocabulary.entries.size)
    }

    vocabulary.entries.push(Entry { name, kind: entry.kind })
  }

  vocabulary
}

// Returns the terms in a folded phrase, in order, with any repeats and those that are ignored.
pub fn Vocabulary.terms_in(self, phrase: Str) -> List<TermId> {
  @splitter.split(phrase).map(found => found.id)
}
