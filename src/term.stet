// An entry in the editors' dictionary.
import json { Json }
import ./folding { fold }

pub type Spelling = Text where 1 <= it.char_count() <= 64, "must have 1 to 64 characters"
pub type Spellings = List<Spelling> where it.size <= 100, "must have at most 100 spellings"

// An ignored term is matched but never listed. It keeps a word such as フライパン (frying pan) from
// counting for a term inside it, such as パン (bread).
pub type Kind = dish | ingredient | ignored
pub Kind is Json

// A term is stored under its name, which is also one of its spellings. These are the others.
pub data Term { kind: Kind, spellings: Spellings = [] }

// Returns each different way to write this term, once they're folded.
pub fn Term.folded_spellings(self, name: Str) -> List<Text> {
  claim result.has(fold(name)) and every spelling in @spellings { result.has(fold(spelling)) }
  claim every known in result {
    known == fold(name) or any spelling in @spellings { known == fold(spelling) }
  }

  var folded: List<Text> = [fold(name)]
  for spelling in @spellings { folded.push_unique(fold(spelling)) }
  folded
}
