// The stored data, and the rules that every change to it follows.
import server/saved_state { Tx }
import server/store
import ./search { SearchKey }
import ./term { Term }

pub data Searched {}

pub type State {
  pub terms: store.Table<Text, Term, store.InMemory, TermIndexes> = store.Table(),  // by name

  // The key says it all, so a search that's posted twice is stored once.
  pub searches: store.Table<SearchKey, Searched, store.OnDisk> = store.Table(),
}

pub State is store.Tables

pub const database = saved_state.Database<State>.new()

pub data TermIndexes { pub spelling: store.Index<Text> }

TermIndexes is store.Indexes<Text, Term> {
  // The store refuses any change that would give a spelling to two terms.
  fn add_keys(edit self, name: Text, entry: Term) {
    for spelling in entry.folded_spellings(name) { @spelling.add_unique(spelling) }
  }
}

pub State is saved_state.Stored {
  fn rules(_before: State, _after: State, edit _tx: Tx) {}
}
