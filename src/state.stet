// The stored data, and the rules that every change to it follows.
import server/saved_state { Tx }
import server/store
import ./access
import ./days
import ./edition { Edition }
import ./search { SearchKey }
import ./term { Term }

pub data Searched {}

pub type State {
  pub terms: store.Table<Text, Term, store.InMemory, TermIndexes> = store.Table(),  // by name
  pub readonly dictionary_version: Int = 0,  // goes up at each change to `terms`

  // The key says it all, so a search that's posted twice is stored once.
  pub searches: store.Table<SearchKey, Searched, store.OnDisk> = store.Table(),

  // One row, under `current`. It's in a table since a change copies every other field.
  pub editions: store.Table<Text, Edition> = store.Table(),
}

pub const current = "current"

pub State is store.Tables

pub const database = saved_state.Database<State>.new()

pub data TermIndexes { pub spelling: store.Index<Text> }

TermIndexes is store.Indexes<Text, Term> {
  // The store refuses any change that would give a spelling to two terms.
  fn add_keys(edit self, name: Text, entry: Term) {
    for spelling in entry.folded_spellings(name) { @spelling.add_unique(spelling) }
  }
}

pub State is saved_state.Stored {
  keeps_jobs = true

  fn add_to_change(before: State, edit after: State, edit _tx: Tx) {
    if not after.terms.all_changes(before.terms, (_, _, _) => false) {
      after.dictionary_version += 1
    }
  }

  fn rules(before: State, after: State, edit tx: Tx) {
    same_terms = after.terms.all_changes(before.terms, (_, _, _) => false)
    tx.guard_rule("only editors change the dictionary", same_terms or tx.role == access.editor_role)

    none_added = after.searches.all_changes(before.searches, (_, _, row) => row is none)
    tx.guard_rule("only the site adds searches", none_added or tx.role == access.site_role)

    oldest = days.oldest_kept(days.day_of(tx.now))
    only_old = after.searches.all_changes(
      before.searches,
      (key, _, row) => row is not none or key.0 < oldest,
    )
    kept_searches = tx.keeps_rule("a search is kept until it's too old to matter", only_old)
    proved require kept_searches
  }
}
