// The stored data, and the rules that every change to it follows.
import server/saved_state { Tx }
import server/store
import ./access
import ./days
import ./edition { Edition }
import ./jumps { Watch }
import ./search { SearchKey }
import ./shortlist { Shortlist }
import ./term { Term }
import ./word { fits_in_path }

pub data Searched {}
pub data Dismissed {}

pub type Terms = store.Table<Text, Term, store.InMemory, TermIndexes>

pub type State {
  pub terms: Terms = store.Table(),          // by name
  pub readonly dictionary_version: Int = 0,  // goes up at each change to `terms`

  // The key says it all, so a search that's posted twice is stored once.
  pub searches: store.Table<SearchKey, Searched, store.OnDisk> = store.Table(),

  // One row, under `current`. It's in a table since a change copies every other field.
  pub editions: store.Table<Text, Edition> = store.Table(),

  pub dismissed: store.Table<Text, Dismissed> = store.Table(),   // by folded word
  pub shortlists: store.Table<Text, Shortlist> = store.Table(),  // one row, as in `editions`

  // Goes up at each change to what the suggestions are made from: `terms`, `searches` or
  // `dismissed`.
  pub readonly inputs_version: Int = 0,

  // Every change brings this up to date. The publisher makes one at each start and on each new
  // date.
  pub readonly clock: Watch = Watch {},
}

// A store that has data but has seen no date was written by an earlier release.
fn State.is_new(self) -> Bool {
  @clock.last_seen is none
    and @terms.size() == 0
    and @searches.size() == 0
    and @editions.size() == 0
}

pub spec fn State.is_spelling(self, word: Text) -> Bool {
  any name: Text {
    @terms.row(name) is some(entry) and entry.folded_spellings(name).has(word)
  }
}

pub fn State.may_suggest(self, word: Text) -> Bool {
  claim result == (fits_in_path(word) and @dismissed.row(word) is none and not @is_spelling(word))

  fits_in_path(word) and not @dismissed.has(word) and @terms.find(it => it.spelling, word) is none
}

pub const current = "current"

pub State is store.Tables { inputs_version as "words_version" }

pub const database = saved_state.Database<State>.new()

pub data TermIndexes { pub spelling: store.Index<Text> }

pub TermIndexes is store.Indexes<Text, Term> {
  // The store refuses any change that would give a spelling to two terms.
  fn add_keys(edit self, name: Text, entry: Term) {
    claim every key: Text {
      @spelling.has(key) == ((old @spelling).has(key) or entry.folded_spellings(name).has(key))
    }

    spellings = entry.folded_spellings(name)
    for done, spelling in spellings {
      invariant every key: Text {
        @spelling.has(key) == ((old @spelling).has(key) or spellings[..done].has(key))
      }

      @spelling.add_unique(spelling)
    }
  }
}

pub State is saved_state.Stored {
  keeps_jobs = true

  fn add_to_change(before: State, edit after: State, edit tx: Tx) {
    same_terms = after.terms.all_changes(before.terms, (_, _, _) => false)
    if not same_terms { after.dictionary_version += 1 }

    same_searches = after.searches.all_changes(before.searches, (_, _, _) => false)
    same_dismissals = after.dismissed.all_changes(before.dismissed, (_, _, _) => false)
    if not (same_terms and same_searches and same_dismissals) { after.inputs_version += 1 }

    today = days.day_of(tx.now)
    if before.is_new() {
      after.clock = Watch { last_seen: today }
      return
    }

    after.clock = before.clock.after_seeing(today)
    if before.clock.is_jump(today) {
      last = if before.clock.last_seen is some(date) { "{date}" } else { "an unknown date" }
      tx.log_after_commit("WARNING: clock jump from {last} to {today}, so erasing waits for a week")
    }
  }

  fn rules(before: State, after: State, edit tx: Tx) {
    same_terms = after.terms.all_changes(before.terms, (_, _, _) => false)
    tx.guard_rule("only editors change the dictionary", same_terms or tx.role == access.editor_role)

    same_dismissals = after.dismissed.all_changes(before.dismissed, (_, _, _) => false)
    tx.guard_rule("only editors dismiss words", same_dismissals or tx.role == access.editor_role)

    none_added = after.searches.all_changes(before.searches, (_, _, row) => row is none)
    tx.guard_rule("only the site adds searches", none_added or tx.role == access.site_role)

    today = days.day_of(tx.now)
    oldest = days.oldest_kept(today)
    only_old = after.searches.all_changes(
      before.searches,
      (key, _, row) => row is not none or key.0 < oldest,
    )
    kept_searches = tx.keeps_rule("a search is kept until it's too old to matter", only_old)
    proved require kept_searches

    none_removed = after.searches.all_changes(before.searches, (_, _, row) => row is not none)
    waited = tx.keeps_rule(
      "nothing is erased for a week after the clock jumps",
      none_removed or before.clock.allows_erasing(today),
    )
    proved require waited
  }
}
