// The stored data, and the rules that every change to it follows.
import server/saved_state { Tx }
import server/store
import ./term { Term }

pub type State {
  pub terms: store.Table<Text, Term> = store.Table(),  // by name
}

pub State is store.Tables

pub const database = saved_state.Database<State>.new()

pub State is saved_state.Stored {
  fn rules(_before: State, _after: State, edit _tx: Tx) {}
}
