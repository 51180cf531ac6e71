// The stored data.
import server/saved_state { Tx }
import server/store
import ./policy { Policy }

pub data Headword { added_at: Moment }

pub type State {
  // The key is the normalized spelling, which keeps its macrons.
  pub headwords: store.Table<Text, Headword> = store.Table(),
  pub policy: Policy = Policy {},
}

pub State is store.Tables

pub const database = saved_state.Database<State>.new()

pub State is saved_state.Stored {
  fn rules(_before: State, _after: State, edit _tx: Tx) {}
}
