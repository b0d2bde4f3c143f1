// The saved game. Each change edits a draft, which is discarded if the change fails, so a method
// doesn't have to undo its earlier edits.
import server/saved_state
import server/store
import ./refusal { Refusal }
import ./village { Name, Village }

const max_villages = 10_000

pub type State {
  pub readonly villages: store.Table<Name, Village> = store.Table(max_rows: max_villages),
}

pub State is store.Tables

pub State is saved_state.Stored {
  fn rules(_before: State, _after: State, edit _tx: saved_state.Tx) {}
}

pub const database = saved_state.Database<State>.new()

pub fn State.new() -> State { State {} }

// ## Villages

pub fn State.found(edit self, name: Name, password_hash: Str) {
  if @villages.has(name) { fail Refusal.name_taken }
  if @villages.size() >= max_villages { fail Refusal.too_many_villages }
  @villages.insert(name, Village(password_hash))
}
