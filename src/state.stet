// The stored data.
import server/saved_state
import server/store
import ./terms { Number }
import ./wording { Wording }

// A proposal's number, and a revision's.
pub type EditionKey = (Number, Number)

pub type State { pub wordings: store.Table<EditionKey, Wording> = store.Table() }

pub State is store.Tables

pub const database = saved_state.Database<State>.new()

pub State is saved_state.Stored {
  // This runs after every change, and nothing is saved if a rule is broken.
  fn rules(before: State, after: State, edit tx: saved_state.Tx) {
    wordings_are_fixed = after.wordings.all_old_rows(before.wordings, _ => false)
    tx.guard_rule("a wording is never changed or removed", wordings_are_fixed)
  }
}
