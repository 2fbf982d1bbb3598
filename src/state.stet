// The stored data, and the rules that every change follows.
import server/saved_state { Tx }
import server/store
import ./access { Role }
import ./names { Name }

// The key itself is never stored. `hash` is its SHA-256 hash, in hex.
pub data IssuedKey { role: Role, name: Name, hash: Text }

pub type State {
  pub keys: store.Table<Text, IssuedKey> = store.Table(),  // by `access.holder_id`
}

pub State is store.Tables

pub const database = saved_state.Database<State>.new()

pub State is saved_state.Stored {
  // This runs after every change, whichever route made it. If a rule is broken, nothing is saved.
  fn rules(before: State, after: State, edit tx: Tx) {
    // A new table won't compile until it's listed here.
    State { keys } = after

    by_admin = keys.all_changes(before.keys, (_, _, _) => tx.role == access.admin_code)
    tx.guard_rule("only an admin changes keys", by_admin)
  }
}
