// The stored data, and the rules that it follows. Rows are kept in memory, and each change is
// synced to a log on disk before its response is sent.
import server/saved_state { Tx }
import server/store
import ./access
import ./cellar { Wine }
import ./field { Field, Schema }

pub data WineIndexes { name: store.Index<Text> }

pub WineIndexes is store.Indexes<Text, Wine> {
  fn add_keys(edit self, _id: Text, wine: Wine) { @name.add(wine.name.words) }
}

// Fields are kept by name, and wines by id.
pub type State {
  pub fields: store.Table<Text, Field> = store.Table(),
  pub wines: store.Table<Text, Wine, store.InMemory, WineIndexes> = store.Table(),
}

pub State is store.Tables

pub const database = saved_state.Database<State>.new()

pub fn State.schema(self) -> Schema { Schema(@fields.all().to_list()) }

pub State is saved_state.Stored {
  keeps_members = true

  // This runs after every change, whichever route made it. If a rule is broken, nothing is saved.
  fn rules(before: State, after: State, edit tx: Tx) {
    // A new table won't compile until it's listed here.
    State { fields, wines } = after

    same_fields = fields.all_changes(before.fields, (_, _, _) => false)
    tx.guard_rule("only the owner changes fields", tx.role >= access.owner_role or same_fields)

    // A request may go over a quota, and then gets 409 with the message.
    tx.guard_rule("field quota", fields.size() <= 30, message: "A cellar has at most 30 fields.")
    tx.guard_rule(
      "wine quota",
      wines.size() <= 20_000,
      message: "A cellar has at most 20,000 wines.",
    )
  }
}
