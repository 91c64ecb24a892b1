// The stored data, and the rules that it follows. Rows are kept in memory, and each change is
// synced to a log on disk before its response is sent.
import server/saved_state { Tx }
import server/store
import ./access
import ./cellar { Bottle, Tally, Wine }
import ./field { Field, Schema }
import ./template { Template }

// The quotas. Their messages in `State.rules` have to be literals, so each repeats its number.
const max_own_fields = 30
const max_templates = 100
const max_wines = 20_000
pub const max_bottles = 20_000

pub data WineIndexes { name: store.Index<Text> }

pub WineIndexes is store.Indexes<Text, Wine> {
  fn add_keys(edit self, _id: Text, wine: Wine) { @name.add(wine.name.words) }
}

// A wine's id, a vintage and a size, which no two bottles share.
pub type Bottling = (Text, Int, Text)

// No year is 0, so that stands for no vintage.
pub fn bottling(bottle: Bottle) -> Bottling {
  (bottle.wine_id, bottle.vintage else 0, bottle.size.words)
}

pub data BottleIndexes { wine: store.Index<Text>, bottling: store.Index<Bottling> }

pub BottleIndexes is store.Indexes<Text, Bottle> {
  fn add_keys(edit self, _id: Text, bottle: Bottle) {
    @wine.add(bottle.wine_id)
    @bottling.add_unique(bottling(bottle))
  }
}

// Fields and templates are kept by name, and wines and bottles by id. `stock_changes` counts the
// changes to each bottle's stock. `former_owners` has the `unicode.name_key` of each owner who was
// replaced.
pub type State {
  pub fields: store.Table<Text, Frozen<Field>> = store.Table(),
  pub templates: store.Table<Text, Template> = store.Table(),
  pub wines: store.Table<Text, Wine, store.InMemory, WineIndexes> = store.Table(),
  pub bottles: store.Table<Text, Bottle, store.InMemory, BottleIndexes> = store.Table(),
  pub stock_changes: store.Table<Text, Int> = store.Table(),
  pub former_owners: Set<Text> = Set(),
}

pub State is store.Tables

pub const database = saved_state.Database<State>.new()

pub fn State.schema(self) -> Schema { Schema(@fields.all().to_list()) }

// For a bottle that's in the cellar, whose wine `rules` keeps there too.
pub fn State.wine_of(self, bottle: Bottle) -> Wine {
  claim identical(some(result), @wines.row(bottle.wine_id))

  @wines.get(bottle.wine_id) else panic("every bottle has its wine")
}

pub fn State.tally(self, id: Str, bottle: Bottle) -> Tally {
  Tally { stock: bottle.stock, changes: @stock_changes.get(id) else 0 }
}

pub State is saved_state.Stored {
  keeps_members = true

  // Changes of stock are counted here, so that no route can leave one out.
  fn add_to_change(before: State, edit after: State, edit _tx: Tx) {
    _ = after.bottles.all_changes(before.bottles, (id, old_bottle, new_bottle) => {
      match (old_bottle, new_bottle) {
        (some(was), some(now)) if was.stock != now.stock => {
          after.stock_changes.put(id, before.tally(id, was).changes + 1)
        }
        (_, none) => after.stock_changes.remove(id)
        else => {}
      }

      true
    })
  }

  // This runs after every change, whichever route made it. If a rule is broken, nothing is saved.
  fn rules(before: State, after: State, edit tx: Tx) {
    // A new table won't compile until it's listed here.
    State { fields, templates, wines, bottles, stock_changes: _, former_owners: _ } = after

    same_layout = fields.all_changes(before.fields, (_, _, _) => false)
      and templates.all_changes(before.templates, (_, _, _) => false)
    kept_layout = tx.keeps_rule(
      "only the owner changes fields and templates",
      tx.role >= access.owner_role or same_layout,
    )
    proved require kept_layout

    has_wine = bottles.all_new_values(before.bottles, bottle => bottle.wine_id, id => wines.has(id))
      and wines.all_changes(
        before.wines,
        (id, _, _) => wines.has(id) or bottles.count_by(it => it.wine, id) == 0,
      )
    kept_has_wine = tx.keeps_rule("every bottle is of a wine in the cellar", has_wine)
    proved require kept_has_wine

    // A request may go over a quota, and then gets 409 with the message.
    tx.guard_rule(
      "field quota",
      fields.all().keys().count(name => not field.is_built_in(name)) <= max_own_fields,
      message: "A cellar has at most 30 fields of its own.",
    )
    tx.guard_rule(
      "template quota",
      templates.size() <= max_templates,
      message: "A cellar has at most 100 templates.",
    )
    tx.guard_rule(
      "wine quota",
      wines.size() <= max_wines,
      message: "A cellar has at most 20,000 wines.",
    )
    tx.guard_rule(
      "bottle quota",
      bottles.size() <= max_bottles,
      message: "A cellar has at most 20,000 kinds of bottle.",
    )
  }
}
