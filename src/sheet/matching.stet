// Matches wines by their names and details, to find the one that each new bottle joins.
import /src/cellar { Wine }
import /src/field { SortedDetails }
import /src/state { State }
import ./proposal { Change, Draft }

// What tells one wine from another.
pub data Identity { name: Text, details: SortedDetails }

pub fn Identity.new(wine: Wine) -> Identity {
  Identity { name: wine.name.words, details: field.sorted(wine.details) }
}

// How the wine reads in a sheet that has columns for just those fields.
pub fn Identity.narrowed(self, fields: Set<Text>) -> Identity {
  Identity { name: @name, details: @details.filter(((field_name, _)) => fields.has(field_name)) }
}

// The cellar's wines as a sheet's edits would leave them, without any that it adds. Wines that
// share an identity are in the order that they were entered.
pub data CellarWines { ids_by_identity: Map<Identity, List<Text>>, changed_ids: Set<Text> }

pub fn CellarWines.new(edits: [Change], state: State) -> CellarWines {
  var changed = Map<Text, Wine>()
  for each in edits {
    if state.wines.get(each.bottle.wine_id) != each.wine {
      changed[each.bottle.wine_id] = each.wine
    }
  }

  var ids_by_identity = Map<Identity, List<Text>>()
  for stored in state.wines.all() {
    identity = if changed.get(stored.key()) is some(wine) {
      Identity(wine)
    } else {
      Identity(stored.value())
    }

    ids_by_identity.get_or_insert(identity, []).push(stored.key())
  }

  CellarWines { ids_by_identity, changed_ids: Set.of(changed.keys()) }
}

// Gives each new bottle an id, and the first wine that has its name and details. If the cellar has
// none, that's a new wine, which later rows join too.
pub fn placed(
  take additions: List<Draft>,
  wines: CellarWines,
  new_id: fn() -> Text,
) -> List<Change> {
  var changes = List<Change>(), new_wine_ids = Map<Identity, Text>()
  for addition in take additions {
    identity = Identity(addition.wine)
    wine_id: Text = if wines.ids_by_identity.get(identity) is some(ids) {
      ids[0]
    } else {
      new_wine_ids.get_or_insert_by(identity, new_id)
    }

    changes.push(addition.with_ids(wine_id, new_id()))
  }

  changes
}
