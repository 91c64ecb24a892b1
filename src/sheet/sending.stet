// Works out all that a sent sheet changes, and then saves it.
import json { Json }
import /src/cellar { Bottle, Wine }
import /src/field { SortedDetails }
import /src/state { Bottling, State, bottling }
import ./entry { Entries, Entry }
import ./problem { BadSheet, Problem, max_problems }

pub data Counts {
  wines_added: Int = 0,
  wines_changed: Int = 0,
  bottles_added: Int = 0,
  bottles_changed: Int = 0,
}

pub Counts is Json

// Fails with BadSheet before it has changed anything. The quotas are left to `State.rules`.
pub fn apply(edit state: State, sheet: [u8], new_id: fn() -> Text) -> Counts {
  claim if fails { identical(state, old state) }
  claim removes_nothing(old state, state)

  Entries { edits, additions } = entry.read_all(sheet, state)
  changed = changed_wines(edits, state)
  var holders = wines_by_identity(changed, state)
  repeated = repeated_wines(edits, holders, changed)

  var entries = edits
  for each in take additions { entries.push(placed(each, edit holders, new_id)) }
  entries.sort_by_int(each => each.row)

  problems = duplicates(entries, repeated, state)
  if not problems.is_empty() { fail BadSheet { problems } }
  save(edit state, entries)
}

spec fn removes_nothing(before: State, after: State) -> Bool {
  every id: Text {
    (before.wines.row(id) is none or after.wines.row(id) is not none)
      and (before.bottles.row(id) is none or after.bottles.row(id) is not none)
  }
}

fn changed_wines(edits: [Entry], state: State) -> Map<Text, Wine> {
  var changed = Map<Text, Wine>()
  for each in edits {
    if state.wines.get(each.bottle.wine_id) != each.wine {
      changed[each.bottle.wine_id] = each.wine
    }
  }

  changed
}

// What tells one wine from another.
type Identity = (Text, SortedDetails)

fn identity(wine: Wine) -> Identity { (wine.name.words, field.sorted(wine.details)) }

// The ids of the cellar's wines once those changes are made, in the order that they were entered.
fn wines_by_identity(changed: Map<Text, Wine>, state: State) -> Map<Identity, List<Text>> {
  var holders = Map<Identity, List<Text>>()
  for stored in state.wines.all() {
    key = if changed.get(stored.key()) is some(wine) {
      identity(wine)
    } else {
      identity(stored.value())
    }

    holders.get_or_insert(key, []).push(stored.key())
  }

  holders
}

// The wines that would be the same as one that's earlier in the sheet, or isn't in it. An earlier
// release may have left two the same, and that's no fault of a sheet that changes neither.
fn repeated_wines(
  edits: [Entry],
  holders: Map<Identity, List<Text>>,
  changed: Map<Text, Wine>,
) -> Set<Text> {
  var first_rows = Map<Text, Int>(), repeated = Set<Text>()
  for each in reverse edits { first_rows[each.bottle.wine_id] = each.row }

  for _, ids in holders {
    first = ids.min_by(id => first_rows.get(id) else 0) else panic("an identity has a wine")
    repeated.extend(ids.filter(id => id != first and (changed.has(id) or changed.has(first))))
  }

  repeated
}

// Gives a new bottle its id, and the wine that has its name and details, or else a new one.
fn placed(
  take addition: Entry,
  edit holders: Map<Identity, List<Text>>,
  new_id: fn() -> Text,
) -> Entry {
  wine_id = holders.get_or_insert_by(identity(addition.wine), () => [new_id()])[0]
  Entry { ..addition, id: new_id(), bottle: Bottle { ..addition.bottle, wine_id } }
}

fn duplicates(entries: [Entry], repeated_wines: Set<Text>, state: State) -> List<Problem> {
  in_sheet = Set.of(entries.map(each => each.id))
  var taken = Set<Bottling>(), problems = List<Problem>()
  for each in entries {
    key = bottling(each.bottle)
    is_taken = taken.has(key)
      or (state.bottles.find(it => it.bottling, key) is some((id, _)) and not in_sheet.has(id))
    taken.add(key)

    if repeated_wines.has(each.bottle.wine_id) and state.bottles.has(each.id) {
      problems.push(duplicate(each, "Another wine has that name and those details."))
    } else if is_taken {
      problems.push(duplicate(each, "The wine already has that vintage in that size."))
    }

    if problems.size == max_problems { break }
  }

  problems
}

fn duplicate(at: Entry, message: Str) -> Problem {
  Problem { row: at.row, error: :duplicate, message }
}

// Writes just the wines and bottles that differ.
fn save(edit state: State, entries: [Entry]) -> Counts {
  var counts = Counts {}
  for each in entries {
    if state.wines.get(each.bottle.wine_id) != each.wine {
      if state.wines.has(each.bottle.wine_id) {
        counts.wines_changed += 1
      } else {
        counts.wines_added += 1
      }

      state.wines.put(each.bottle.wine_id, each.wine)
    }

    if state.bottles.get(each.id) != each.bottle {
      if state.bottles.has(each.id) {
        counts.bottles_changed += 1
      } else {
        counts.bottles_added += 1
      }

      state.bottles.put(each.id, each.bottle)
    }
  }

  counts
}
