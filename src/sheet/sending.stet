// Works out all that a sent sheet changes, and then saves it.
import json { Json }
import /src/cellar { Wine }
import /src/field { SortedDetails }
import /src/state { Bottling, State, bottling }
import ./column { Column }
import ./proposal { Change, Draft, Proposal }
import ./problem { BadSheet, Problem, max_problems }

pub data Counts {
  wines_added: Int = 0,
  wines_changed: Int = 0,
  bottles_added: Int = 0,
  bottles_changed: Int = 0,
}

pub Counts is Json

// Fails with BadSheet before it has changed anything. The quotas are left to `State.rules`.
pub fn apply(edit state: State, sheet: [u8], new_id: fn() -> Text) -> Counts {
  claim if fails { identical(state, old state) }
  claim removes_nothing(old state, state)

  Proposal { columns, edits, additions } = proposal.of(sheet, state)
  changed = changed_wines(edits, state)
  var holders = wines_by_identity(changed, state)
  repeated = repeated_wines(edits, holders, changed)
  ambiguous = ambiguous_rows(additions, holders, columns)

  var changes = edits
  for each in take additions { changes.push(placed(each, edit holders, new_id)) }
  changes.sort_by_int(each => each.row)

  problems = clashes(changes, repeated, ambiguous, state)
  if not problems.is_empty() { fail BadSheet { problems } }
  save(edit state, changes)
}

spec fn removes_nothing(before: State, after: State) -> Bool {
  every id: Text {
    (before.wines.row(id) is none or after.wines.row(id) is not none)
      and (before.bottles.row(id) is none or after.bottles.row(id) is not none)
  }
}

fn changed_wines(edits: [Change], state: State) -> Map<Text, Wine> {
  var changed = Map<Text, Wine>()
  for each in edits {
    if state.wines.get(each.bottle.wine_id) != each.wine {
      changed[each.bottle.wine_id] = each.wine
    }
  }

  changed
}

// What tells one wine from another.
type Identity = (Text, SortedDetails)

fn identity(wine: Wine) -> Identity { (wine.name.words, field.sorted(wine.details)) }

// The ids of the cellar's wines once those changes are made, in the order that they were entered.
fn wines_by_identity(changed: Map<Text, Wine>, state: State) -> Map<Identity, List<Text>> {
  var holders = Map<Identity, List<Text>>()
  for stored in state.wines.all() {
    key = if changed.get(stored.key()) is some(wine) {
      identity(wine)
    } else {
      identity(stored.value())
    }

    holders.get_or_insert(key, []).push(stored.key())
  }

  holders
}

// The wines that would be the same as one that's earlier in the sheet, or isn't in it. An earlier
// release may have left two the same, and that's no fault of a sheet that changes neither.
fn repeated_wines(
  edits: [Change],
  holders: Map<Identity, List<Text>>,
  changed: Map<Text, Wine>,
) -> Set<Text> {
  var first_rows = Map<Text, Int>(), repeated = Set<Text>()
  for each in reverse edits { first_rows[each.bottle.wine_id] = each.row }

  for _, ids in holders {
    first = ids.min_by(id => first_rows.get(id) else 0) else panic("an identity has a wine")
    repeated.extend(ids.filter(id => id != first and (changed.has(id) or changed.has(first))))
  }

  repeated
}

// The rows that would make a new wine which the sheet's columns can't tell from one of the
// cellar's, each with the field that it lacks.
fn ambiguous_rows(
  additions: [Draft],
  holders: Map<Identity, List<Text>>,
  columns: [Column],
) -> Map<Int, Text> {
  var rows = Map<Int, Text>()
  if additions.is_empty() { return rows }

  sent_fields = Set.of(columns.filter_map(each => each.wine_field()))
  lacking = lacking_fields(holders, sent_fields)
  for each in additions {
    if lacking.get(identity(each.wine)) is some(name) { rows[each.row] = name }
  }

  rows
}

// How the cellar's wines read with just those fields, unless that's exactly one of its wines. Each
// has the alphabetically first of the other fields in which such a wine has a value.
fn lacking_fields(
  holders: Map<Identity, List<Text>>,
  sent_fields: Set<Text>,
) -> Map<Identity, Text> {
  // A row that matches one of the cellar's wines in those fields joins a wine, or is refused.
  claim every wine, _ in holders {
    holders.has(narrowed(wine, sent_fields)) or result.has(narrowed(wine, sent_fields))
  }

  // One that matches a wine exactly isn't refused.
  claim every wine, _ in holders { not result.has(wine) }

  var lacking = Map<Identity, Text>()
  for wine, _ in holders {
    (left_out, _) = wine.1.first_where(pair => not sent_fields.has(pair.0)) else continue
    as_sent = narrowed(wine, sent_fields)
    if holders.has(as_sent) { continue }
    if lacking.get(as_sent) is some(other) and other < left_out { continue }
    lacking[as_sent] = left_out
  }

  lacking
}

fn narrowed(wine: Identity, fields: Set<Text>) -> Identity {
  (wine.0, wine.1.filter(pair => fields.has(pair.0)))
}

// Gives a new bottle its id, and the wine that has its name and details, or else a new one.
fn placed(
  take addition: Draft,
  edit holders: Map<Identity, List<Text>>,
  new_id: fn() -> Text,
) -> Change {
  wine_id = holders.get_or_insert_by(identity(addition.wine), () => [new_id()])[0]
  addition.with_ids(wine_id, new_id())
}

fn clashes(
  changes: [Change],
  repeated_wines: Set<Text>,
  ambiguous_rows: Map<Int, Text>,
  state: State,
) -> List<Problem> {
  in_sheet = Set.of(changes.map(each => each.bottle_id))
  var taken = Set<Bottling>(), problems = List<Problem>()
  for each in changes {
    key = bottling(each.bottle)
    is_taken = taken.has(key)
      or (state.bottles.find(it => it.bottling, key) is some((id, _)) and not in_sheet.has(id))
    taken.add(key)

    if ambiguous_rows.get(each.row) is some(name) {
      problems.push(ambiguity(each, :wine_detail(name)))
    } else if repeated_wines.has(each.bottle.wine_id) and state.bottles.has(each.bottle_id) {
      problems.push(duplicate(each, "Another wine has that name and those details."))
    } else if is_taken {
      problems.push(duplicate(each, "The wine already has that vintage in that size."))
    }

    if problems.size == max_problems { break }
  }

  problems
}

fn duplicate(at: Change, message: Str) -> Problem {
  Problem { row: at.row, error: :duplicate, message }
}

fn ambiguity(at: Change, needed: Column) -> Problem {
  heading = needed.heading()
  message = "A wine of that name has a detail that the sheet leaves out. Add the column {heading}."
  Problem { row: at.row, error: :ambiguous, column: heading, message }
}

// Writes just the wines and bottles that differ.
fn save(edit state: State, changes: [Change]) -> Counts {
  var counts = Counts {}
  for each in changes {
    if state.wines.get(each.bottle.wine_id) != each.wine {
      if state.wines.has(each.bottle.wine_id) {
        counts.wines_changed += 1
      } else {
        counts.wines_added += 1
      }

      state.wines.put(each.bottle.wine_id, each.wine)
    }

    if state.bottles.get(each.bottle_id) != each.bottle {
      if state.bottles.has(each.bottle_id) {
        counts.bottles_changed += 1
      } else {
        counts.bottles_added += 1
      }

      state.bottles.put(each.bottle_id, each.bottle)
    }
  }

  counts
}
