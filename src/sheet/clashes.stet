// Finds the rows that are sound by themselves, but clash with the cellar or with one another.
//
// Each finder returns its problems in row order, and stops once it has as many as a reply can list.
import /src/state { Bottling, State, bottling }
import ./column { Column }
import ./matching { CellarWines, Identity }
import ./problem { Problem, max_problems }
import ./proposal { Change, Draft }

// The rows that would make a new wine which the sheet's columns can't tell from one of the
// cellar's.
pub fn ambiguous_wines(additions: [Draft], columns: [Column], wines: CellarWines) -> List<Problem> {
  var problems = List<Problem>()
  if additions.is_empty() { return problems }

  lacking = lacking_fields(wines, Set.of(columns.filter_map(each => each.wine_field())))
  if lacking.is_empty() { return problems }

  for each in additions {
    name = lacking.get(Identity(each.wine)) else continue
    problems.push(ambiguity(each.row, :wine_detail(name)))
    if problems.size == max_problems { break }
  }

  problems
}

// How the cellar's wines read with just those fields, unless that's exactly one of its wines. Each
// has the alphabetically first of the other fields in which such a wine has a value.
fn lacking_fields(wines: CellarWines, sent_fields: Set<Text>) -> Map<Identity, Text> {
  // A row that matches one of the cellar's wines in those fields joins a wine, or is refused.
  claim every wine, _ in wines.ids_by_identity {
    wines.ids_by_identity.has(wine.narrowed(sent_fields)) or result.has(wine.narrowed(sent_fields))
  }

  // One that matches a wine exactly isn't refused.
  claim every wine, _ in wines.ids_by_identity { not result.has(wine) }

  var lacking = Map<Identity, Text>()
  for wine, _ in wines.ids_by_identity {
    (left_out, _) = wine.details.first_where(((name, _)) => not sent_fields.has(name)) else continue
    as_sent = wine.narrowed(sent_fields)
    if wines.ids_by_identity.has(as_sent) { continue }
    if lacking.get(as_sent) is some(other) and other < left_out { continue }
    lacking[as_sent] = left_out
  }

  lacking
}

// The rows whose wine would be the same as one that isn't in the sheet, or is earlier in it.
pub fn duplicate_wines(edits: [Change], wines: CellarWines) -> List<Problem> {
  repeated = repeated_wine_ids(edits, wines)
  var problems = List<Problem>()
  for each in edits {
    if not repeated.has(each.bottle.wine_id) { continue }
    problems.push(duplicate(each.row, "Another wine has that name and those details."))
    if problems.size == max_problems { break }
  }

  problems
}

// An earlier release may have left two wines the same, and that's no fault of a sheet that changes
// neither.
fn repeated_wine_ids(edits: [Change], wines: CellarWines) -> Set<Text> {
  var first_rows = Map<Text, Int>(), repeated = Set<Text>()
  for each in reverse edits { first_rows[each.bottle.wine_id] = each.row }

  for _, ids in wines.ids_by_identity {
    if ids.size == 1 { continue }
    original = original_of(ids, first_rows)
    is_original_changed = wines.changed_ids.has(original)
    repeated.extend(
      ids.filter(id => id != original and (is_original_changed or wines.changed_ids.has(id)))
    )
  }

  repeated
}

// Which of several wines that are the same isn't at fault: one that has no row in the sheet, or
// else the one whose row comes first.
fn original_of(ids: [Text], first_rows: Map<Text, Int>) -> Text {
  if ids.first_where(id => not first_rows.has(id)) is some(outside) { return outside }
  ids.min_by(id => first_rows[id]) else panic("an identity has a wine")
}

// The rows whose bottle would be the same as one that isn't in the sheet, or is earlier in it.
// `changes` are in row order, and none after `last_row` is reported.
pub fn duplicate_bottles(changes: [Change], last_row: Int?, state: State) -> List<Problem> {
  in_sheet = Set.of(changes.map(each => each.bottle_id))
  var taken = Set<Bottling>(), problems = List<Problem>()
  for each in changes {
    if last_row is some(last) and each.row > last { break }
    key = bottling(each.bottle)
    is_taken = taken.has(key)
      or (state.bottles.find(it => it.bottling, key) is some((id, _)) and not in_sheet.has(id))
    taken.add(key)
    if not is_taken { continue }
    problems.push(duplicate(each.row, "The wine already has that vintage in that size."))
    if problems.size == max_problems { break }
  }

  problems
}

fn duplicate(row: Int, message: Str) -> Problem { Problem { row, error: :duplicate, message } }

fn ambiguity(row: Int, needed: Column) -> Problem {
  heading = needed.heading()
  message = "A wine of that name has a detail that the sheet leaves out. Add the column {heading}."
  Problem { row, error: :ambiguous, column: heading, message }
}
