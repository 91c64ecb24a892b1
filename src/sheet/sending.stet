// Works out all that a sent sheet changes, and then saves it.
import json { Json }
import /src/state { State }
import ./clashes
import ./matching { CellarWines }
import ./problem { BadSheet, max_problems }
import ./proposal { Change, Proposal }

pub data Counts {
  wines_added: Int = 0,
  wines_changed: Int = 0,
  bottles_added: Int = 0,
  bottles_changed: Int = 0,
}

pub Counts is Json

// Fails with BadSheet before it has changed anything. The quotas are left to `State.rules`.
pub fn apply(edit state: State, sheet: [u8], new_id: fn() -> Text) -> Counts {
  claim if fails { identical(state, old state) }
  claim removes_nothing(old state, state)

  Proposal { columns, edits, additions } = proposal.of(sheet, state)
  wines = CellarWines(edits, state)
  of_wines = problem.to_report(
    clashes.ambiguous_wines(additions, columns, wines) + clashes.duplicate_wines(edits, wines)
  )

  var changes = edits
  changes.append(matching.placed(additions, wines, new_id))
  changes.sort_by_int(each => each.row)

  // If the wines' problems already fill a reply, no later row would be listed. A row whose wine and
  // bottle both clash is told of its wine.
  last_row = of_wines.get(max_problems - 1)?.row
  problems = problem.to_report(of_wines + clashes.duplicate_bottles(changes, last_row, state))
  if not problems.is_empty() { fail BadSheet { problems } }
  save(edit state, changes)
}

spec fn removes_nothing(before: State, after: State) -> Bool {
  every id: Text {
    (before.wines.row(id) is none or after.wines.row(id) is not none)
      and (before.bottles.row(id) is none or after.bottles.row(id) is not none)
  }
}

// Writes just the wines and bottles that differ.
fn save(edit state: State, changes: [Change]) -> Counts {
  var counts = Counts {}
  for each in changes {
    if state.wines.get(each.bottle.wine_id) != each.wine {
      if state.wines.has(each.bottle.wine_id) {
        counts.wines_changed += 1
      } else {
        counts.wines_added += 1
      }

      state.wines.put(each.bottle.wine_id, each.wine)
    }

    if state.bottles.get(each.bottle_id) != each.bottle {
      if state.bottles.has(each.bottle_id) {
        counts.bottles_changed += 1
      } else {
        counts.bottles_added += 1
      }

      state.bottles.put(each.bottle_id, each.bottle)
    }
  }

  counts
}
