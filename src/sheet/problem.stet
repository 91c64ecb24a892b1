// Why a sheet is refused.
import json { Json }

pub const max_problems = 100

pub type Fault =
  | unreadable
  | bad_column
  | bad_value
  | not_found
  | stale
  | disagrees
  | duplicate
  | ambiguous

// The header is row 1.
pub data Problem { row: Int, error: Fault, column: Text? = none, message: Text }
pub Problem is Json

pub data BadSheet { problems: List<Problem> }

// What a reply lists of these: the first faulty rows in order, each with the first of its problems.
pub fn to_report(take problems: List<Problem>) -> List<Problem> {
  problems.sort_by_int(found => found.row)
  problems.dedup_by(found => found.row)
  problems.truncate(max_problems)
  problems
}
