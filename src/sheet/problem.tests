// How tests put problems into words: each one's row and error, and its column if it has one. A
// message's wording is left out, but there has to be one.
pub fn in_words(problems: [Problem]) -> List<Text> {
  problems.map(found => {
    expect not found.message.is_empty()
    place = if found.column is some(heading) { " {heading}" } else { "" }
    "{found.row} {found.error}{place}"
  })
}

fn on_rows(rows: [Int], error: Fault) -> List<Problem> {
  rows.map(row => Problem { row, error, message: "It clashes." })
}

test "each of the first 100 faulty rows is reported once, with the first of its problems" {
  odd = on_rows(List.filled_by(100, i => 2 * i + 3), :ambiguous)
  every_row = on_rows(List.filled_by(100, i => i + 2), :duplicate)
  expect in_words(to_report(odd + every_row))
    == List.filled_by(100, i => if i % 2 == 0 { "{i + 2} duplicate" } else { "{i + 2} ambiguous" })
}
