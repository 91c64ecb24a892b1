// How tests put problems into words: each one's row and error, and its column if it has one. A
// message's wording is left out, but there has to be one.
pub fn in_words(problems: [Problem]) -> List<Text> {
  problems.map(found => {
    expect not found.message.is_empty()
    place = if found.column is some(heading) { " {heading}" } else { "" }
    "{found.row} {found.error}{place}"
  })
}
