test "a refusal says what to do if no page can be long enough" {
  lines_needed = each(7, 500, 501)
  expect refusal_message(lines_needed).contains("widen the page or print fewer details")
    == (lines_needed > 500)
}
