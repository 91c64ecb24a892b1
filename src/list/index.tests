expect page_ranges([4]) == "4"
expect page_ranges([1, 2, 4, 6, 7, 8]) == "1-2, 4, 6-8"

test "an entry that's longer than a page goes on under a repeated heading" {
  entry = IndexEntry { term: "Brut", pages: List.filled_by(30, i => 101 + 2 * i) }
  pages = paging.paginate(blocks([entry], 40, 4), 4)
  expect pages.map(page => page.lines[0].text) == ["Index", "Index (suite)"]
  expect pages[1].lines.last()?.text == "      155, 157, 159"
}
