// Each character is one line.
fn block(repeated: Str, headings: Str, body: Str) -> Block {
  Block {
    repeated: lines_of(:heading, repeated),
    headings: lines_of(:heading, headings),
    body: lines_of(:bottle, body),
  }
}

fn lines_of(kind: Kind, letters: Str) -> List<Line> {
  letters.char_list().map(letter => Line { kind, text: "{letter}" })
}

fn shown(blocks: [Block], room: Int) -> List<Text> {
  paginate(blocks, room).map(page => page.lines.map(line => line.text.pad_end(1)).join(""))
}

test "a heading moves to the next page with its first bottle" {
  blocks = [block("", "A", "1"), block("", "B", "2")]
  expect shown(blocks, 5) == ["A1 B2"]
  expect shown(blocks, 4) == ["A1", "B2"]
}

test "a page that starts inside a group repeats its headings" {
  blocks = [block("", "A", "1"), block("a", "", "22"), block("a", "", "333")]
  expect shown(blocks[..2], 3) == ["A1", "a22"]
  expect shown(blocks, 4) == ["A122", "a333"]
}

expect shown([], 3).is_empty()
