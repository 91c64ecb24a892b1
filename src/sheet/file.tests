// Describes each record that's read, or else each problem.
fn outcome(file: [u8]) -> List<Text> {
  var found = List<Text>()
  _ = each_record(
    file,
    Schema([]),
    record => found.push("{record.number} {record.cells.join("|")}"),
  ) catch bad {
    return problem.in_words(bad.problems)
  }

  found
}

test "empty rows are skipped but counted, and a line break in a cell isn't" {
  mark = each("", "\u{feff}")
  end = each("\n", "\r\n")
  last = each("", "\n")
  rows: List<Text> = [`"name";size`, "a;1", "", ";", `"";;;`, "\"b\n\nc\";2", `"d;""e""";`]
  expect outcome("{mark}{rows.join(end)}{last}") == ["2 a|1", "6 b\n\nc|2", `7 d;"e"|`]
}

test "each broken row is reported, and reading goes on" {
  file = concat(["name;size\na\"b;1\nc;2\nd\ne;3;\nRos", [u8(0xe9)], ";4\nf\rg;5\n\"h;6\ni;7\n"])
  expect outcome(file) == [2, 4, 5, 6, 7, 8].map(row => "{row} unreadable")
}

test "a header names known columns, once each" {
  expect outcome("size;price.shops;nom\n\"") == ["1 bad_column price.shops"]
  expect outcome("size;name;size\n") == ["1 bad_column size"]
  expect outcome("wine.size\n") == ["1 bad_column wine.size"]
  expect outcome("name,size\n") == ["1 bad_column name,size"]
  expect outcome("name").is_empty()
}

test "a file has to start with a header" {
  expect outcome(each("", "\u{feff}", "\nname\n", "\"name\n")) == ["1 unreadable"]
}

test "only the first 100 faulty rows are reported" {
  expect outcome("name\n" + "a;b\n".repeat(150)) == List.filled_by(100, i => "{i + 2} unreadable")
}

test "a row may be as long as the file" {
  expect outcome("name\n" + "a".repeat(1_100_000))[0].size == 1_100_002
}
