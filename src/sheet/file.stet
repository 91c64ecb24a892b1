// Splits a file that was sent into its header and its rows.
import csv
import /src/field { Schema }
import ./column { Column }
import ./marks { unmarked }
import ./problem { BadSheet, Problem, max_problems }

// A row that isn't empty, with a cell for each of the header's columns.
pub data Record { number: Int, columns: [Column], cells: [Text] }

// A cell's text, which is empty if the sheet leaves its column out.
pub fn Record.text(self, wanted: Column) -> Text {
  if @columns.find(wanted) is some(at) { unmarked(@cells[at]) } else { "" }
}

// Passes `accept` each record in turn, and returns the header's columns. Fails with the first
// faulty rows, including those that `accept` fails on.
pub fn each_record(file: [u8], schema: Schema, accept: fn(Record) fails Problem) -> List<Column> {
  var reader = Reader(file), problems = List<Problem>()
  columns = reader.header(schema) catch Problem(found) { fail BadSheet { problems: [found] } }

  while not reader.rest.is_empty() and problems.size < max_problems {
    {
      reader.advance()
      cells = reader.lines.row[..]
      if cells.all(text => text.is_empty()) { continue }
      if cells.size != columns.size {
        fail reader.unreadable("The row has {cells.size} cells, and the header {columns.size}.")
      }

      accept(Record { number: reader.number, columns, cells })
    } catch Problem(found) {
      problems.push(found)
    }
  }

  if not problems.is_empty() { fail BadSheet { problems } }
  columns
}

// `number` is that of the row that was read last.
unique type Reader { rest: [u8], lines: csv.LineReader, number: Int = 0 }

fn Reader.new(file: [u8]) -> Reader {
  var lines = csv.line_reader(';')
  lines.max_row_bytes = file.size + 2  // A last row may be given a line ending.
  Reader { rest: file, lines }
}

// Reads a row, which has no cells if it's blank. It may take several of the file's lines.
fn Reader.advance(edit self) {
  @number += 1
  loop {
    end = if @rest.find('\n') is some(at) { at + 1 } else { @rest.size }
    outcome = if end == 0 { @lines.end() } else { @lines.add_line(@rest[..end]) }
    @rest = @rest[end..]
    if outcome is :invalid(kind) { fail @unreadable("The row can't be read: {kind.message()}.") }
    if not @lines.is_mid_row() { return }
  }
}

fn Reader.unreadable(self, message: Str) -> Problem {
  Problem { row: @number, error: :unreadable, message }
}

fn Reader.header(edit self, schema: Schema) -> List<Column> {
  @advance()
  if @lines.row.is_empty() { fail @unreadable("The first row has to name the columns.") }

  known = column.all(schema)
  var columns = List<Column>()
  for heading in @lines.row {
    found = known.first_where(each => each.heading() == heading)
      else fail bad_column(heading, "There's no such column.")
    if columns.has(found) { fail bad_column(heading, "The column is there twice.") }
    columns.push(found)
  }

  columns
}

fn bad_column(heading: Str, message: Str) -> Problem {
  Problem { row: 1, error: :bad_column, column: heading, message }
}
