// Reads the rows of a spreadsheet that was saved as CSV, and says where a mistake is. It also
// writes them, since a report may be read back as a table.

import csv
import ./characters { hint, is_printable_ascii, with_ordinary_spaces }

// A mistake in the table as a whole has no line.
pub data Mistake { line: Int?, message: Text }

pub type Row { reader: read csv.Reader }

// The columns may be in any order, among others. Cells may be separated by semicolons or commas.
pub fn each_row(text: Str, columns: [Text], visit: fn(Row) fails Mistake, optional: [Text] = []) {
  var reader = csv.named_reader(text, separator_in(text, columns)) catch e { fail malformed(e) }
  reader.rename_columns(column_name) catch e { fail malformed(e) }
  for column in columns {
    if not reader.names.has(column) { fail missing_column(column, reader.names) }
  }

  // Whoever wrote a heading that looks just like an optional column's meant it to be read.
  for column in optional {
    if not reader.names.has(column) and lookalike_of(column, reader.names) is not none {
      fail missing_column(column, reader.names)
    }
  }

  loop {
    has_row = reader.next() catch e { fail malformed(e) }
    if not has_row { break }

    // A spreadsheet writes an empty row as just its separators.
    if not reader.row.all(cell => cell.is_blank()) { visit(Row { reader }) }
  }
}

fn column_name(heading: Str) -> Text { with_ordinary_spaces(heading).trim().lower_ascii() }

fn missing_column(column: Str, headings: [Text]) -> Mistake {
  message = "there's no column named {column}"
  lookalike = lookalike_of(column, headings) else return Mistake { line: 1, message }
  Mistake { line: 1, message: "{message}, only \"{lookalike}\"{hint(lookalike)}" }
}

// A heading may look just like the column's name.
fn lookalike_of(column: Str, headings: [Text]) -> Text? {
  headings.first_where(heading => {
    heading.char_list().filter(is_printable_ascii) == column.char_list()
  })
}

// The separator that finds the most of these columns. Only the heading row decides, so that a
// mistake further down is reported where it is.
fn separator_in(text: Str, columns: [Text]) -> csv.Separator {
  separators: [csv.Separator] = [';', ',', '\t', '|']
  separators.max_by(separator => {
    var reader = csv.reader(text, separator)
    _ = reader.next() catch _ { return -1 }
    reader.row.count(heading => columns.has(column_name(heading)))
  }) else panic("there are separators")
}

pub fn no_rows() -> Mistake {
  Mistake { line: none, message: "there are no rows under the headings" }
}

fn malformed(error: csv.ParseError) -> Mistake {
  Mistake { line: error.line, message: "{error.kind.message()}" }
}

pub fn Row.mistake(self, message: Str) -> Mistake { Mistake { line: @reader.line, message } }

// A cell as it's written, without the spaces around it.
pub fn Row.text(self, column: Str) -> Str {
  characters.trim(@reader.get(column) else panic("each_row was given this column"))
}

// The same, for free text. Two stray quotes would make one such cell of all the rows between them.
pub fn Row.one_line(self, column: Str) -> Str {
  cell = @reader.get(column) else panic("each_row was given this column")
  if cell.has('\n') or cell.has('\r') {
    fail @mistake("{column}: the cell has a line break, which a stray quote can cause")
  }

  characters.trim(cell)
}

// Like `text`, for a column that may be left out.
pub fn Row.text_or_blank(self, column: Str) -> Str { characters.trim(@reader.get(column) else "") }

// `expected` describes what `parse` accepts, as in "a price".
pub fn Row.value<T: Owned>(self, column: Str, expected: Str, parse: fn(Str) -> T?) -> T {
  text = @text(column)

  // A price list has millions of values, and nearly all can be read without making a copy.
  if text.is_ascii() { return @parsed(column, text, expected, parse) }
  @parsed(column, with_ordinary_spaces(text), expected, parse)
}

// Reads a cell that has one or more values, with spaces or line breaks between them.
pub fn Row.values<T: Owned>(self, column: Str, expected: Str, parse: fn(Str) -> T?) -> List<T> {
  cell = with_ordinary_spaces(@text(column))
  words = cell.words().list()
  if words.is_empty() {
    fail @mistake("{column}: expected {expected}, but the cell is empty")
  }

  words.map(word => @parsed(column, word, expected, parse))
}

fn Row.parsed<T: Owned>(self, column: Str, text: Str, expected: Str, parse: fn(Str) -> T?) -> T {
  parse(text) else fail @mistake("{column}: expected {expected}, but got \"{text}\"{hint(text)}")
}

pub fn csv_text(rows: [List<Text>]) -> Text {
  var writer = csv.Writer.for_people(';')
  for row in rows { writer.write_row(row) }
  writer.take_text()
}

// A cell as `csv_text` writes it, with a ' before anything that a spreadsheet would run as a
// formula.
pub fn as_written(cell: Str) -> Text {
  rows = csv.rows(csv_text([["1", copy cell]]), ';') catch _ {
    panic("what's written is valid CSV")
  }

  rows[0][1]
}
