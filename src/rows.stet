// Reads a CSV file a line at a time, and says on which line it is damaged.

import csv

pub data BadRow { line: Int, problem: Text }

// The row that was read last, whose cells are found by the names in the header.
pub type Rows {
  reader: csv.LineReader,
  required: List<Text>,
  optional: List<Text>,
  has_header: Bool = false,
}

pub fn Rows.new(take required: List<Text>, take optional: List<Text>) -> Rows {
  Rows { reader: csv.named_line_reader(','), required, optional }
}

// Returns true if the line completes a row.
pub fn Rows.add_line(edit self, line: [u8]) -> Bool {
  spans_lines = @reader.is_mid_row()
  outcome = @reader.add_line(line)
  if outcome is :invalid(kind) { fail @malformed(kind) }
  if outcome is :row and spans_lines { @refuse_hidden_rows(@reader.row) }
  if not @has_header and not @reader.names.is_empty() {
    @has_header = true
    @refuse_hidden_rows(@reader.names)
    @check_columns(@reader.names)
  }

  outcome is :row
}

// An optional column that's spelled differently would be taken for a blank one.
fn Rows.check_columns(self, names: [Text]) {
  for column in @required + @optional {
    if names.has(column) { continue }
    if names.any(name => name.trim().lower_ascii() == column) {
      fail @bad("the column {column} has to be in lower case, with no spaces around it")
    }

    if @required.has(column) { fail @bad("the header has no column called {column}") }
  }
}

// Two stray quotes make valid CSV, in which one cell has the rows between them and all their
// commas.
fn Rows.refuse_hidden_rows(self, cells: [Text]) {
  if cells.any(cell => cell.has('\n') and cell.count(",") >= cells.size - 1) {
    fail @bad("a quote isn't closed until a later row")
  }
}

pub fn Rows.finish(edit self) {
  if @reader.end() is :invalid(kind) { fail @malformed(kind) }
  if not @has_header { fail BadRow { line: 1, problem: "there is no header" } }
}

fn Rows.malformed(self, kind: csv.ErrorKind) -> BadRow {
  BadRow { line: @reader.error_line(), problem: "{kind.message()}" }
}

pub fn Rows.bad(self, take problem: Text) -> BadRow { BadRow { line: @reader.line, problem } }

// A column that the file lacks counts as blank.
pub fn Rows.text(self, column: Str) -> Str { (@reader.get(column) else "").trim() }

pub fn Rows.required_text(self, column: Str) -> Str {
  text = @text(column)
  if text.is_empty() { fail @bad("{column} is blank") }
  text
}

// Returns none for a blank cell.
pub fn Rows.number(self, column: Str, low: Int, high: Int) -> Int? {
  claim if succeeds and result is some(number) { low <= number <= high }

  text = @text(column)
  if text.is_empty() { return none }
  if text.to_int() is some(number) and low <= number <= high { return number }
  fail @bad("{column} isn't a whole number from {low.with_commas()} to {high.with_commas()}")
}
