// Reads the CSV files, as either an English or an Austrian spreadsheet saves them.
import csv

// A mistake in an input file, in words for the person who can mend it.
pub data Invalid { message: Text }

// A row's cells as they're written, and the line on which it begins.
data Row { line: Size, cells: List<Text> }

const padding = ascii_set(" \t")

// A file that has semicolons between its cells has commas in its numbers. Any column that T has no
// field for holds notes.
pub fn rows<T: csv.Csv + Owned>(text: Str, price_column: Str? = none) -> List<T> {
  columns = csv.column_names<T>()
  separator = find_separator(text, columns)
  written = split(text, separator)
  options = csv.RecordOptions {
    trim_cells: true,
    decimal_mark: if separator == ';' { :comma } else { :point },
  }

  bare = without_notes(written, columns, separator) else text
  records = csv.decode_with<T>(
    bare,
    csv.Options { separator },
    skip_empty_rows: true,
    options,
  ) catch e {
    fail Invalid { message: "{e}" }
  }

  if price_column is some(column) { check_prices(written, column) }
  records
}

fn find_column(header: [Text], column: Str) -> Size? {
  header.find_where(heading => heading.trim_chars(padding) == column)
}

fn count_columns(header: [Text], columns: [Text]) -> Size {
  columns.count(column => find_column(header, column) is not none)
}

// The separator is the one that splits the header into the most of these columns. A guess from the
// shape of the rows only breaks a tie, since notes can mislead it.
fn find_separator(text: Str, columns: [Text]) -> csv.Separator {
  separators: List<csv.Separator> = [csv.guess_separator(text), ',', ';', '\t', '|']
  best = separators.max_by(separator => {
    var reader = csv.reader(text, separator)
    _ = reader.next() catch _ { return 0 }
    count_columns(reader.row, columns)
  })

  best else panic("there's a separator")
}

fn split(text: Str, separator: csv.Separator) -> List<Row> {
  var reader = csv.reader(text, separator), written = List<Row>()
  while reader.next() catch e { fail Invalid { message: "{e}" } } {
    written.push(Row { line: reader.line, cells: reader.row })
  }

  written
}

// The sheet with its notes and their headings emptied, so that they can't affect how it's read.
// Each row keeps its line. Returns none if there are no notes, or if a column is missing, as what
// looks like a heading of notes may then be its misspelt name.
fn without_notes(written: [Row], columns: [Text], separator: csv.Separator) -> Text? {
  header = (try written.first()).cells
  if header.size == columns.size or count_columns(header, columns) < columns.size { return none }

  is_note = header.map(heading => not columns.has(heading.trim_chars(padding)))
  var writer = csv.Writer.for_programs(separator), text = "", line = 1
  for row in written {
    for at, cell in row.cells {
      writer.write_cell(if is_note.get(at) == true { "" } else { cell })
    }

    lines = "\n".repeat(row.line - line) + writer.take_text()
    line += lines.count("\n")
    text.add(lines)
  }

  text
}

// A decimal's reader lets extra zeros through, so it would take 14.000 or 14,000 for 14 euros.
pub fn has_third_place(written: Str) -> Bool {
  (_, some(places)) = written.replace(",", ".").cut('.') else return false
  places.size >= 3 and places.bytes.all(byte => byte.is_digit())
}

pub fn check_price(name: Str, written: Str) {
  if has_third_place(written) {
    fail Invalid { message: "{name}: {written} has over 2 decimal places, or a mark for thousands" }
  }
}

// Checks how a column is written, in a sheet whose records have been read.
fn check_prices(written: [Row], column: Str) {
  at = find_column(written[0].cells, column) else panic("the sheet has the column")
  for row in written[1..] {
    if row.cells.get(at) is some(cell) { check_price(column, cell.trim()) }
  }
}

// The report knows an intake or a catalog's item only by its label, so no two may share one.
pub spec fn are_distinct(labels: [Text]) -> Bool {
  every j in 0..labels.size {
    every i in 0..j { labels[i] != labels[j] }
  }
}

pub fn check_distinct(labels: [Text]) {
  claim succeeds == are_distinct(labels)

  var seen = Set<Text>()
  for done, label in labels {
    invariant every other: Text { seen.has(other) == labels[..done].has(other) }

    if seen.has(label) { fail Invalid { message: "{label} is listed twice" } }
    seen.add(label)
  }
}
