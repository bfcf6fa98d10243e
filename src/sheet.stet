// Reads the CSV files, as either an English or an Austrian spreadsheet saves them.
import csv
import ./input { Invalid }

// A row's cells as they're written, and the line on which it begins.
data Row { line: Size, cells: List<Text> }

const padding = ascii_set(" \t")
const line_breaks = ascii_set("\r\n")

// A file that has semicolons between its cells has commas in its numbers. Any column that T has no
// field for holds notes. `label_column` has the sheet's names, points or grades.
pub fn rows<T: csv.Csv + Owned>(
  text: Str,
  label_column: Str? = none,
  price_column: Str? = none,
) -> List<T> {
  columns = csv.column_names<T>()
  separator = find_separator(text, columns)
  check_line_breaks(text, separator, label_column)

  written = split(text, separator)
  options = csv.RecordOptions {
    trim_cells: true,
    decimal_mark: if separator == ';' { :comma } else { :point },
  }

  bare = without_notes(written, columns, separator) else text
  records = csv.decode_with<T>(
    bare,
    csv.Options { separator },
    skip_empty_rows: true,
    options,
  ) catch e {
    fail Invalid { message: "{e}" }
  }

  if price_column is some(column) { check_prices(written, column) }
  records
}

fn find_column(header: [Text], column: Str) -> Size? {
  header.find_where(heading => heading.trim_chars(padding) == column)
}

fn count_columns(header: [Text], columns: [Text]) -> Size {
  columns.count(column => find_column(header, column) is not none)
}

// The separator is the one that splits the header into the most of these columns. A guess from the
// shape of the rows only breaks a tie, since notes can mislead it.
fn find_separator(text: Str, columns: [Text]) -> csv.Separator {
  separators: List<csv.Separator> = [csv.guess_separator(text), ',', ';', '\t', '|']
  separators.max_by(separator => count_columns(read_header(text, separator), columns))
    else panic("there's a separator")
}

// A header that can't be split at this separator has no columns.
fn read_header(text: Str, separator: csv.Separator) -> List<Text> {
  var reader = csv.reader(text, separator)
  _ = reader.next() catch _ { return [] }
  reader.row
}

// To CSV, two ditto marks are the quotes around one cell, which swallows the rows between them.
// This looks at the text itself, because a CSV reader blames a later line if the marks don't pair
// up.
fn check_line_breaks(text: Str, separator: csv.Separator, label_column: Str?) {
  header = read_header(text, separator)
  label_at = if label_column is some(column) { find_column(header, column) } else { none }

  var rest = text.trim_prefix("\u{feff}"), line = 1, at = 0
  loop {
    written = first_cell(rest, separator)
    if written.strip_prefix(`"`) is some(cell) and cell.find_in(line_breaks) is not none {
      if at == label_at or begins_like_ditto(cell, separator) {
        fail Invalid {
          message: "a cell has a line break, and may be rows joined by ditto marks, on line {line}",
        }
      }

      line += cell.count("\n")
    }

    ending = rest.get(written.size) else return
    if not ends_cell(ending, separator) { return }  // `split` refuses text after a closing quote.
    (line, at) = if ending == '\n' { (line + 1, 0) } else { (line, at + 1) }
    rest = rest[written.size + 1..]
  }
}

// The cell that the text begins with, and any quotes around it.
fn first_cell(text: Str, separator: csv.Separator) -> Str {
  if not text.starts_with(`"`) {
    return text[..text.bytes.find_where(byte => ends_cell(byte, separator)) else text.size]
  }

  var is_open = false
  for at, byte in text.bytes {
    if byte == '"' { is_open = not is_open } else if not is_open { return text[..at] }
  }

  text
}

fn ends_cell(byte: u8, separator: csv.Separator) -> Bool {
  byte == separator or line_breaks.has(byte)
}

// A ditto mark stands alone, so what follows it is the end of its cell or of its row.
fn begins_like_ditto(cell: Str, separator: csv.Separator) -> Bool {
  first =
    cell.bytes.first_where(byte => byte == separator or not padding.has(byte)) else return false
  ends_cell(first, separator)
}

fn split(text: Str, separator: csv.Separator) -> List<Row> {
  var reader = csv.reader(text, separator), written = List<Row>()
  while reader.next() catch e { fail Invalid { message: "{e}" } } {
    written.push(Row { line: reader.line, cells: reader.row })
  }

  written
}

// The sheet with its notes and their headings emptied, so that they can't affect how it's read.
// Each row keeps its line. Returns none if there are no notes, or if a column is missing, as what
// looks like a heading of notes may then be its misspelt name.
fn without_notes(written: [Row], columns: [Text], separator: csv.Separator) -> Text? {
  header = (try written.first()).cells
  if header.size == columns.size or count_columns(header, columns) < columns.size { return none }

  is_note = header.map(heading => not columns.has(heading.trim_chars(padding)))
  var writer = csv.Writer.for_programs(separator), text = "", line = 1
  for row in written {
    for at, cell in row.cells {
      writer.write_cell(if is_note.get(at) == true { "" } else { cell })
    }

    lines = "\n".repeat(row.line - line) + writer.take_text()
    line += lines.count("\n")
    text.add(lines)
  }

  text
}

// Checks how a column is written, in a sheet whose records have been read.
fn check_prices(written: [Row], column: Str) {
  at = find_column(written[0].cells, column) else panic("the sheet has the column")
  for row in written[1..] {
    if row.cells.get(at) is some(cell) { input.check_price(column, cell.trim()) }
  }
}

// The report knows an intake or a catalog's item only by its label, so no two may share one.
pub spec fn are_distinct(labels: [Text]) -> Bool {
  every j in 0..labels.size {
    every i in 0..j { labels[i] != labels[j] }
  }
}

pub fn check_distinct(labels: [Text]) {
  claim succeeds == are_distinct(labels)

  var seen = Set<Text>()
  for done, label in labels {
    invariant every other: Text { seen.has(other) == labels[..done].has(other) }

    if seen.has(label) { fail Invalid { message: "{label} is listed twice" } }
    seen.add(label)
  }
}
