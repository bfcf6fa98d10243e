// Reads the CSV files, however a spreadsheet saved them. Their cells may be separated by commas,
// semicolons, tabs or bars. With semicolons, numbers have a decimal comma, and otherwise a point.
import csv
import ./ditto
import ./input { Invalid }

// A sheet's separator, and its first row's cells without the padding around them.
data Header { separator: csv.Separator, headings: List<Text> }

// A row's cells as they're written, and the line on which it begins.
data Row { line: Size, cells: List<Text> }

const padding = ascii_set(" \t")

// Any column that T has no field for holds notes. `label_column` has the sheet's names, points or
// grades. Only the first mistake is reported, so the order of the passes decides which that is.
pub fn rows<T: csv.Csv + Owned>(
  text: Str,
  label_column: Str? = none,
  price_column: Str? = none,
) -> List<T> {
  columns = csv.column_names<T>()
  header = find_header(text, columns)

  // 1. Ditto marks come first, since splitting would accept them, or blame the wrong line.
  label_at = if label_column is some(column) { header.find(column) } else { none }
  ditto.check(text, header.separator, label_at)

  // 2. Splitting refuses text that isn't CSV. It sees the notes too, as a stray quote in one of
  // them leaves it unclear where the rows end.
  written = split(text, header.separator)

  // 3. Decoding refuses a missing column, a row of the wrong length and a value that doesn't fit.
  // The decoder takes only text, and would refuse notes that share a heading or have a row to
  // themselves. So a sheet with notes is written out again without them.
  records = decode<T>(without_notes(written, header, columns) else text, header.separator)

  // 4. Prices come last, when their column is known to be there and to hold numbers. They're
  // checked as they're written, since a decoded 14.000 is just 14.
  if price_column is some(column) { check_prices(written[1..], header, column) }
  records
}

// The separator is the one that splits the first row into the most of these columns. A guess from
// the shape of the rows only breaks a tie, since notes can mislead it.
fn find_header(text: Str, columns: [Text]) -> Header {
  separators: List<csv.Separator> = [csv.guess_separator(text), ',', ';', '\t', '|']
  headers = separators.map(separator => Header.read(text, separator))
  headers.max_by(header => header.count(columns)) else panic("there's a separator")
}

// A first row that can't be split at this separator has no headings.
fn Header.read(text: Str, separator: csv.Separator) -> Header {
  var reader = csv.reader(text, separator)
  _ = reader.next() catch _ { return Header { separator, headings: [] } }
  Header { separator, headings: reader.row.map(cell => copy cell.trim_chars(padding)) }
}

fn Header.find(self, column: Str) -> Size? { @headings.find_where(heading => heading == column) }

// How many of these columns the sheet has.
fn Header.count(self, columns: [Text]) -> Size { columns.count(column => @headings.has(column)) }

fn split(text: Str, separator: csv.Separator) -> List<Row> {
  var reader = csv.reader(text, separator), written = List<Row>()
  while reader.next() catch e { fail Invalid { message: "{e}" } } {
    written.push(Row { line: reader.line, cells: reader.row })
  }

  written
}

// The sheet with its notes and their headings emptied, so that they can't affect how it's read.
// Each row keeps its line. Returns none if there are no notes, or if a column is missing, as what
// looks like a heading of notes may then be its misspelt name.
fn without_notes(written: [Row], header: Header, columns: [Text]) -> Text? {
  if header.headings.size == columns.size or header.count(columns) < columns.size { return none }

  is_note = header.headings.map(heading => not columns.has(heading))
  var writer = csv.Writer.for_programs(header.separator), text = "", line = 1
  for row in written {
    for at, cell in row.cells {
      writer.write_cell(if is_note.get(at) == true { "" } else { cell })
    }

    lines = "\n".repeat(row.line - line) + writer.take_text()
    line += lines.count("\n")
    text.add(lines)
  }

  text
}

fn decode<T: csv.Csv + Owned>(text: Str, separator: csv.Separator) -> List<T> {
  options = csv.RecordOptions {
    trim_cells: true,
    decimal_mark: if separator == ';' { :comma } else { :point },
  }

  csv.decode_with<T>(text, csv.Options { separator }, skip_empty_rows: true, options) catch e {
    fail Invalid { message: "{e}" }
  }
}

fn check_prices(body: [Row], header: Header, column: Str) {
  at = header.find(column) else panic("the sheet has the column")
  for row in body {
    if row.cells.get(at) is some(cell) { input.check_price(column, cell.trim()) }
  }
}

// The report knows an intake or a catalog's item only by its label, so no two may share one.
pub spec fn are_distinct(labels: [Text]) -> Bool {
  every j in 0..labels.size {
    every i in 0..j { labels[i] != labels[j] }
  }
}

pub fn check_distinct(labels: [Text]) {
  claim succeeds == are_distinct(labels)

  var seen = Set<Text>()
  for done, label in labels {
    invariant every other: Text { seen.has(other) == labels[..done].has(other) }

    if seen.has(label) { fail Invalid { message: "{label} is listed twice" } }
    seen.add(label)
  }
}
