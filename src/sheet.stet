// Reads the CSV files, as either an English or an Austrian spreadsheet saves them.
import csv

// A mistake in an input file, in words for the person who can mend it.
pub data Invalid { message: Text }

// A file that has semicolons between its cells has commas in its numbers.
pub fn rows<T: csv.Csv + Owned>(text: Str) -> List<T> {
  separator = csv.guess_separator(text)
  records = csv.RecordOptions {
    trim_cells: true,
    decimal_mark: if separator == ';' { :comma } else { :point },
  }

  csv.decode_with<T>(text, csv.Options { separator }, skip_empty_rows: true, records) catch e {
    fail Invalid { message: "{e}" }
  }
}

// A decimal's reader lets extra zeros through, so it would take 14.000 or 14,000 for 14 euros.
pub fn has_third_place(written: Str) -> Bool {
  (_, some(places)) = written.replace(",", ".").cut('.') else return false
  places.size >= 3 and places.bytes.all(byte => byte.is_digit())
}

pub fn check_price(name: Str, written: Str) {
  if has_third_place(written) {
    fail Invalid { message: "{name}: {written} has over 2 decimal places, or a mark for thousands" }
  }
}

// Checks how a column is written, in a file that `rows` has accepted.
pub fn check_prices(text: Str, column: Str) {
  cells = csv.rows(text, csv.guess_separator(text)) catch e { fail Invalid { message: "{e}" } }
  at = cells[0].find_where(name => name.trim() == column) else panic("the file has the column")
  for row in cells[1..] {
    if row.get(at) is some(cell) { check_price(column, cell.trim()) }
  }
}

// The report knows an intake or a catalog's item only by its label, so no two may share one.
pub spec fn are_distinct(labels: [Text]) -> Bool {
  every j in 0..labels.size {
    every i in 0..j { labels[i] != labels[j] }
  }
}

pub fn check_distinct(labels: [Text]) {
  claim succeeds == are_distinct(labels)

  var seen = Set<Text>()
  for done, label in labels {
    invariant every other: Text { seen.has(other) == labels[..done].has(other) }

    if seen.has(label) { fail Invalid { message: "{label} is listed twice" } }
    seen.add(label)
  }
}
