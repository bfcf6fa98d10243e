// Reads the CSV files, as either an English or an Austrian spreadsheet saves them.
import csv

// A mistake in an input file, in words for the person who can mend it.
pub data Invalid { message: Text }

// A file that has semicolons between its cells has commas in its numbers.
pub fn rows<T: csv.Csv + Owned>(text: Str) -> List<T> {
  separator = csv.guess_separator(text)
  records = csv.RecordOptions {
    trim_cells: true,
    decimal_mark: if separator == ';' { :comma } else { :point },
  }

  csv.decode_with<T>(text, csv.Options { separator }, skip_empty_rows: true, records) catch e {
    fail Invalid { message: "{e}" }
  }
}
