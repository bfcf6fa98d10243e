// Reads the CSV files, as either an English or an Austrian spreadsheet saves them.
import csv

// A mistake in an input file, in words for the person who can mend it.
pub data Invalid { message: Text }

// A file that has semicolons between its cells has commas in its numbers.
pub fn rows<T: csv.Csv + Owned>(text: Str) -> List<T> {
  separator = csv.guess_separator(text)
  records = csv.RecordOptions {
    trim_cells: true,
    decimal_mark: if separator == ';' { :comma } else { :point },
  }

  csv.decode_with<T>(text, csv.Options { separator }, skip_empty_rows: true, records) catch e {
    fail Invalid { message: "{e}" }
  }
}

// The report knows an intake, a pipe or a nozzle only by its label, so no two may share one.
pub spec fn are_distinct(labels: [Text]) -> Bool {
  every j in 0..labels.size {
    every i in 0..j { labels[i] != labels[j] }
  }
}

pub fn check_distinct(labels: [Text]) {
  claim succeeds == are_distinct(labels)

  var seen = Set<Text>()
  for done, label in labels {
    invariant every other: Text { seen.has(other) == labels[..done].has(other) }

    if seen.has(label) { fail Invalid { message: "{label} is listed twice" } }
    seen.add(label)
  }
}
