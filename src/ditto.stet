// Finds the cells of a sheet that may be rows joined by ditto marks. To CSV, two such marks are the
// quotes around one cell, which swallows the rows between them.
import csv
import ./input { Invalid }

const padding = ascii_set(" \t")
const line_breaks = ascii_set("\r\n")

// Refuses a cell with a line break if it's in the column of labels, or begins as ditto marks would.
// This scans the text itself, because a CSV reader blames a later line if the marks don't pair up.
// It leaves every other mistake to that reader.
pub fn check(text: Str, separator: csv.Separator, label_at: Size?) {
  var rest = text.trim_prefix("\u{feff}"), line = 1, at = 0
  loop {
    written = first_cell(rest, separator)
    if written.strip_prefix(`"`) is some(cell) and cell.find_in(line_breaks) is not none {
      if at == label_at or begins_like_ditto(cell, separator) {
        fail Invalid {
          message: "a cell has a line break, and may be rows joined by ditto marks, on line {line}",
        }
      }

      line += cell.count("\n")
    }

    ending = rest.get(written.size) else return
    if not ends_cell(ending, separator) { return }  // There's text after a closing quote.
    (line, at) = if ending == '\n' { (line + 1, 0) } else { (line, at + 1) }
    rest = rest[written.size + 1..]
  }
}

// The cell that the text begins with, and any quotes around it.
fn first_cell(text: Str, separator: csv.Separator) -> Str {
  if not text.starts_with(`"`) {
    return text[..text.bytes.find_where(byte => ends_cell(byte, separator)) else text.size]
  }

  var is_open = false
  for at, byte in text.bytes {
    if byte == '"' { is_open = not is_open } else if not is_open { return text[..at] }
  }

  text
}

fn ends_cell(byte: u8, separator: csv.Separator) -> Bool {
  byte == separator or line_breaks.has(byte)
}

// A ditto mark stands alone, so what follows it is the end of its cell or of its row.
fn begins_like_ditto(cell: Str, separator: csv.Separator) -> Bool {
  first =
    cell.bytes.first_where(byte => byte == separator or not padding.has(byte)) else return false
  ends_cell(first, separator)
}
