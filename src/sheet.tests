// These tests save each kind of sheet in many ways, and read it with the program's own reader.
import ./catalog { Battery, Nozzle, Pipe }
import ./profile { Route }
import ./samples
import ./seasons { History }

type Kind = flows | profile | pipes | nozzles | batteries

table Kind.sample(self) -> Str {
  :flows     => "date,flow_l_s\n2024-07-01,7\n2024-07-02,6.5\n2024-07-03,0.125\n2024-07-04,3"
  :profile   => """
    point,slope_distance_m,elevation_m,intake_eur,flow_percent
    Spring,0,2109.5,2600,97.5
    ,100,2080,,
    Dip,200.25,2020,,
    Turbine,290,2042,,
    """
  :pipes     => """
    size_mm,grade,bore_mm,rating_bar,roughness_mm,eur_per_m
    63,PE100 PN10,55.4,10,0.03,8.40
    75,Steel,70,40,0,21
    """
  :nozzles   => "name,jet_mm,velocity_coefficient,eur\nN6,6,1,380\nN8,8.5,0.97,390.50"
  :batteries => "name,usable_kwh,max_kw,efficiency_percent,eur\nB5,5,3,90,4000\nB9,9,2.4,97.5,5486"
}

type Answer =
  | flows(History)
  | profile(List<Route>)
  | pipes(List<Pipe>)
  | nozzles(List<Nozzle>)
  | batteries(List<Battery>)

fn Kind.read(self, text: Str) -> Answer {
  match self {
    :flows => :flows(seasons.read_history(text, samples.summer_hut()))
    :profile => :profile(profile.read_routes(text))
    :pipes => :pipes(catalog.read_pipes(text))
    :nozzles => :nozzles(catalog.read_nozzles(text))
    :batteries => :batteries(catalog.read_batteries(text))
  }
}

// How a spreadsheet saves a file. `turn` moves that many of the first columns to the end.
data Layout {
  has_semicolons: Bool,
  has_crlf: Bool = false,
  has_byte_order_mark: Bool = false,
  turn: u8 = 0,
}

fn Layout.separator(self) -> Str {
  if @has_semicolons { ";" } else { "," }
}

// The sample's rows, with each cell as it's written.
fn Layout.grid(self, kind: Kind) -> List<List<Text>> {
  kind.sample().lines().map(line => {
    cells = line.split(',').map(cell => cell.replace(".", if @has_semicolons { "," } else { "." }))
    first = Int(@turn) % cells.size
    cells[first..] + cells[..first]
  })
}

fn Layout.saved(self, grid: [List<Text>]) -> Text {
  var text: Text = if @has_byte_order_mark { "\u{feff}" } else { "" }
  for row in grid {
    text.add(row.join(@separator()) + if @has_crlf { "\r\n" } else { "\n" })
  }

  text
}

table Piece | written: Str {
  word      | "eur"
  number    | "1,500"
  comma     | ","
  semicolon | ";"
  bar       | "|"
  tab       | "\t"
  space     | " "
  quote     | `"`
  lf        | "\n"
  crlf      | "\r\n"
  cr        | "\r"
}

type Note = List<Piece> where it.size <= 4

fn spelled(note: Note) -> Text { note.map(piece => piece.written).join("") }

fn Layout.quoted_if_needed(self, cell: Str) -> Text {
  is_needed = [@separator(), `"`, "\n", "\r"].any(special => cell.contains(special))
  if is_needed { `"` + cell.replace(`"`, `""`) + `"` } else { cell }
}

// A column of notes, of which the first is its heading.
data NoteColumn { position: u8, notes: [Note; 5] }

// Each note is empty or begins with a word, so that none looks like ditto marks.
fn Layout.with_notes(self, take grid: List<List<Text>>, columns: [NoteColumn]) -> List<List<Text>> {
  for number, column in columns {
    for i, edit row in grid {
      note = column.notes[i]
      cell = if note.is_empty() { "" } else { @quoted_if_needed("note{number}{spelled(note)}") }
      row.insert(Int(column.position) % (row.size + 1), cell)
    }
  }

  grid
}

test "a sheet gives the same answer with either separator, and with or without notes" (
  layout: Layout,
  columns: [NoteColumn; 2],
) {
  for kind in Kind.all {
    for count in 0..=columns.size {
      text = layout.saved(layout.with_notes(layout.grid(kind), columns[..count]))
      expect kind.read(text) == kind.read(kind.sample())
    }
  }
}

test "a column of notes may have any heading but one that's read, and may repeat it" {
  (kind, layout) = (each(Kind.all), Layout { has_semicolons: each(false, true) })
  heading = each("note", "", " ", "eur\n", "a,date,name,point,grade", "a;date;name;point;grade")
  var grid = layout.grid(kind)
  for i, edit row in grid {
    cell = if i == 0 { layout.quoted_if_needed(heading) } else { "1.000" }
    row = [cell] + row + [cell]
  }

  expect kind.read(layout.saved(grid)) == kind.read(kind.sample())
}

test "a row with nothing but a note is an empty row" {
  (kind, layout) = (each(Kind.all), Layout { has_semicolons: each(false, true) })
  var grid = layout.grid(kind)
  grid.insert(each(1..=3), List.filled(grid[0].size, ""))
  for edit row in grid { row.push("note") }
  expect kind.read(layout.saved(grid)) == kind.read(kind.sample())
}

test "tabs and bars can separate cells too" {
  kind = each(Kind.all)
  expect kind.read(kind.sample().replace(",", each("\t", "|"))) == kind.read(kind.sample())
}

test "a sheet with semicolons and a note of two lines may begin with a quoted heading" {
  text = """
    "jet_mm";note, source;name;velocity_coefficient;eur
    8,5;"two
    lines";N8;0,97;390
    """
  expect catalog.read_nozzles(text)
    == [Nozzle { name: "N8", jet: 8.5, velocity_coefficient: 0.97, price: 390 }]
}

fn Kind.problem(self, text: Str) -> Text {
  _ = @read(text) catch e { return e.message }
  "none"
}

test "notes neither hide a mistake nor move its line" {
  text =
    "name,jet_mm,velocity_coefficient,eur,note\nN6,6,1,380,\"two\nlines\"\n\nN8,8,1,390,brass\n"
  (original, mistake, expected) = each(
    ("N8,8", "N8,0", "jet_mm: must be from 1 to 10000, on line 5"),
    ("390", "390,50", "a row has a different number of cells than the header, on line 5"),
    ("N8,8", "N8", "a row has a different number of cells than the header, on line 5"),
    ("390", "1.390", "eur: 1.390 has over 2 decimal places, or a mark for thousands"),
    ("note", "eur", "two columns have the same name, on line 1"),
    (
      "eur",
      "EUR",
      "eur: there's no column with this name (no field matches 'EUR' or 'note'), on line 1",
    ),
  )
  expect Kind.nozzles.problem(text.replace(original, mistake)) == expected
}

// The refusal of the first cell that's written like this.
fn refusal_of(cell: Str, text: Str) -> Text {
  (before, _) = text.cut_text(cell)
  "a cell has a line break, and may be rows joined by ditto marks, on line {before.count("\n") + 1}"
}

// The marks may be in any column, and on any rows from the header on.
test "no row is lost to ditto marks" (
  layout: Layout,
  notes: NoteColumn,
  column: u8,
  marked: [Bool; 5],
) {
  for kind in Kind.all {
    var grid = layout.with_notes(layout.grid(kind), [notes])
    first = marked[..grid.size - 1].find(true) else grid.size - 2
    for i, edit row in grid {
      if i == first or i == first + 1 or marked[i] { row[Int(column) % row.size] = "DITTO" }
    }

    text = layout.saved(grid)
    (before, some(after)) = text.cut_text("DITTO") else panic("a row is marked")

    // A quoted note on the first mark's own line closes it, so that its cell has no line break.
    line = before.count("\n") + 1
    expected = if after.cut('\n').0.contains(`"`) {
      "{csv.ParseError { line, kind: :text_after_quote }}"
    } else {
      refusal_of("DITTO", text)
    }

    for ditto in [`"`, `"  `, "\"\t"] {
      // A mark in the header can leave no headings to tell the separator by.
      problem = kind.problem(text.replace("DITTO", ditto))
      if first == 0 { expect problem != "none" } else { expect problem == expected }
    }
  }
}

test "a note of several lines is refused just if it begins as ditto marks would" (
  kind: Kind,
  layout: Layout,
  note: Note,
) {
  breaks: List<Piece> = [:lf, :crlf, :cr]
  separator: Piece = if layout.has_semicolons { :semicolon } else { :comma }
  first = note.first_where(piece => piece is not :space | :tab) else Piece.word
  is_refused = note.any(piece => breaks.has(piece)) and (first == separator or breaks.has(first))

  cell = layout.quoted_if_needed(spelled(note))
  var grid = layout.grid(kind)
  for i, edit row in grid {
    row.push(if i == 2 { cell } else { "note" })
  }

  text = layout.saved(grid)
  if is_refused {
    expect kind.problem(text) == refusal_of(cell, text)
  } else {
    expect kind.read(text) == kind.read(kind.sample())
  }
}

test "a name, a point or a grade can't have a line break anywhere" {
  (kind, label): (Kind, Str) = each(
    (:profile, "Spring"),
    (:profile, "Dip"),
    (:pipes, "Steel"),
    (:nozzles, "N8"),
    (:batteries, "B9"),
  )
  cell = `"as above` + each("\n", "\r\n", "\r") + each(`"`, `again"`)
  text = kind.sample().replace(label, cell)
  expect kind.problem(text) == refusal_of(cell, text)
}

test "another sheet's heading for its names is only a heading of notes" {
  (kind, heading): (Kind, Str) = each((:flows, "point"), (:profile, "grade"), (:pipes, "name"))
  layout = Layout { has_semicolons: false }
  var grid = layout.grid(kind)
  for i, edit row in grid {
    row.push(if i == 0 { heading } else { "\"two\nlines\"" })
  }

  expect kind.read(layout.saved(grid)) == kind.read(kind.sample())
}

test "a ditto mark is blamed on its own line, whatever quote comes next" {
  next = each(`"  `, `"brass, worn"`, "no quote")
  text = "name,jet_mm,velocity_coefficient,eur,note\nN6,6,1,380,\"\nN8,8,1,390,{next}\n"
  expect Kind.nozzles.problem(text)
    == "a cell has a line break, and may be rows joined by ditto marks, on line 2"
}

test "a ditto mark as a heading doesn't swallow the first row" {
  text = "name,jet_mm,velocity_coefficient,eur,\"\nN6,6,1,380,\"\nN8,8,1,390,brass\n"
  expect Kind.nozzles.problem(text.replace(",", each(",", ";"))) == refusal_of(`"`, text)
}
