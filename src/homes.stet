// Reads the table of homes, which has a row for each home and a column for each fact.
import csv
import ./facts { Details, Facts }
import ./outline { Place }

pub const id_column = "home"

pub data Home { id: Text, details: Details, bad_cells: List<BadCell> = [] }

// A cell that doesn't suit its fact. It only holds up its own home.
pub data BadCell { fact: Text, expected: Text }

pub fn read(file: Str, contents: Str, declared: Facts) -> List<Home> {
  read_rows(file, contents, declared) catch csv.ParseError(error) {
    fail Place { file, line: error.line }.mistake("{error.kind.message()}")
  }
}

fn read_rows(file: Str, contents: Str, declared: Facts) -> List<Home> {
  var reader = csv.named_reader(contents, ',')
  reader.rename_columns(name => name.trim())
  for column in [copy id_column] + declared.keys() {
    if not reader.names.has(column) {
      fail Place { file, line: 1 }.mistake("there is no column '{column}'")
    }
  }

  var homes = List<Home>(), lines_by_id = Map<Text, Int>()
  while reader.next() {
    if reader.row.all(text => is_blank(text)) { continue }  // Spreadsheets leave such rows.

    place = Place { file, line: reader.line }
    id = outline.read_name(cell(reader, id_column), place)

    // An id names a folder, and some disks ignore case.
    if lines_by_id.get(id.lower_ascii()) is some(line) {
      fail place.mistake("the home '{id}' is already on line {line}")
    }

    lines_by_id[id.lower_ascii()] = place.line
    homes.push(read_home(id, reader, declared))
  }

  homes
}

fn read_home(id: Str, reader: csv.Reader, declared: Facts) -> Home {
  var home = Home { id, details: Map() }
  for fact, kind in declared {
    text = cell(reader, fact)
    if is_blank(text) { continue }
    if kind.read(text) is some(value) {
      home.details[fact] = value
    } else {
      home.bad_cells.push(BadCell { fact, expected: kind.description() })
    }
  }

  home
}

fn is_blank(text: Str) -> Bool { outline.visible(text).is_blank() }

fn cell(reader: csv.Reader, column: Str) -> Text {
  outline.single_spaced(reader.get(column) else panic("the columns have been checked"))
}
