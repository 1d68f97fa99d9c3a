// Reads the table of homes, which has a row for each home and a column for each fact.
import csv
import ./facts { Details, Facts }
import ./outline { Place }

pub const id_column = "home"

// An id names a folder, and most disks allow no longer name.
const max_id_size = 255

pub data Home { id: Text, details: Details, bad_cells: List<BadCell> = [] }

// A cell that doesn't suit its fact. It only holds up its own home.
pub data BadCell { fact: Text, expected: Text }

// Ids match in any case, since an id names a folder and some disks ignore case.
pub fn key(id: Str) -> Text { id.lower_ascii() }

pub fn read(file: Str, contents: Str, declared: Facts) -> List<Home> {
  read_rows(file, contents, declared) catch csv.ParseError(error) {
    fail Place { file, line: error.line }.mistake("{error.kind.message()}")
  }
}

// A named reader won't do, since it refuses a blank row that's too short or too long, and extra
// columns that share a name.
fn read_rows(file: Str, contents: Str, declared: Facts) -> List<Home> {
  var reader = csv.reader(contents, ',')
  header: List<Text> = if next_row(edit reader) {
    reader.row.map(name => copy name.trim())
  } else {
    []
  }

  columns = find_columns(header, declared, Place { file, line: reader.line })

  var homes = List<Home>(), lines_by_id = Map<Text, Int>()
  while next_row(edit reader) {
    place = Place { file, line: reader.line }
    if reader.row.size != header.size {
      fail place.mistake("a row has a different number of cells than the header")
    }

    id = outline.read_name(cell(reader.row, columns, id_column), place)
    if id.size > max_id_size {
      fail place.mistake("a home's id can't have more than {max_id_size} characters")
    }

    if lines_by_id.get(key(id)) is some(line) {
      fail place.mistake("the home '{id}' is already on line {line}")
    }

    lines_by_id[key(id)] = place.line
    homes.push(read_home(id, reader.row, columns, declared))
  }

  homes
}

// Passes over blank rows, which spreadsheets leave.
fn next_row(edit reader: csv.Reader) -> Bool {
  while reader.next() {
    if not reader.row.all(text => is_blank(text)) { return true }
  }

  false
}

// Where the id and each fact are in a row.
type Columns = Map<Text, Size>

fn find_columns(header: [Text], declared: Facts, place: Place) -> Columns {
  var columns: Columns = Map()
  for name in [copy id_column] + declared.keys() {
    columns[name] = header.find(name) else fail place.mistake("there is no column '{name}'")
    if header.count(other => other == name) > 1 {
      fail place.mistake("two columns have the same name")
    }
  }

  columns
}

fn read_home(id: Str, row: [Text], columns: Columns, declared: Facts) -> Home {
  var home = Home { id, details: Map() }
  for fact, kind in declared {
    text = cell(row, columns, fact)
    if is_blank(text) { continue }
    if kind.read(text) is some(value) {
      home.details[fact] = value
    } else {
      home.bad_cells.push(BadCell { fact, expected: kind.description() })
    }
  }

  home
}

fn is_blank(text: Str) -> Bool { outline.visible(text).is_blank() }

fn cell(row: [Text], columns: Columns, name: Str) -> Text {
  outline.single_spaced(row[columns.get(name) else panic("the columns have been checked")])
}
