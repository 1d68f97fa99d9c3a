fn homes(contents: Str) -> List<Home> {
  var declared: Facts = Map()
  declared["address"] = :text
  declared["roof_age"] = :number
  read("homes.csv", contents, declared)
}

fn mistake(contents: Str) -> Text {
  _ = homes(contents) catch e { return "{e.place}: {e.message}" }
  "none"
}

test "columns are found by name, and others are ignored" {
  [home] =
    homes("notes, roof_age,home,address\nx, 12 ,H1,\"1 Elm St,\nSalem\"\n") else panic("one row")
  expect home.id == "H1" and home.details.size == 2
  expect home.details.get("roof_age") == :number(12)
  expect home.details.get("address") == :text("1 Elm St, Salem")
}

test "a blank cell is unknown, and a bad one is kept against its home" {
  expect homes("home,address,roof_age\nH1,,\nH2,,old\n,,\n") == [
    Home { id: "H1", details: Map() },
    Home {
      id: "H2",
      details: Map(),
      bad_cells: [BadCell { fact: "roof_age", expected: "a whole number" }],
    },
  ]
}

test "a table whose homes or columns can't be told apart is refused" {
  header = "home,address,roof_age\n"
  expect mistake("") == "homes.csv:1: there is no column 'home'"
  expect mistake("home,address\n") == "homes.csv:1: there is no column 'roof_age'"
  expect mistake("{header}H1,,\nh1,,\n") == "homes.csv:3: the home 'h1' is already on line 2"
  expect mistake("{header}../x,,\n").starts_with("homes.csv:2: '../x' isn't a name")
  expect mistake("{header}H1,1,Elm St,4\n").starts_with("homes.csv:2: ")
}

test "neither a line of spaces nor two columns of notes stops the run" {
  contents =
    each("home,address,roof_age\nH1,,4\n  \n", "home,notes,address,notes,roof_age\nH1,a,,b,4\n")
  expect mistake(contents) == "none"
}

test "blank rows and extra columns make no difference, wherever they are" {
  var rows: List<List<Text>> = [
    ["home", "address", "roof_age"],
    ["H1", "Elm St", "4"],
    ["H2", "", "9"],
  ]
  plain = homes(rows.map(row => row.join(",")).join("\n"))

  extra = each("notes", "", "Home")
  for _ in 0..each(0..3) {
    column = each(0..=rows[0].size)
    for edit row in rows { row.insert(column, extra) }
  }

  var lines = rows.map(row => row.join(","))
  lines.insert(each(0..=lines.size), each("", "  ", ",", " , ,", ",,,,,,,,", `""`))
  expect plain.size == 2 and homes(lines.join("\n")) == plain
}

test "a column that is needed can't be there twice, and a row has to fit the header" {
  column = each("home", "address", "roof_age")
  expect mistake("home,address,roof_age,{each("", " ")}{column}\nH1,,,\n")
    == "homes.csv:1: two columns have the same name"
  expect mistake("home,address,roof_age,notes\n\n{each("H1,,4", "H1,,4,,")}\n")
    == "homes.csv:3: a row has a different number of cells than the header"
}
