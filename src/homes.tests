fn homes(contents: Str) -> List<Home> {
  var declared: Facts = Map()
  declared["address"] = :text
  declared["roof_age"] = :number
  read("homes.csv", contents, declared)
}

fn mistake(contents: Str) -> Text {
  _ = homes(contents) catch e { return "{e.place}: {e.message}" }
  "none"
}

test "columns are found by name, and others are ignored" {
  [home] =
    homes("notes, roof_age,home,address\nx, 12 ,H1,\"1 Elm St,\nSalem\"\n") else panic("one row")
  expect home.id == "H1" and home.details.size == 2
  expect home.details.get("roof_age") == :number(12)
  expect home.details.get("address") == :text("1 Elm St, Salem")
}

test "a blank cell is unknown, and a bad one is kept against its home" {
  expect homes("home,address,roof_age\nH1,,\nH2,,old\n,,\n") == [
    Home { id: "H1", details: Map() },
    Home {
      id: "H2",
      details: Map(),
      bad_cells: [BadCell { fact: "roof_age", expected: "a whole number" }],
    },
  ]
}

test "a table whose homes or columns can't be told apart is refused" {
  header = "home,address,roof_age\n"
  expect mistake("") == "homes.csv:1: there is no column 'home'"
  expect mistake("home,address\n") == "homes.csv:1: there is no column 'roof_age'"
  expect mistake("{header}H1,,\nh1,,\n") == "homes.csv:3: the home 'h1' is already on line 2"
  expect mistake("{header}../x,,\n").starts_with("homes.csv:2: '../x' isn't a name")
  expect mistake("{header}H1,1,Elm St,4\n").starts_with("homes.csv:2: ")
}

test "neither a line of spaces nor two columns of notes stops the run" {
  contents =
    each("home,address,roof_age\nH1,,4\n  \n", "home,notes,address,notes,roof_age\nH1,a,,b,4\n")
  expect mistake(contents) == "none"
}
