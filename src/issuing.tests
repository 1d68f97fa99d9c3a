// Issues one home's policy from the text of a library, for the tests of any module.
import ./homes { Home }
import ./library { File, Library }
import ./policy { Policy }
import ./withholding { Withheld }

pub fn library_of(contents: Str) -> Library { library.read([File { name: "f", contents }]) }

// Each of `details` is like "pool=no", or "pool=" for a blank. A fact that isn't given has the
// usual detail for its kind.
pub fn home_of(source: Library, details: [Str] = []) -> Home {
  var cells: Map<Text, Text> = Map()
  for fact, kind in source.facts {
    cells[fact] = match kind {
      :text => "Ada"
      :number => "4"
      :money => "250000"
      :choice(options) => options[0]  // For a yes or no, this is yes.
    }
  }

  for detail in details {
    (fact, some(value)) = detail.cut('=') else panic("{detail} has no =")
    edit cell = cells.get(fact) else panic("the library has no fact called {fact}")
    cell = value
  }

  header = cells.keys().map(fact => ",{fact}").join("")
  row = cells.values().map(cell => ",\"{cell.replace("\"", "\"\"")}\"").join("")
  homes.read("f", "home{header}\nH1{row}", source.facts)[0]
}

pub fn issued(contents: Str, details: [Str] = []) -> Policy {
  source = library_of(contents)
  policy.issue(source, home_of(source, details))
}

// Returns no reasons if the policy is issued.
pub fn why_withheld(contents: Str, details: [Str] = []) -> List<Text> {
  _ = issued(contents, details) catch Withheld(e) {
    return e.reasons.map(reason => reason.explain())
  }

  []
}
