import unicode
import ./wording { Name }

const base_text = """
  base B: Base
    term roof deck
      | x
    clause a: A
      clause a1: A1
        | x
    clause b: B
      | x
    term roof
      | x
  """

fn with_base(more: Str) -> Library {
  read([File { name: "more", contents: more }, File { name: "base", contents: base_text }])
}

fn endorsement(code: Str, lines: [Str]) -> Text {
  "endorsement {code}: Title\n  always\n  {lines.join("\n  ")}\n"
}

fn adding(code: Str, placed: Str) -> Text { endorsement(code, ["add clause {placed}: H", "  | x"]) }

fn mistake(more: Str) -> Text {
  _ = with_base(more) catch outline.Mistake(e) { return "{e.place}: {e.message}" }
  "none"
}

fn bare(name: Name) -> Text {
  if name is :clause(text) | :term(text) { text } else { "" }
}

test "added clauses take their positions, in order of their forms' codes" {
  found = with_base(
    adding("E2", "q after a")
      + adding("E1", "p after a")
      + adding("E3", "r before a1")
      + adding("E4", "s inside a")
      + adding("E0", "t inside q")
  )
  expect found.provisions.map(each => bare(each.name)).join(",")
    == "a,r,a1,s,p,q,t,b,roof,roof deck"
  expect found.provisions.map(each => each.parent else -1) == [-1, 0, 0, 0, -1, -1, 5, -1, -1, -1]
}

test "priority is only what is declared, and that of each endorsement over the base" {
  found = with_base(
    endorsement("E1", ["overrides E2", "strike clause a"])
      + endorsement("E2", ["overrides E3", "strike clause a"])
      + endorsement("E3", ["strike clause a"])
  )
  expect found.priorities.map(((over, under)) => "{over}>{under}").sorted().join(" ")
    == "E1>B E1>E2 E2>B E2>E3 E3>B"
}

test "a priority has to make sense" {
  first = endorsement("E1", ["overrides E2", "strike clause a"])
  expect mistake(first) == "more:1: E1 overrides E2, which isn't another form"
  expect mistake(first + endorsement("E2", ["overrides E1", "strike clause a"]))
    == "more:5: E2 and E1 override each other"
}

test "a name that nothing adds is refused" {
  expect mistake(
    each(
      adding("E1", "p after z"),
      endorsement("E1", ["strike clause z"]),
      endorsement("E1", ["replace clause a: A", `  | {ref z}`]),
    )
  ) == "more:3: the library has no clause 'z'"
  expect mistake(endorsement("E1", ["add term t", "  | [Attic]"]))
    == "more:3: the library has no term 'attic'"
}

test "nothing is declared twice" {
  expect mistake(adding("E1", "b after a")) == "more:3: clause 'b' is already at base:7"
  expect mistake(adding("B", "p after a")) == "more:1: the code B is taken"
  expect mistake("fact x: text\nfact x: money") == "more:2: the name 'x' is taken"
  expect mistake("fact home: text") == "more:1: the name 'home' is taken"
  expect mistake(endorsement("E1", ["strike clause a", "strike clause a"]))
    == "more:4: E1 also changes clause 'a' at more:3"
}

test "clauses that are placed by each other are refused" {
  expect mistake(adding("E1", "p after q") + adding("E2", "q inside p"))
    == "more:3: clause 'p' is placed by clauses that go round in a circle"
}

test "a library has one base" {
  expect read([]) fails NoBase {}
  expect mistake(base_text) == "base:1: there is already a base at more:1"
}

test "a line that isn't understood is refused, and not passed over" {
  expect mistake("endorsment E1: Title\n  always\n  strike clause a")
    == "more:1: expected a 'fact', a 'base' or an 'endorsement'"
  expect mistake("fact age") == "more:1: expected 'fact NAME: KIND'"
}

// Returns the terms in the order that a policy would define them in.
fn filed(terms: [Str]) -> List<Text> {
  found = with_base(
    endorsement("E1", terms.map(term => "add term {term}\n    | x").map(line => line[..]))
  )
  found.provisions.filter(each => each.origin == "E1").map(each => bare(each.name))
}

test "décor is defined before deductible" {
  expect filed(["deductible", "décor"]) == ["décor", "deductible"]
}

test "an accent doesn't move a term, wherever it is" {
  plain = ["cafe", "cafe table", "cafeteria", "canon", "decor", "deductible", "ease", "egg"]
  at = each(0..plain.size)
  letter = each(0..plain[at].size)
  if plain[at][letter] == ' ' { return }

  accent = each("\u{301}", "\u{303}", "\u{308}", "\u{327}")
  accented = "{plain[at][..=letter]}{accent}{plain[at][letter + 1..]}"
  typed = each(unicode.nfc(accented), unicode.nfd(accented))
  others = plain.filter(term => term != plain[at])
  expect filed([typed[..]] + others.reversed()).find(unicode.name_key(typed)) == at
}

test "terms that differ only by an accent have one order, whichever is added first" {
  expect filed(each(["rosé", "rose"], ["rose", "rosé"])) == ["rose", "rosé"]
}

test "a term is the same term, whatever can't be seen in it and wherever that is" {
  letters = "Cafe\u{301} bar".char_list().map(letter => "{letter}")
  at = each(0..=letters.size)
  mark = each("\u{ad}", "\u{34f}", "\u{200b}", "\u{200d}", "\u{2060}", "\u{fe0f}", "\u{feff}")

  // Beside a space or at either end, a mark can hide another space.
  is_gap = at == 0 or at == letters.size or letters[at] == " "
  unseen = each("{mark}", if is_gap { " {mark} " } else { "{mark}{mark}" })
  typed = letters[..at].join("") + unseen + letters[at..].join("")
  expect filed(["café bars", typed, "café ba"]) == ["café ba", "café bar", "café bars"]

  plain = endorsement("E1", ["add term café bar", "  | x"])
  expect mistake(plain + endorsement("E2", ["add term {typed}", "  | x"]))
    == "more:7: term 'café bar' is already at more:3"
  use = each(
    "strike term {typed}",
    "replace term {typed}\n    | x",
    "replace clause a: A\n    | [{typed}] [bars|{typed}]",
  )
  expect mistake(plain + endorsement("E2", [use])) == "none"
}
