import ./filling
import ./homes
import ./wording { Span }

// `cells` has the home's owner and worth.
pub fn filled(text: Str, cells: Str = "Ann,250000") -> List<Span> {
  var declared: Facts = Map()
  declared["owner"] = :text
  declared["worth"] = :money
  declared["rooms"] = :number
  rows = homes.read("f", "home,rooms,owner,worth\nH1,4,{cells}", declared)
  wording.join(read(outline.read("f", text), declared))
    .map(piece => filling.fill(piece, rows[0].details))
}

pub fn mistake(text: Str) -> Text {
  _ = filled("| {text}") catch outline.Mistake(e) { return e.message }
  "none"
}

// This begins with the number of the line.
pub fn placed_mistake(lines: [Str]) -> Text {
  _ = filled(lines.join("\n")) catch outline.Mistake(e) { return "{e.place.line}: {e.message}" }
  "none"
}

test "lines run together until a bar by itself" {
  expect filled("|\n| a\n|b\n|\n|\n| c\n|") == [:words("a b"), :paragraph_break, :words("c")]
}

test "references and terms keep their targets, even across lines" {
  expect filled("| clause \{ref flood}[Insured\n| Person][thieves|Thief]") == [
    :words("clause "),
    :reference(:clause("flood")),
    :term(:term("insured person"), "Insured Person"),
    :term(:term("thief"), "thieves"),
  ]
}

test "a malformed mark is refused" {
  expect mistake(each(`[a`, `a]`, `[]`, `[a|]`, `[a [b]]`, `{ref a`, `{ref}`, `{see a}`)) != "none"
  expect mistake(each(`{limit $5}`, `{limit : $5}`, `{limit A: $1,50}`, `{limit A:}`)) != "none"
  expect mistake(`{limit A: owner}`) == "'owner' isn't money"
  expect mistake(`{fact age}`) == "no fact is called 'age'"
  expect mistake(`{fact worth}`) == "'worth' is money, so mark it as a limit or an amount"
}

test "each ? line is a passage of its own, and runs on like any other line" {
  text = "| a\n| b.\n? \{ref x}.\n?\{ref y}\n|\n| c"
  expect read(outline.read("f", text), Map()).map(passage => passage.kind) == [
    :bar_lines,
    :pointer(Place { file: "f", line: 3 }),
    :pointer(Place { file: "f", line: 4 }),
    :bar_lines,
  ]
  expect filled(text) == [
    :words("a b."),
    :words(" "),
    :reference(:clause("x")),
    :words("."),
    :words(" "),
    :reference(:clause("y")),
    :paragraph_break,
    :words("c"),
  ]
}

test "a ? line needs a reference to a clause" {
  line = each("?", "? words", "? [flood]", `? {cite section 2}`, `? {limit A: $1}`, "? \u{200b}")
  expect placed_mistake([`| See {ref a}`, line, `| and {ref b}`])
    == `2: a line that begins with ? needs a {ref NAME}`
}

test "no mark runs out of a ? line, into it or across it" {
  expect placed_mistake(["| a", `? {ref a} or {ref`, "| b}"]) == `2: a { isn't closed`
  expect placed_mistake(["| a", `? {ref a} [insured`, "| person]"]) == "2: a [ isn't closed"
  expect placed_mistake([`| {ref`, `? a} or {ref b}`]) == "2: a } is out of place"
  expect placed_mistake(["| [insured", `? person] {ref b}`]) == "2: a ] is out of place"
  expect placed_mistake(["| [insured", `? {ref b}`, "| person]"]) == "1: a [ isn't closed"
}

test "a ? line's numbers are read with the lines around it" {
  expect placed_mistake([`| {limit A: $1}`, `? million under clause {ref a}`])
    == "1: what follows a limit could be read as part of its number"
  expect placed_mistake(["| 500 U.S.", `? dollars under clause {ref a}`])
    .starts_with("1: write a sum of money")

  // This has no clause 30, so its only fault is the half sentence.
  expect placed_mistake([`? Under clause {ref a}, 30`, "| days must pass."])
    == "1: a ? line may be left out, so it has to end a sentence or its paragraph"
}
