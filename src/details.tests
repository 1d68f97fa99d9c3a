// Issues policies whose details might add a sum or a term that the library's wording doesn't have.
import ./issuing { issued, why_withheld }
import ./outline

// What becomes of a home whose text facts `a` and `b` have these details, given this wording.
fn fate(text: Str, a: Str = "", b: Str = "") -> Text {
  contents = "fact a: text\nfact b: text\nbase B: Base\n  clause c: C\n    | {text}"
  reasons = why_withheld(contents, ["a={a}", "b={b}"]) catch outline.Mistake(_) { return "refused" }
  if reasons.is_empty() { "issued" } else { reasons.join("; ") }
}

pub fn sum_in(fact: Str) -> Text {
  "{fact} has a sum of money, which clause 'c' would state without marking it"
}

test "a detail can't make the wording state a limit that the summary lacks" {
  (text, detail) = each(
    (`We pay up to {limit Liability: $2} {fact a}.`, "million"),
    (`We pay up to {fact a}.`, "2 million dollars"),
    (`We pay up to 5,000 {fact a}.`, "USD"),
  )
  expect fate(text, detail) == sum_in("a")
}

// The ways to get words into a policy. A detail is printed from the fact with this name.
fn printed(words: Str, fact: Str) -> Text { each("{words}", "\{cite {words}}", "\{fact {fact}}") }

fn is_stopped(outcome: Str) -> Bool {
  outcome == "refused" or outcome == sum_in("a") or outcome == sum_in("b")
}

test "no sum is printed unmarked, whichever of its words are typed, cited or a detail" {
  (a, b) = each(
    ("$", "500"),
    ("$", ".50"),
    ("500", "€"),
    ("5,000", "USD"),
    ("USD:", "500"),
    ("USD", "five hundred"),
    ("dollars", "500"),
    ("500", "dollars"),
    ("500 US", "dollars"),
    ("500", "Australian dollars"),
    ("2", "million dollars"),
    ("five hundred", "dollars"),
    ("fifty (50)", "dollars"),
    ("5k", "dollars"),
    ("50", "cents"),
    ("500", "euros"),
    ("a 500-", "dollar cap"),
  )
  gap = if a.ends_with("-") { "" } else { " " }
  expect is_stopped(fate("Up to {printed(a, "a")}{gap}{printed(b, "b")} in all.", a, b))
  expect is_stopped(fate("Up to {printed("{a}{gap}{b}", "a")} in all.", "{a}{gap}{b}"))
}

test "nothing printed after a limit changes its amount, whether it's typed, cited or a detail" {
  (gap, more) = each(
    (" ", "million"),
    (" ", "Thousand per loss"),
    (" ", "M"),
    (" ", "000"),
    ("-", "million"),
    (" (", "thousands)"),
  )
  expect is_stopped(fate("Up to \{limit A: $2}{gap}{printed(more, "a")}.", more))
}

test "an ordinary name, address or item is issued, wherever it's printed" {
  detail = each(
    "Ke$ha",
    "12 Dollar Street",
    "One Euro Court",
    "Dollar General",
    "M. Smith",
    "Grand piano",
    "Acme CAD",
    "Lot 4 Section 5",
  )
  text = each(
    `We insure {fact a} for {limit A: $500} {fact b}.`,
    `We pay {limit A: $500} ({fact a}), or {limit B: $5} - {fact a}.`,
    `Item 3 {fact a} ({fact b}) is paid in USD 30 days later.`,
  )
  expect fate(text, detail, "per loss") == "issued"
}

test "a sum isn't read across the end of a paragraph" {
  expect fate("We pay \{limit A: $500}\n    |\n    | \{fact a} is the address.", "12 Elm St")
    == "issued"
}

fn quotes_in(fact: Str) -> Text {
  "{fact} has double quotation marks, which would pass for a defined term in clause 'c': use ' marks"
}

test "a detail can't put a term with no definition into a policy" {
  expect fate(`We cover {fact a}.`, `"named perils" only`) == quotes_in("a")
}

test "only a marked term is printed in double quotation marks, however the words get there" {
  quoted = each(
    `"peril"`,
    "“peril”",
    "„peril\u{201f}",
    "\u{ff02}peril\u{ff02}",
    "\u{301d}peril\u{301e}",
    `peril" only`,
  )
  expect ["refused", quotes_in("a")].has(fate("We cover {printed(quoted, "a")}.", quoted))
}

test "apostrophes and single quotation marks are printed, and an unprinted detail may have any" {
  words = each("O'Neil's", "Robert 'Bob' Smith", "‘Rose Cottage’")
  expect fate("We cover {printed(words, "a")}.", words, `"peril"`) == "issued"
}

test "a cell that only holds a zero-width space is blank" {
  expect fate(`We insure {fact a}.`, "\u{200b}") == "a is blank, and clause 'c' needs it"
}

fn invisible() -> Text {
  each("\u{ad}", "\u{200b}", "\u{200d}", "\u{2060}", "\u{feff}")
}

test "an invisible character, wherever it is, doesn't get a faulty policy issued" {
  text = each(
    `{limit A: $1},000`,
    `{limit A: $1}k`,
    `{limit A: $1} million`,
    `{limit : $1}`,
    `{limit Cash: $1} or {limit Cash: $2}`,
    `{ref c}.2`,
    `{ref c}b`,
    `2.{ref c}`,
    "clause 4",
    "500 dollars",
  )
  at = each(0..=text.size)
  expect fate(text) != "issued" and fate("{text[..at]}{invisible()}{text[at..]}") != "issued"
}

test "a detail is blank just when none of it can be seen" {
  mark = invisible()
  expect fate(`{fact a}`, each(mark, " {mark} {mark}")) == "a is blank, and clause 'c' needs it"
  expect fate(`{fact a}`, "An{mark}n") == "issued"
}

test "a detail can't make a sum or change a limit once the line between them is left out" {
  rest = "\n    | \{fact a}\n  clause d: D\n    | x"
  strike = "\nendorsement E: E\n  always\n  strike clause d"
  text = "500 U.S.\n    ? (See \{ref d}.){rest}"
  expect fate(text, "dollars") == "issued"
  expect fate(text + strike, "dollars") == sum_in("a")
  expect fate("\{limit A: $2}\n    ? under \{ref d} for{rest}{strike}", "million") == "refused"
}

test "a sum that is given as a choice can't be printed past the summary" {
  contents = "fact cap: one of $500, none\nbase B: Base\n  clause c: C\n    | Up to \{fact cap}."
  expect issued(contents, ["cap=none"]) succeeds
  expect why_withheld(contents, ["cap=$500"]) == [sum_in("cap")]
}
