import random
import ./issuing { home_of, issued, library_of, why_withheld }
import ./outline
import ./unmarked

const base_text = """
  fact pool: yes or no
  fact worth: money
  base B: Base
    clause a: A
      | Up to \{limit Cash: $200} at the [home]. See clause \{ref c}.
    clause b: B
      | Again, \{limit cash: $200}.
    clause c: C
      | x
    term home
      | x
  """

// `lines` belong to E1, which is for homes with a pool.
fn endorsed(lines: [Str]) -> Text {
  "{base_text}\nendorsement E1: One\n  when pool = yes\n{lines.join("\n")}"
}

test "only a home that meets the condition is amended and renumbered" {
  contents = endorsed(["  strike clause b"])
  expect issued(contents, ["worth="]).contract.number_of(:clause("c")) == "2"
  expect issued(contents, ["pool=no", "worth="]).contract.number_of(:clause("c")) == "3"
}

test "a detail that is wrong, or is needed and blank, withholds the policy" {
  expect why_withheld(endorsed(["  strike clause b"]), ["pool=maybe", "worth=lots"])
    == ["pool isn't one of yes, no", "worth isn't a sum of money"]
  expect why_withheld(endorsed(["  strike clause b"]), ["pool="])
    == ["pool is blank, and is needed to tell whether E1 applies"]
  expect why_withheld(endorsed(["  replace clause c: C", `    | {amount worth}`]), ["worth="])
    == ["worth is blank, and clause 'c' needs it"]
}

test "a reference to a struck clause withholds the policy, unless it's amended too" {
  expect why_withheld(endorsed(["  strike clause c"]))
    == ["clause 'a' refers to clause 'c', which isn't in this policy"]
  expect issued(endorsed(["  strike clause c", "  replace clause a: A", "    | x"])) succeeds
}

test "a struck definition withholds a policy that uses the term" {
  expect why_withheld(endorsed(["  strike term home"]))
    == ["clause 'a' uses the term 'home', which has no definition in this policy"]
}

test "a conflict only withholds the homes that have both endorsements" {
  contents = endorsed(["  strike clause b", "endorsement E2: Two", "  always", "  strike clause b"])
  expect why_withheld(contents)
    == ["E1 and E2 both change clause 'b', and neither overrides the other"]
  expect issued(contents, ["pool=no", "worth="]) succeeds
}

test "a limit can't have two amounts" {
  expect why_withheld(endorsed(["  replace clause b: B", `    | {limit CASH: $500}`]))
    == ["the limit 'Cash' is both $200 and $500"]
}

test "a sum that is given as a choice can't be printed past the summary" {
  contents = "fact cap: one of $500, none\nbase B: Base\n  clause c: C\n    | Up to \{fact cap}."
  expect issued(contents, ["cap=none"]) succeeds
  expect why_withheld(contents, ["cap=$500"]) == [sum_in("cap")]
}

test "a circle of priorities names each endorsement once" {
  lines = [
    "  overrides E2\n  strike clause b\n  add clause n inside b: N\n    | x",
    "endorsement E2: Two\n  always\n  overrides E3\n  strike clause n",
    "endorsement E3: Three\n  always\n  overrides E1\n  strike clause n",
  ]
  expect why_withheld(endorsed(lines))
    == ["E1, E2, E3 all change clause 'n', and their priorities go round in a circle"]
}

test "wording that has nowhere to go withholds the policy" {
  added = "  add clause n after b: N\n    | x\nendorsement E2: Two\n  always\n  overrides E1"
  expect why_withheld(endorsed([added, "  replace clause n: N\n    | y"]), ["pool=no"])
    == ["E2 replaces clause 'n', which isn't in this policy"]
  expect why_withheld(endorsed([added, "  add clause m inside n: M\n    | y"]), ["pool=no"])
    == ["E2 words clause 'm', but the clause that it belongs inside isn't in this policy"]
}

test "a limit that is too large to hold withholds the policy" {
  contents = endorsed(["  replace clause c: C", `    | {limit All: 200% of worth}`])
  expect why_withheld(contents, ["worth=90000000000000000"])
    == ["worth is too large for clause 'c'"]
}

// What becomes of a home whose text facts `a` and `b` have these details, given this wording.
fn fate(text: Str, a: Str = "", b: Str = "") -> Text {
  contents = "fact a: text\nfact b: text\nbase B: Base\n  clause c: C\n    | {text}"
  reasons = why_withheld(contents, ["a={a}", "b={b}"]) catch outline.Mistake(_) { return "refused" }
  if reasons.is_empty() { "issued" } else { reasons.join("; ") }
}

fn sum_in(fact: Str) -> Text {
  "{fact} has a sum of money, which clause 'c' would state without marking it"
}

test "a detail can't make the wording state a limit that the summary lacks" {
  (text, detail) = each(
    (`We pay up to {limit Liability: $2} {fact a}.`, "million"),
    (`We pay up to {fact a}.`, "2 million dollars"),
    (`We pay up to 5,000 {fact a}.`, "USD"),
  )
  expect fate(text, detail) == sum_in("a")
}

// The ways to get words into a policy. A detail is printed from the fact with this name.
fn printed(words: Str, fact: Str) -> Text { each("{words}", "\{cite {words}}", "\{fact {fact}}") }

fn is_stopped(outcome: Str) -> Bool {
  outcome == "refused" or outcome == sum_in("a") or outcome == sum_in("b")
}

test "no sum is printed unmarked, whichever of its words are typed, cited or a detail" {
  (a, b) = each(
    ("$", "500"),
    ("$", ".50"),
    ("500", "€"),
    ("5,000", "USD"),
    ("USD:", "500"),
    ("USD", "five hundred"),
    ("dollars", "500"),
    ("500", "dollars"),
    ("500 US", "dollars"),
    ("500", "Australian dollars"),
    ("2", "million dollars"),
    ("five hundred", "dollars"),
    ("fifty (50)", "dollars"),
    ("5k", "dollars"),
    ("50", "cents"),
    ("500", "euros"),
    ("a 500-", "dollar cap"),
  )
  gap = if a.ends_with("-") { "" } else { " " }
  expect is_stopped(fate("Up to {printed(a, "a")}{gap}{printed(b, "b")} in all.", a, b))
  expect is_stopped(fate("Up to {printed("{a}{gap}{b}", "a")} in all.", "{a}{gap}{b}"))
}

test "nothing printed after a limit changes its amount, whether it's typed, cited or a detail" {
  (gap, more) = each(
    (" ", "million"),
    (" ", "Thousand per loss"),
    (" ", "M"),
    (" ", "000"),
    ("-", "million"),
    (" (", "thousands)"),
  )
  expect is_stopped(fate("Up to \{limit A: $2}{gap}{printed(more, "a")}.", more))
}

test "an ordinary name, address or item is issued, wherever it's printed" {
  detail = each(
    "Ke$ha",
    "12 Dollar Street",
    "One Euro Court",
    "Dollar General",
    "M. Smith",
    "Grand piano",
    "Acme CAD",
    "Lot 4 Section 5",
  )
  text = each(
    `We insure {fact a} for {limit A: $500} {fact b}.`,
    `We pay {limit A: $500} ({fact a}), or {limit B: $5} - {fact a}.`,
    `Item 3 {fact a} ({fact b}) is paid in USD 30 days later.`,
  )
  expect fate(text, detail, "per loss") == "issued"
}

test "a sum isn't read across the end of a paragraph" {
  expect fate("We pay \{limit A: $500}\n    |\n    | \{fact a} is the address.", "12 Elm St")
    == "issued"
}

fn quotes_in(fact: Str) -> Text {
  "{fact} has double quotation marks, which would pass for a defined term in clause 'c': use ' marks"
}

test "a detail can't put a term with no definition into a policy" {
  expect fate(`We cover {fact a}.`, `"named perils" only`) == quotes_in("a")
}

test "only a marked term is printed in double quotation marks, however the words get there" {
  quoted = each(
    `"peril"`,
    "“peril”",
    "„peril\u{201f}",
    "\u{ff02}peril\u{ff02}",
    "\u{301d}peril\u{301e}",
    `peril" only`,
  )
  expect ["refused", quotes_in("a")].has(fate("We cover {printed(quoted, "a")}.", quoted))
}

test "apostrophes and single quotation marks are printed, and an unprinted detail may have any" {
  words = each("O'Neil's", "Robert 'Bob' Smith", "‘Rose Cottage’")
  expect fate("We cover {printed(words, "a")}.", words, `"peril"`) == "issued"
}

test "a cell that only holds a zero-width space is blank" {
  expect fate(`We insure {fact a}.`, "\u{200b}") == "a is blank, and clause 'c' needs it"
}

fn invisible() -> Text {
  each("\u{ad}", "\u{200b}", "\u{200d}", "\u{2060}", "\u{feff}")
}

test "an invisible character, wherever it is, doesn't get a faulty policy issued" {
  text = each(
    `{limit A: $1},000`,
    `{limit A: $1}k`,
    `{limit A: $1} million`,
    `{limit : $1}`,
    `{limit Cash: $1} or {limit Cash: $2}`,
    `{ref c}.2`,
    `{ref c}b`,
    `2.{ref c}`,
    "clause 4",
    "500 dollars",
  )
  at = each(0..=text.size)
  expect fate(text) != "issued" and fate("{text[..at]}{invisible()}{text[at..]}") != "issued"
}

test "a detail is blank just when none of it can be seen" {
  mark = invisible()
  expect fate(`{fact a}`, each(mark, " {mark} {mark}")) == "a is blank, and clause 'c' needs it"
  expect fate(`{fact a}`, "An{mark}n") == "issued"
}

test "a detail can't make a sum or change a limit once the line between them is left out" {
  rest = "\n    | \{fact a}\n  clause d: D\n    | x"
  strike = "\nendorsement E: E\n  always\n  strike clause d"
  text = "500 U.S.\n    ? (See \{ref d}.){rest}"
  expect fate(text, "dollars") == "issued"
  expect fate(text + strike, "dollars") == sum_in("a")
  expect fate("\{limit A: $2}\n    ? under \{ref d} for{rest}{strike}", "million") == "refused"
}

// Returns up to three of the choices, which have a | between each and the next.
fn some_of(edit rng: random.Rng, choices: Str) -> Text {
  all = choices.split('|').list()
  List.filled_by(rng.below(4), _ => all[rng.below(all.size)]).join(" ")
}

// A ? line refers to clause c, which stays, or else to the one that's struck.
fn random_line(edit rng: random.Rng) -> Text {
  if rng.below(10) == 0 { return "|" }

  openings = `dollars|2|IV|Canadian|New Zealand|(U.S.)|no.|days|the|{cite dollars}|{fact n}|[cent]`
  middles = `the loss|We pay,|USD 30 business days|USD30 days|USD ten (10) days|{limit A: $1} each`
    + `|this part number 2.5 square feet`
  endings = `500|five|U.S|Canadian|para|clause no|§|here|{fact n}|{cite 5}|[cent]`
  (front, mark) =
    [("|", ""), ("|", ""), ("?", ` {ref c} and 5% `), ("?", ` {ref struck}; `)][rng.below(4)]
  if front == "?" and rng.below(2) == 0 { return "? See{mark}too." }

  words = "{some_of(edit rng, openings)} {some_of(edit rng, middles)}{mark}"
  "{front} {words} {some_of(edit rng, endings)}."
}

test "leaving out lines withholds a policy for just what a search of all that's left would find" {
  set_time_limit(120s)
  top = "fact n: whole number\nendorsement E: E\n  always\n  strike clause struck\nbase B: Base\n"
    + "  term cent\n    | x\n  clause struck: S\n    | x\n  clause c: C\n    | Some.\n"
  var rng = random.new(1), outcomes = Map<List<Text>, Int>()
  for _ in 0..20_000 {
    lines = List.filled_by(6, _ => "    {random_line(edit rng)}\n").join("")
    source = library_of(top + lines) catch _ { continue }
    left = wording.read(outline.read("f", lines), source.facts)
      .filter(passage => not passage.pieces.has(:fixed(:reference(:clause("struck")))))

    home = home_of(source)
    var expected = List<Text>(), reasons = List<Text>()
    if unmarked.find_fault(wording.join(left)) is some(fault) {
      expected.push("leaving out a ? line would put a mistake in clause 'c': {fault.message}")
    }

    if expected.is_empty()
        and unmarked.find_fact_to_blame(wording.join(left), home.details) is some(fact) {
      expected.push(sum_in(fact))
    }

    _ = issue(source, home) catch e { reasons = e.reasons.map(reason => reason.explain()) }
    expect (lines, reasons) == (lines, expected)
    outcomes.increment(reasons)
  }

  // Some are issued, and the rest have a sum, a clause's number or a detail at fault.
  expect outcomes.size == 4 and outcomes.all((_, count) => count > 50)
}
