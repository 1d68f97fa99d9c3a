import random
import ./homes

// `cells` has the home's owner and worth.
fn filled(text: Str, cells: Str = "Ann,250000") -> List<Span> {
  var declared: Facts = Map()
  declared["owner"] = :text
  declared["worth"] = :money
  declared["rooms"] = :number
  rows = homes.read("f", "home,rooms,owner,worth\nH1,4,{cells}", declared)
  join(read(outline.read("f", text), declared)).map(piece => piece.fill(rows[0].details))
}

fn mistake(text: Str) -> Text {
  _ = filled("| {text}") catch outline.Mistake(e) { return e.message }
  "none"
}

test "lines run together until a bar by itself" {
  expect filled("|\n| a\n|b\n|\n|\n| c\n|") == [:words("a b"), :paragraph_break, :words("c")]
}

test "references and terms keep their targets, even across lines" {
  expect filled("| clause \{ref flood}[Insured\n| Person][thieves|Thief]") == [
    :words("clause "),
    :reference(:clause("flood")),
    :term(:term("insured person"), "Insured Person"),
    :term(:term("thief"), "thieves"),
  ]
}

test "facts, amounts and limits are filled in for the home" {
  expect filled(`| {fact owner}{amount worth}{limit Sheds: 2.5% of worth} {limit Cash: $200}`) == [
    :words("Ann"),
    :words("$250,000"),
    :limit(Limit { label: "Sheds", amount: 6250 }),
    :words(" "),
    :limit(Limit { label: "Cash", amount: 200 }),
  ]
}

test "a home's details are never read as marks" {
  expect filled(`| {fact owner}`, `{ref a} [b],1`) == [:words(`{ref a} [b]`)]
}

test "wording can't be filled from a blank, or from a sum that is too large" {
  expect filled(`| {fact owner}`, ",1") fails Gap.blank("owner")
  expect filled(`| {limit A: worth}`, "Ann,") fails Gap.blank("worth")
  expect filled(`| {limit A: 200% of worth}`, ",90000000000000000") fails Gap.too_large("worth")
}

test "what should have been marked is refused" {
  expect mistake("up to $500").starts_with("write a sum of money")
  expect mistake(each("see Clause 4.2", "(clauses\n| 3 and 4)"))
    .starts_with("write a clause's number")
  expect mistake(each(`a "flood"`, "a “flood”")).starts_with("write a defined term")
  expect mistake("under this clause. 30 days' notice") == "none"
}

test "a malformed mark is refused" {
  expect mistake(each(`[a`, `a]`, `[]`, `[a|]`, `[a [b]]`, `{ref a`, `{ref}`, `{see a}`)) != "none"
  expect mistake(each(`{limit $5}`, `{limit : $5}`, `{limit A: $1,50}`, `{limit A:}`)) != "none"
  expect mistake(`{limit A: owner}`) == "'owner' isn't money"
  expect mistake(`{fact age}`) == "no fact is called 'age'"
  expect mistake(`{fact worth}`) == "'worth' is money, so mark it as a limit or an amount"
}

test "the wording can't add to a limit or a clause's number" {
  expect mistake(each(`{limit A: $5},000`, `{limit A: $5}k`, `{limit A: $1} million`, `{ref a}.2`))
    .ends_with("could be read as part of its number")
  expect mistake(`{limit A: $5}, or {limit B: $6}. 30 days (clause {ref a}).`) == "none"
}

test "no scale can follow a limit, however it's spelled" {
  scale = each("Million", "billion", "THOUSAND", "hundred", "millions", "bn", "M", "[million]")
  expect mistake(`{limit A: $1}` + each(" ", "-", " – ", " (", ") ", "\n| ") + scale)
    == "what follows a limit could be read as part of its number"
}

test "only a measure can follow a limit as a figure" {
  expect mistake(each(`{limit A: $1} 000`, `{limit A: $1}５`, `{limit A: $1} {fact rooms}`))
    == "what follows a limit could be read as part of its number"
  expect mistake(`{limit A: $1} 30 days later, or {limit B: $2} more. Millions`) == "none"
}

test "a typed sum is refused, however it's spelled" {
  typed = each(
    "500 dollars",
    "1,500.50 Dollars",
    "a 500-dollar cap",
    "500\n| U.S. dollars",
    "five hundred dollars",
    "fifty (50) dollars",
    "5k dollars",
    "50 cents",
    "USD 500",
    "usd500",
    "500 USD",
    "＄５００",
    "500 dol\u{ad}lars",
    "€500",
    "£500",
    "50¢",
    "500 [dollars]",
    `{fact rooms} dollars`,
    `{fact owner} dollars`,
    `USD {fact rooms}`,
    `USD {fact owner}`,
  )
  expect mistake("up to {typed} in all").starts_with("write a sum of money")
}

test "a heading, a term or a label can't hold a sum either" {
  expect read_phrase("Cash up to 500 dollars", "heading", Place {
    file: "f",
    line: 1,
  }) fails outline.Mistake { .. }

  expect mistake(each(`[USD 500|cap]`, `{limit Over 500 dollars: $5}`))
    .starts_with("write a sum of money")
}

test "a currency or a figure by itself isn't a sum" {
  expect mistake(
    each(
      "All sums are in US dollars, to the nearest dollar.",
      "We pay in USD 30 days later.",
      "5 per cent of 500 pounds of stock",
      `{limit A: $500} USD, less {amount $1} thousand`,
    )
  ) == "none"
}

test "a typed clause number is refused, whatever the clause is called" {
  word = each("section", "Paragraph", "subsections", "sub-clause", "PART", "exclusion", "[article]")
  number = each(" 2", " 2.1", " (2)", "(2)", " no. 2", " #2", " II", "\n| 2", ` {fact rooms}`)
  expect mistake("see {word}{number} below").starts_with("write a clause's number")
  expect mistake(each("§2", "§§ 2", "cl. 2", "para 2", "paras. 2", "clause 4 days", "clause ２"))
    .starts_with("write a clause's number")
}

test "a typed number can't join a list of references" {
  joint = each(" and ", ", ", ", or ", " and/or ", " to ", "–", " through ", " & ", "(", ") and (")
  expect mistake(`clauses {ref b}` + joint + each("3", "3.1 apply", "IV", `{fact rooms}`))
    .starts_with("write a clause's number")
}

test "a figure can't run into the front of a reference" {
  expect mistake(
    each("see 2.", "see 1", `{fact rooms}.`, `{fact owner}`, `{amount $1}`) + `{ref a}`
  ) == "what comes before a reference could be read as part of its number"
}

test "a heading can't hold a clause number either" {
  expect read_phrase("Section 1: Property", "heading", Place {
    file: "f",
    line: 1,
  }) fails outline.Mistake { .. }
}

test "a figure that is plainly something else may stand near a reference" {
  expect mistake(
    each(
      `clauses {ref a}, {ref b} and {ref c}`,
      `under clause {ref a}, 30 days' notice`,
      `clause {ref a} or 2.5% of the loss`,
      `under clause {ref a}, {fact owner} must`,
      "this section (a 30-day wait) and this part: 10 business days",
      "under this section. 2 locks at intersection 5",
    )
  ) == "none"
}

test "a citation may have another document's clause number, but no sum" {
  expect filled(`| {cite section 12(3)} of the Act`)
    == [:words("section 12(3)"), :words(" of the Act")]
  expect mistake(each(`{cite $500}`, `{cite 500 dollars}`, `{cite 500} dollars`))
    .starts_with("write a sum of money")
  expect mistake(each(`{cite}`, `{cite "a"}`, `{cite [a]}`)) != "none"
}

test "a detail can't bring an unmarked sum into the wording" {
  sum = each("$500", "up to $ 500", "500 Dollars", "USD 500", "500€")
  expect filled(`| {fact owner}`, "{sum},1") fails Gap.unmarked_sum("owner")

  name = each("Ke$ha", "12 Dollar Street", "Lot 4 Section 5")
  expect filled(`| {fact owner}`, "{name},1") == [:words(name)]
}

test "a sum in another country's dollars is still a sum" {
  expect mistake("We pay up to 500 Australian dollars.").starts_with("write a sum of money")
}

test "any number beside any dollar's name or code is refused, in either order" {
  number =
    each("500", "1,500.50", "five hundred", "twenty-five", "ten (10)", "2 million", "2 millions")
  currency = each(
    "dollars",
    "US dollars",
    "United States dollars",
    "American dollars",
    "Canadian dollars",
    "Australian dollars",
    "New Zealand dollars",
    "N.Z. dollars",
    "USD",
    "CAD",
    "AUD",
    "NZD",
  )
  sum = each("{number} {currency}", "{currency} {number}")
  expect mistake("We pay up to {sum} in all.").starts_with("write a sum of money")
}

test "a measure may follow a currency, in figures or in words" {
  measure = each("30 days", "ten days", "twenty-one business days", "ten (10) days", "one month")
  expect mistake("We pay in {each("USD", "Australian dollars")} {measure} later.") == "none"
}

test "each ? line is a passage of its own, and runs on like any other line" {
  text = "| a\n| b.\n? \{ref x}.\n?\{ref y}\n|\n| c"
  expect read(outline.read("f", text), Map()).map(passage => passage.pointer?.line)
    == [none, 3, 4, none]
  expect filled(text) == [
    :words("a b."),
    :words(" "),
    :reference(:clause("x")),
    :words("."),
    :words(" "),
    :reference(:clause("y")),
    :paragraph_break,
    :words("c"),
  ]
}

fn placed_mistake(lines: [Str]) -> Text {
  _ = filled(lines.join("\n")) catch outline.Mistake(e) { return "{e.place.line}: {e.message}" }
  "none"
}

test "a ? line needs a reference to a clause" {
  line = each("?", "? words", "? [flood]", `? {cite section 2}`, `? {limit A: $1}`, "? \u{200b}")
  expect placed_mistake([`| See {ref a}`, line, `| and {ref b}`])
    == `2: a line that begins with ? needs a {ref NAME}`
}

test "no mark runs out of a ? line, into it or across it" {
  expect placed_mistake(["| a", `? {ref a} or {ref`, "| b}"]) == `2: a { isn't closed`
  expect placed_mistake(["| a", `? {ref a} [insured`, "| person]"]) == "2: a [ isn't closed"
  expect placed_mistake([`| {ref`, `? a} or {ref b}`]) == "2: a } is out of place"
  expect placed_mistake(["| [insured", `? person] {ref b}`]) == "2: a ] is out of place"
  expect placed_mistake(["| [insured", `? {ref b}`, "| person]"]) == "1: a [ isn't closed"
}

test "a ? line's numbers are read with the lines around it" {
  expect placed_mistake([`| {limit A: $1}`, `? million under clause {ref a}`])
    == "1: what follows a limit could be read as part of its number"
  expect placed_mistake(["| 500 U.S.", `? dollars under clause {ref a}`])
    .starts_with("1: write a sum of money")

  // This has no clause 30, so its only fault is the half sentence.
  expect placed_mistake([`? Under clause {ref a}, 30`, "| days must pass."])
    == "1: a ? line may be left out, so it has to end a sentence or its paragraph"
}

table Sample   | text: Text            | has_words: Bool | ends_sentence: Bool {
  whole        | "| We pay."           | true            | true
  half         | "| We pay. But"       | true            | false
  pointer      | `? See {ref a}.`      | true            | true
  half_pointer | `? See {ref a}. But`  | true            | false
  bar          | "|"                   | false           | true
  unseen       | "| \u{200b} \u{2060}" | false           | false
}

test "wording is refused at the first ? line that shares a sentence with another line" {
  var lines = List<Text>(), sentences: List<List<Int>> = [[]]
  for number in 1..=each(1..=4) {
    sample = each(Sample.all)
    lines.push(sample.text)
    if sample.has_words { sentences[sentences.size - 1].push(number) }
    if sample.ends_sentence { sentences.push([]) }
  }

  sharing = sentences.filter(numbers => numbers.size > 1).flat_map(numbers => numbers)
  found = placed_mistake(lines.map(line => line[..]))
  match sharing.first_where(number => lines[number - 1].starts_with("?")) {
    some(number) => expect found.starts_with("{number}: a ? line may be left out")
    none => expect found == "none"
  }
}

test "only closing parentheses and single quotation marks may follow the end of a sentence" {
  stop = each(".", "!", "?")
  (ending, is_end) = each(
    (stop + each("", ")", "'", "’", "')’)", "\u{200b}", "\u{ad}) \u{200b}"), true),
    (" etc.", true),
    (stop + each("(", " )", "‘", ",", " x", `{fact owner}`), false),
    (each("", ";", ":", "…", ")", "'", " [etc.]", ` {cite the Act.}`), false),
  )
  expect (placed_mistake(["| We pay{ending}", `? See {ref a}`]) == "none") == is_end
  expect (placed_mistake(["? \{ref a} applies{ending}", "| We pay"]) == "none") == is_end
}

// Fills in one detail after another, and reads the whole wording again each time.
fn slow_unmarked_sum(pieces: [Piece], details: Details) -> Text? {
  var known: Details = Map()
  for piece in pieces {
    :fact(fact) = piece else continue
    known[fact] = details.get(fact) else continue
    text = pieces.flat_map(other => match other {
      :citation(words) => unmarked.tokens(words)
      :fact(name) => known.get(name).map(value => unmarked.tokens(value.show())) else [:boundary]
      else => other.tokens(Map())
    })

    if unmarked.first_turn_with_sum(text, List.filled(text.size, 0)) is not none { return fact }
  }

  none
}

// `choices` has a | between each and the next.
fn pick(edit rng: random.Rng, choices: Str) -> Text {
  all = choices.split('|').list()
  all[rng.below(all.size)]
}

test "the detail that's blamed is the first to make a sum, even if a later one would undo it" {
  set_time_limit(120s)
  words = "5|1,500|ten|k|million|USD|dollar|dollars|U.S.|days|square|feet|-|(|)|.|:|x"
  marks = `{fact a}|{fact b}|{fact c}|{fact d}|{limit A: $1}|{cite 5}|{cite USD}`
  declared: Facts = Map.of(["a", "b", "c", "d"], name => (copy name, facts.Kind.text))
  var rng = random.new(1), blamed = 0, cleared = 0
  for _ in 0..50_000 {
    var text = "|", details: Details = Map()
    for _ in 0..=rng.below(8) {
      text += if rng.below(20) == 0 { "\n|\n|" } else { pick(edit rng, " | | |") }
      choices = if rng.below(3) == 0 { words } else { marks }
      text += pick(edit rng, choices)
    }

    for name, _ in declared {
      if rng.below(10) > 0 {
        details[name] = :text(pick(edit rng, "{words}|$|30 days|5 x 5"))
      }
    }

    pieces = join(read(outline.read("f", text), declared)) catch _ { continue }
    expected = slow_unmarked_sum(pieces, details)
    expect (text, details, find_unmarked_sum(pieces, details)) == (text, details, expected)
    if expected is none { cleared += 1 } else { blamed += 1 }
  }

  expect blamed > 3_000 and cleared > 3_000
}
