import random
import ./facts { Facts }
import ./filling { Gap }
import ./markup { filled, mistake }
import ./outline { Place }

test "what should have been marked is refused" {
  expect mistake("up to $500").starts_with("write a sum of money")
  expect mistake(each("see Clause 4.2", "(clauses\n| 3 and 4)"))
    .starts_with("write a clause's number")
  expect mistake(each(`a "flood"`, "a “flood”")).starts_with("write a defined term")
  expect mistake("under this clause. 30 days' notice") == "none"
}

test "the wording can't add to a limit or a clause's number" {
  expect mistake(each(`{limit A: $5},000`, `{limit A: $5}k`, `{limit A: $1} million`, `{ref a}.2`))
    .ends_with("could be read as part of its number")
  expect mistake(`{limit A: $5}, or {limit B: $6}. 30 days (clause {ref a}).`) == "none"
}

test "no scale can follow a limit, however it's spelled" {
  scale = each("Million", "billion", "THOUSAND", "hundred", "millions", "bn", "M", "[million]")
  expect mistake(`{limit A: $1}` + each(" ", "-", " – ", " (", ") ", "\n| ") + scale)
    == "what follows a limit could be read as part of its number"
}

test "only a measure can follow a limit as a figure" {
  expect mistake(each(`{limit A: $1} 000`, `{limit A: $1}５`, `{limit A: $1} {fact rooms}`))
    == "what follows a limit could be read as part of its number"
  expect mistake(`{limit A: $1} 30 days later, or {limit B: $2} more. Millions`) == "none"
}

test "a typed sum is refused, however it's spelled" {
  typed = each(
    "500 dollars",
    "1,500.50 Dollars",
    "a 500-dollar cap",
    "500\n| U.S. dollars",
    "five hundred dollars",
    "fifty (50) dollars",
    "5k dollars",
    "50 cents",
    "USD 500",
    "usd500",
    "500 USD",
    "＄５００",
    "500 dol\u{ad}lars",
    "€500",
    "£500",
    "50¢",
    "500 [dollars]",
    `{fact rooms} dollars`,
    `{fact owner} dollars`,
    `USD {fact rooms}`,
    `USD {fact owner}`,
  )
  expect mistake("up to {typed} in all").starts_with("write a sum of money")
}

test "a heading, a term or a label can't hold a sum either" {
  expect markup.read_phrase("Cash up to 500 dollars", "heading", Place {
    file: "f",
    line: 1,
  }) fails outline.Mistake { .. }

  expect mistake(each(`[USD 500|cap]`, `{limit Over 500 dollars: $5}`))
    .starts_with("write a sum of money")
}

test "a currency or a figure by itself isn't a sum" {
  expect mistake(
    each(
      "All sums are in US dollars, to the nearest dollar.",
      "We pay in USD 30 days later.",
      "5 per cent of 500 pounds of stock",
      `{limit A: $500} USD, less {amount $1} thousand`,
    )
  ) == "none"
}

test "a sum in another country's dollars is still a sum" {
  expect mistake("We pay up to 500 Australian dollars.").starts_with("write a sum of money")
}

test "any number beside any dollar's name or code is refused, in either order" {
  number =
    each("500", "1,500.50", "five hundred", "twenty-five", "ten (10)", "2 million", "2 millions")
  currency = each(
    "dollars",
    "US dollars",
    "United States dollars",
    "American dollars",
    "Canadian dollars",
    "Australian dollars",
    "New Zealand dollars",
    "N.Z. dollars",
    "USD",
    "CAD",
    "AUD",
    "NZD",
  )
  sum = each("{number} {currency}", "{currency} {number}")
  expect mistake("We pay up to {sum} in all.").starts_with("write a sum of money")
}

test "a measure may follow a currency, in figures or in words" {
  measure = each("30 days", "ten days", "twenty-one business days", "ten (10) days", "one month")
  expect mistake("We pay in {each("USD", "Australian dollars")} {measure} later.") == "none"
}

test "a typed clause number is refused, whatever the clause is called" {
  word = each("section", "Paragraph", "subsections", "sub-clause", "PART", "exclusion", "[article]")
  number = each(" 2", " 2.1", " (2)", "(2)", " no. 2", " #2", " II", "\n| 2", ` {fact rooms}`)
  expect mistake("see {word}{number} below").starts_with("write a clause's number")
  expect mistake(each("§2", "§§ 2", "cl. 2", "para 2", "paras. 2", "clause 4 days", "clause ２"))
    .starts_with("write a clause's number")
}

test "a typed number can't join a list of references" {
  joint = each(" and ", ", ", ", or ", " and/or ", " to ", "–", " through ", " & ", "(", ") and (")
  expect mistake(`clauses {ref b}` + joint + each("3", "3.1 apply", "IV", `{fact rooms}`))
    .starts_with("write a clause's number")
}

test "a figure can't run into the front of a reference" {
  expect mistake(
    each("see 2.", "see 1", `{fact rooms}.`, `{fact owner}`, `{amount $1}`) + `{ref a}`
  ) == "what comes before a reference could be read as part of its number"
}

test "a heading can't hold a clause number either" {
  expect markup.read_phrase("Section 1: Property", "heading", Place {
    file: "f",
    line: 1,
  }) fails outline.Mistake { .. }
}

test "a figure that is plainly something else may stand near a reference" {
  expect mistake(
    each(
      `clauses {ref a}, {ref b} and {ref c}`,
      `under clause {ref a}, 30 days' notice`,
      `clause {ref a} or 2.5% of the loss`,
      `under clause {ref a}, {fact owner} must`,
      "this section (a 30-day wait) and this part: 10 business days",
      "under this section. 2 locks at intersection 5",
    )
  ) == "none"
}

test "a citation may have another document's clause number, but no sum" {
  expect filled(`| {cite section 12(3)} of the Act`)
    == [:words("section 12(3)"), :words(" of the Act")]
  expect mistake(each(`{cite $500}`, `{cite 500 dollars}`, `{cite 500} dollars`))
    .starts_with("write a sum of money")
  expect mistake(each(`{cite}`, `{cite "a"}`, `{cite [a]}`)) != "none"
}

test "a detail can't bring an unmarked sum into the wording" {
  sum = each("$500", "up to $ 500", "500 Dollars", "USD 500", "500€")
  expect filled(`| {fact owner}`, "{sum},1") fails Gap.unmarked_sum("owner")

  name = each("Ke$ha", "12 Dollar Street", "Lot 4 Section 5")
  expect filled(`| {fact owner}`, "{name},1") == [:words(name)]
}

test "a home is never withheld for words that the library was allowed" {
  words = "5|30 days|ten|k|million|grand|USD|dollar|dollars|cents|US|$|-|(|)|.|:| | |x"
  choices = words.split('|').map(word => tokens(word)) + [[:limit], [:amount], [:boundary]]
  var rng = random.new(1), found = 0
  for _ in 0..20_000 {
    var text = List<Token>()
    for _ in 0..=rng.below(5) { text += choices[rng.below(choices.size)] }
    if first_turn_with_sum(text, List.filled(text.size, 0)) is none { continue }
    expect has_sum_in_wording(text) or has_scaled_limit(text)
    found += 1
  }

  expect found > 500
}

// Fills in one detail after another, and reads the whole wording again each time.
fn slow_fact_to_blame(pieces: [Piece], details: Details) -> Text? {
  var known: Details = Map()
  for piece in pieces {
    :fact(fact, _) = piece else continue
    known[fact] = details.get(fact) else continue
    text = pieces.flat_map(other => match other {
      :citation(words) => tokens(words)
      :fact(name, _) => known.get(name).map(value => tokens(value.show())) else [:boundary]
      else => typed_tokens(other)
    })

    if first_turn_with_sum(text, List.filled(text.size, 0)) is not none { return fact }
  }

  none
}

// `choices` has a | between each and the next.
fn pick(edit rng: random.Rng, choices: Str) -> Text {
  all = choices.split('|').list()
  all[rng.below(all.size)]
}

test "the detail that's blamed is the first to make a sum, even if a later one would undo it" {
  set_time_limit(120s)
  words = "5|1,500|ten|k|million|USD|dollar|dollars|U.S.|days|square|feet|-|(|)|.|:|x"
  marks = `{fact a}|{fact b}|{fact c}|{fact d}|{limit A: $1}|{cite 5}|{cite USD}`
  declared: Facts = Map.of(["a", "b", "c", "d"], name => (copy name, facts.Kind.text))
  var rng = random.new(1), blamed = 0, cleared = 0
  for _ in 0..50_000 {
    var text = "|", details: Details = Map()
    for _ in 0..=rng.below(8) {
      text += if rng.below(20) == 0 { "\n|\n|" } else { pick(edit rng, " | | |") }
      choices = if rng.below(3) == 0 { words } else { marks }
      text += pick(edit rng, choices)
    }

    for name, _ in declared {
      if rng.below(10) > 0 {
        details[name] = :text(pick(edit rng, "{words}|$|30 days|5 x 5"))
      }
    }

    pieces = wording.join(markup.read(outline.read("f", text), declared)) catch _ { continue }
    expected = slow_fact_to_blame(pieces, details)
    expect (text, details, find_fact_to_blame(pieces, details)) == (text, details, expected)
    if expected is none { cleared += 1 } else { blamed += 1 }
  }

  expect blamed > 3_000 and cleared > 3_000
}
