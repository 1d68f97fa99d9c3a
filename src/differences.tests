import ./issuing { issued }

const base_text = """
  fact owner: text
  fact worth: money
  base B: Base
    clause cover: Cover
      clause house: House
        | We pay Ada up to \{limit House: worth} for the [home], but see clause \{ref flood}.
      clause cash: Cash
        | You pay \{amount $50}. We pay \{limit Cash: $200}.
    clause exclusions: Exclusions
      clause wear: Wear
        | Rust or rot.
      clause flood: Flood
        | A river.
        clause tide: Tides
          | The sea.
    term home
      | The house on the [land].
    term land
      | What you own.
  """

// `new_details` are those of the home at renewal.
fn compare(was: Str, now: Str, new_details: [Str] = []) -> Differences {
  find(issued(was).contract, issued(now, new_details).contract)
}

fn edited(from: Str, to: Str) -> Text {
  expect base_text.contains(from)
  base_text.replace(from, to)
}

fn endorsed(change: Str) -> Text { "{base_text}\nendorsement E: E\n  always\n  {change}" }

fn short_names(names: [Name]) -> Text {
  names.map(name => if name is :clause(id) | :term(id) { copy id } else { name.show() }).join(" ")
}

fn between(was: Str, now: Str, new_details: [Str] = []) -> Text {
  found = compare(was, now, new_details)
  sections = [
    ("removed", found.removed),
    ("changed", found.changed.map(each => each.name)),
    ("added", found.added),
    ("renumbered", found.renumbered),
  ]

  sections
    .filter(((_, names)) => not names.is_empty())
    .map(((caption, names)) => "{caption} {short_names(names)}")
    .join("; ")
}

fn after_edit(from: Str, to: Str) -> Text { between(base_text, edited(from, to)) }

test "a clause isn't changed by its own number, or by those in its references" {
  expect between(base_text, base_text) == ""
  expect between(base_text, endorsed("strike clause wear")) == "removed wear; renumbered flood tide"
  expect between(base_text, endorsed("add clause first before cover: First\n    | x"))
    == "added first; renumbered cover house cash exclusions wear flood tide home land"
}

test "a reference to another clause is a change, even if it prints the same number" {
  was = edited(`{ref flood}`, `{ref wear}`)
  expect between(was, endorsed("strike clause wear"))
    == "removed wear; changed house; renumbered flood tide"
}

test "a limit is compared by its label in any case, and any other sum by what it prints" {
  expect between(base_text, base_text, ["worth=2000"]) == ""
  expect after_edit("limit Cash: $200", "limit CASH: $300") == ""
  expect after_edit("limit Cash:", "limit Coins:") == "changed cash"
  expect after_edit("limit Cash:", "amount") == "changed cash"
  expect after_edit("amount $50", "amount $50.01") == "changed cash"
  expect after_edit("amount $50", "amount 0.02% of worth") == ""
}

test "it doesn't matter where the words came from, or where their lines break" {
  expect after_edit("Rust or", "Rust\n      | or") == ""
  expect after_edit("Rust or", `Ru{cite st o}r`) == ""
  expect after_edit("Ada", `{fact owner}`) == ""
  expect between(base_text, edited("Ada", `{fact owner}`), ["owner=Bo"]) == "changed house"
  expect between(base_text, endorsed("replace clause wear: Wear\n    | Rust or rot.")) == ""
}

test "a detail can't pass for a reference" {
  expect between(base_text, edited(`{ref flood}`, `{fact owner}`), ["owner=2.2"]) == "changed house"
}

test "any other difference in words or paragraphs is a change" {
  for words in ["rust or rot.", "Rust or rot", "Rustor rot.", "Rust\n      |\n      | or rot."] {
    expect after_edit("Rust or rot.", words) == "changed wear"
  }

  expect after_edit("Exclusions\n", "Exclusions\n    | These.\n") == "changed exclusions"
  expect after_edit("What you own", "What you rent") == "changed land"
}

test "a marked term is compared as it's printed" {
  expect after_edit("[home]", "[home|HOME]") == ""
  expect after_edit("[home]", "[Home]") == "changed house"
  expect after_edit("[home]", "[home|land]") == "removed home; renumbered land"
}

test "a heading is compared as it's printed, which is in capitals at the top level" {
  expect after_edit(": Cover", ": COVER") == ""
  expect after_edit(": Cover", ": Our cover") == "changed cover"
  expect after_edit(": Wear", ": WEAR") == "changed wear"
  expect after_edit("term land", "term Land") == "changed land"
}

test "only the definitions that are printed count, and their heading never does" {
  without = edited("[home]", "home")
  expect between(base_text, without) == "removed home land; changed house"
  expect between(without, base_text) == "changed house; added home land"
  expect between(without, without.replace("you own", "you rent")) == ""
}

test "a clause with a new name is removed and added, and its subclauses have moved" {
  expect after_edit("clause cover:", "clause insured:")
    == "removed cover; changed house cash; added insured"
}

test "a clause is changed if it moves, and what goes along with it is only renumbered" {
  moved = edited("    clause flood", "  clause flood")
    .replace("      | A river", "    | A river")
    .replace("      clause tide: Tides\n  ", "    clause tide: Tides\n")
  expect between(base_text, moved) == "changed flood; renumbered tide home land"
  expect between(moved, base_text) == "changed flood; renumbered tide home land"
  expect compare(base_text, moved).changed[0].moved
    == Move { from: :clause("exclusions"), to: none }
  expect compare(moved, base_text).changed[0].moved
    == Move { from: none, to: :clause("exclusions") }
}

test "a clause that's only reworded hasn't moved, and has no users" {
  expect compare(base_text, edited("A river", "A lake")).changed
    == [Revision { name: :clause("flood"), moved: none, used_by: [] }]
}

test "a definition gives each new clause that uses it once, even through a circle of others" {
  was = """
    base B: Base
      clause far: Far
        | A [c].
      clause pointer: Pointer
        | See clause \{ref near}, and [d].
      clause near: Near
        | An [a], an [a] and a [b].
      term a
        | Old, like a [c].
      term b
        | An [a].
      term c
        | A [b].
      term d
        | As in clause \{ref near}.
    """
  now = was.replace("Old", "New").replace("Base\n", "Base\n  clause first: First\n    | A [b].\n")
  expect compare(was, now).changed
    == [Revision { name: :term("a"), moved: none, used_by: [[1], [2], [4]] }]
}

// Each of `was` and `now` has a policy's limits in order, such as "A: $1".
fn limits_between(was: [Str], now: [Str]) -> List<Text> {
  compare(stating(was), stating(now)).limits.map(each => {
    amounts = [each.was, each.now].map(amount => amount.map(sum => money.show(sum)) else "-")
    "{each.label} {amounts.join(" ")} {each.direction()}"
  })
}

fn stating(limits: [Str]) -> Text {
  words = limits.map(limit => " or \{limit {limit}}").join("")
  "base B: Base\n  clause a: A\n    | Nothing{words}"
}

test "a limit differs by a cent, or by being new or gone even at $0" {
  expect limits_between([], []).is_empty()
  expect limits_between(["A: $1"], ["A: $1.00"]).is_empty()
  expect limits_between(["A: $1"], ["A: $1.01"]) == ["A $1 $1.01 raised"]
  expect limits_between(["A: $1"], ["A: $0"]) == ["A $1 $0 lowered"]
  expect limits_between([], ["A: $0"]) == ["A - $0 new"]
  expect limits_between(["A: $0"], []) == ["A $0 - gone"]
}

test "a limit is given once, however often and in whatever case it's stated" {
  expect limits_between(["Café: $1"], ["CAFÉ: $1", "café: $1"]).is_empty()
  expect limits_between(["cash: $1", "Gems: $5", "GEMS: $5"], ["Cash: $2", "CASH: $2"])
    == ["Cash $1 $2 raised", "Gems $5 - gone"]
}

test "limits follow the new summary, and then come those that are gone" {
  expect limits_between(["Z: $1", "A: $1", "Y: $1", "B: $2"], ["B: $1", "N: $1", "A: $2"])
    == ["B $2 $1 lowered", "N - $1 new", "A $1 $2 raised", "Z $1 - gone", "Y $1 - gone"]
}

test "a limit in a definition counts if the policy has that definition" {
  was = edited("What you own", `Up to {limit Land: $5}`)
  expect compare(was, was.replace("$5}", "$6}")).limits.size == 1
  expect compare(base_text, was.replace("[home]", "home")).limits.is_empty()
}

test "a definition is matched with its old self, whatever can't be seen in its term" {
  typed = edited("term home", "term " + each("ho\u{ad}me", "\u{200b}home", "home \u{2060}"))
  expect between(base_text, typed) == "changed home" and between(typed, base_text) == "changed home"
  expect after_edit("[home]", "[home|ho\u{ad}me]") == ""
}
