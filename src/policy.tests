import random
import ./details { sum_in }
import ./issuing { home_of, issued, library_of, why_withheld }
import ./markup
import ./outline
import ./unmarked

const base_text = """
  fact pool: yes or no
  fact worth: money
  base B: Base
    clause a: A
      | Up to \{limit Cash: $200} at the [home]. See clause \{ref c}.
    clause b: B
      | Again, \{limit cash: $200}.
    clause c: C
      | x
    term home
      | x
  """

// `lines` belong to E1, which is for homes with a pool.
fn endorsed(lines: [Str]) -> Text {
  "{base_text}\nendorsement E1: One\n  when pool = yes\n{lines.join("\n")}"
}

test "only a home that meets the condition is amended and renumbered" {
  contents = endorsed(["  strike clause b"])
  expect issued(contents, ["worth="]).contract.number_of(:clause("c")) == "2"
  expect issued(contents, ["pool=no", "worth="]).contract.number_of(:clause("c")) == "3"
}

test "a detail that is wrong, or is needed and blank, withholds the policy" {
  expect why_withheld(endorsed(["  strike clause b"]), ["pool=maybe", "worth=lots"])
    == ["pool isn't one of yes, no", "worth isn't a sum of money"]
  expect why_withheld(endorsed(["  strike clause b"]), ["pool="])
    == ["pool is blank, and is needed to tell whether E1 applies"]
  expect why_withheld(endorsed(["  replace clause c: C", `    | {amount worth}`]), ["worth="])
    == ["worth is blank, and clause 'c' needs it"]
}

test "a reference to a struck clause withholds the policy, unless it's amended too" {
  expect why_withheld(endorsed(["  strike clause c"]))
    == ["clause 'a' refers to clause 'c', which isn't in this policy"]
  expect issued(endorsed(["  strike clause c", "  replace clause a: A", "    | x"])) succeeds
}

test "a struck definition withholds a policy that uses the term" {
  expect why_withheld(endorsed(["  strike term home"]))
    == ["clause 'a' uses the term 'home', which has no definition in this policy"]
}

test "a conflict only withholds the homes that have both endorsements" {
  contents = endorsed(["  strike clause b", "endorsement E2: Two", "  always", "  strike clause b"])
  expect why_withheld(contents)
    == ["E1 and E2 both change clause 'b', and neither overrides the other"]
  expect issued(contents, ["pool=no", "worth="]) succeeds
}

test "a limit can't have two amounts" {
  expect why_withheld(endorsed(["  replace clause b: B", `    | {limit CASH: $500}`]))
    == ["the limit 'Cash' is both $200 and $500"]
}

test "a circle of priorities names each endorsement once" {
  lines = [
    "  overrides E2\n  strike clause b\n  add clause n inside b: N\n    | x",
    "endorsement E2: Two\n  always\n  overrides E3\n  strike clause n",
    "endorsement E3: Three\n  always\n  overrides E1\n  strike clause n",
  ]
  expect why_withheld(endorsed(lines))
    == ["E1, E2, E3 all change clause 'n', and their priorities go round in a circle"]
}

test "wording that has nowhere to go withholds the policy" {
  added = "  add clause n after b: N\n    | x\nendorsement E2: Two\n  always\n  overrides E1"
  expect why_withheld(endorsed([added, "  replace clause n: N\n    | y"]), ["pool=no"])
    == ["E2 replaces clause 'n', which isn't in this policy"]
  expect why_withheld(endorsed([added, "  add clause m inside n: M\n    | y"]), ["pool=no"])
    == ["E2 words clause 'm', but the clause that it belongs inside isn't in this policy"]
}

test "a limit that is too large to hold withholds the policy" {
  contents = endorsed(["  replace clause c: C", `    | {limit All: 200% of worth}`])
  expect why_withheld(contents, ["worth=90000000000000000"])
    == ["worth is too large for clause 'c'"]
}

// Returns up to three of the choices, which have a | between each and the next.
fn some_of(edit rng: random.Rng, choices: Str) -> Text {
  all = choices.split('|').list()
  List.filled_by(rng.below(4), _ => all[rng.below(all.size)]).join(" ")
}

// A ? line refers to clause c, which stays, or else to the one that's struck.
fn random_line(edit rng: random.Rng) -> Text {
  if rng.below(10) == 0 { return "|" }

  openings = `dollars|2|IV|Canadian|New Zealand|(U.S.)|no.|days|the|{cite dollars}|{fact n}|[cent]`
  middles = `the loss|We pay,|USD 30 business days|USD30 days|USD ten (10) days|{limit A: $1} each`
    + `|this part number 2.5 square feet`
  endings = `500|five|U.S|Canadian|para|clause no|§|here|{fact n}|{cite 5}|[cent]`
  (front, mark) =
    [("|", ""), ("|", ""), ("?", ` {ref c} and 5% `), ("?", ` {ref struck}; `)][rng.below(4)]
  if front == "?" and rng.below(2) == 0 { return "? See{mark}too." }

  words = "{some_of(edit rng, openings)} {some_of(edit rng, middles)}{mark}"
  "{front} {words} {some_of(edit rng, endings)}."
}

test "leaving out lines withholds a policy for just what a search of all that's left would find" {
  set_time_limit(120s)
  top = "fact n: whole number\nendorsement E: E\n  always\n  strike clause struck\nbase B: Base\n"
    + "  term cent\n    | x\n  clause struck: S\n    | x\n  clause c: C\n    | Some.\n"
  var rng = random.new(1), outcomes = Map<List<Text>, Int>()
  for _ in 0..20_000 {
    lines = List.filled_by(6, _ => "    {random_line(edit rng)}\n").join("")
    source = library_of(top + lines) catch _ { continue }
    left = markup.read(outline.read("f", lines), source.facts)
      .filter(passage => not passage.pieces.has(:fixed(:reference(:clause("struck")))))

    home = home_of(source)
    var expected = List<Text>(), reasons = List<Text>()
    if unmarked.find_fault(wording.join(left)) is some(fault) {
      expected.push("leaving out a ? line would put a mistake in clause 'c': {fault.message}")
    }

    if expected.is_empty()
        and unmarked.find_fact_to_blame(wording.join(left), home.details) is some(fact) {
      expected.push(sum_in(fact))
    }

    _ = issue(source, home) catch e { reasons = e.reasons.map(reason => reason.explain()) }
    expect (lines, reasons) == (lines, expected)
    outcomes.increment(reasons)
  }

  // Some are issued, and the rest have a sum, a clause's number or a detail at fault.
  expect outcomes.size == 4 and outcomes.all((_, count) => count > 50)
}
