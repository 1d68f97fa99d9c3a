// Reads back the documents of policies that lose ? lines.
import random
import ./details { sum_in }
import ./documents
import ./emptying { base_text, listed_in, outline_of, strikes }
import ./issuing { home_of, issued, library_of, why_withheld }
import ./markup
import ./policy { Policy }
import ./withholding { Withheld }

// A library with a clause or a term called note, which has these lines from line 28 on.
fn with_note(lines: [Str], opening: Str = "clause note after roof: Note") -> Text {
  "{base_text}{strikes}endorsement E-3: Notes\n  always\n  add term sump\n    | A pit.\n"
    + "  add clause last after roof: Last\n    | The end.\n\n  add {opening}\n"
    + lines.map(line => "    {line}\n").join("")
}

// The wording of the policy's last clause.
fn last_wording(result: Policy) -> Text {
  lines = documents.policy_text(result).lines().map(line => copy line)
  heading = lines.find_last_where(line => line.get(0)?.is_digit() == true) else panic("no clause")
  lines[heading + 1..].map(line => line.trim_start()).join("\n")
}

fn struck_out(result: Policy) -> List<Text> {
  trail = documents.trail_text(result)
  rows = trail.cut_text("Struck out\n").1 else panic("the trail has this section")
  rows.lines().map(line => line.words().list().join(" "))
}

const see_flood = `? See {ref flood}.`

test "a line that's left out leaves no space and no blank paragraph" {
  (lines, printed) = each(
    ("?,| a,| b", "a b"),
    ("| a.,?,?,| b", "a. b"),
    ("| a,| b.,?", "a b."),
    ("?,|,| a,|,?", "a"),
    ("| a,|,?,|,?,|,| b", "a\n\nb"),
    ("| a.,?,|,| b", "a.\n\nb"),
    ("| a,|,?,| b", "a\n\nb"),
  )
  contents = with_note(lines.replace("?", see_flood).split(',').list())
  expect last_wording(issued(contents)) == printed
}

test "a line that's left out takes its limits and terms with it" {
  contents = with_note(["| a.", `? {ref flood}: {limit Pump: $5} for a [sump].`])
  (kept, cut) = (issued(contents, ["sump_pump=no", "flood_cover=no"]), issued(contents))
  expect kept.contract.limits().size == 2 and kept.contract.clauses.has(:term("sump"))
  expect cut.contract.limits().size == 1 and not cut.contract.clauses.has(:definitions)
}

test "a line that's left out needs no detail" {
  contents = with_note(["| a.", `? {ref flood}: {fact flood_cover}`])
    .replace("when flood_cover = yes", "when sump_pump = yes")
  expect last_wording(issued(contents, ["flood_cover="])) == "a."
  expect issued(contents, ["sump_pump=no", "flood_cover="]) fails Withheld { .. }
}

test "the trail gives a definition's line only if the policy has that wording" {
  unused = with_note(["| a.", see_flood], "term note")
  used = unused.replace("The end.", "A [note].")
  replaced = "{used}endorsement E-4: Other\n  always\n  overrides E-3\n  replace term note\n    | b"
  row = "a line of term 'note' E-3 (f:29), which refers to no clause in this policy"
  expect struck_out(issued(used)).has(row)
  expect not struck_out(issued(each(unused, replaced))).any(line => line.contains("note"))
}

test "a clause whose lines all drop out isn't left as a bare heading" {
  result = issued(with_note(each([see_flood], ["| \u{200b}", "|", see_flood])))
  expect outline_of(result) == "1 WHAT WE COVER, 2 ROOFS, 3 LAST"
  expect listed_in(result) == ["E-1  Water Backup", "E-2  Flood", "E-3  Notes"]
  rows = struck_out(result)
  expect rows[rows.size - 2] == "clause 'note' nothing is left in it"
  expect rows[rows.size - 1].starts_with("a line of clause 'note' E-3 (f:")
}

test "a subclause keeps a clause whose lines all drop out" {
  result = issued(with_note([see_flood, "clause inner: Inner", "  | a"]))
  expect outline_of(result) == "1 WHAT WE COVER, 2 ROOFS, 3 LAST, 4 NOTE, 4.1 Inner"
}

test "an emptied clause takes the ? lines that point to it, in whatever order they come" {
  order = each("abc", "acb", "bac", "bca", "cab", "cba")
  lines = order.char_list().map(id => match id {
    'a' => "clause a: A\n      {see_flood}"
    'b' => "clause b: B\n      ? See \{ref a}."
    else => "clause c: C\n      ? See \{ref b}."
  })

  contents =
    with_note(lines.map(line => line[..])).replace("The end.", "The end.\n    ? See \{ref note}.")
  expect outline_of(issued(contents)) == "1 WHAT WE COVER, 2 ROOFS, 3 LAST"
  expect last_wording(issued(contents)) == "The end."
  expect why_withheld(contents.replace(`? See {ref note}`, `| See {ref note}`))
    == ["clause 'last' refers to clause 'note', which isn't in this policy"]
}

test "clauses that only point to each other stay" {
  contents = with_note([see_flood, `? See {ref last}.`]).replace("| The end.", `? See {ref note}.`)
  expect outline_of(issued(contents)) == "1 WHAT WE COVER, 2 ROOFS, 3 LAST, 4 NOTE"
  expect last_wording(issued(contents)) == "See 3."
}

test "a definition whose lines all drop out only withholds a policy that uses the term" {
  unused = with_note([see_flood], "term note")
  used = unused.replace("The end.", "A [note].")
  expect not struck_out(issued(unused)).any(line => line.contains("note"))
  expect last_wording(issued(used, ["sump_pump=no", "flood_cover=no"])) == "See 2.1.2."
  expect why_withheld(used)
    == ["clause 'last' uses the term 'note', which has no definition in this policy"]
}

test "the trail says what an emptied clause's ? lines overrode" {
  contents = with_note([see_flood])
    + "  overrides E-4\nendorsement E-4: Other\n  always\n  replace clause note: N\n    | a"
  result = issued(contents)
  expect outline_of(result) == "1 WHAT WE COVER, 2 ROOFS, 3 LAST"
  expect listed_in(result)[2..] == ["E-3  Notes"]
  expect struck_out(result).last_items(4) == [
    "clause 'note' nothing is left in it",
    "E-3 (f:27)",
    "overrides the wording in E-4 (f:32)",
    "a line of clause 'note' E-3 (f:28), which refers to no clause in this policy",
  ]
}

test "a ? line can't stand inside a sentence, between a number and what would change it" {
  (before, pointer, after) = each(
    (`{limit A: $1}`, `under {ref flood}, in a`, "million"),
    (`{limit A: $1}`, `under {ref flood}, in a`, `{cite million}`),
    (`{limit A: $1} 30`, `days after {ref flood}`, ""),
    ("500", `under {ref flood}, in`, `dollars {fact sump_pump}`),
    ("See clause", `{ref flood} for the`, "2 locks"),
    (`See {ref roof} and`, `{ref flood} for the`, "2 locks"),
  )
  lines = ["| {before}", "? {pointer}", "| {after}"]
  contents = with_note(lines.map(line => line[..]))
  expect issued(contents) fails outline.Mistake { place: outline.Place { line: 29, .. }, .. }
}

test "leaving out a line after an abbreviation can't leave a sum or a clause's number unmarked" {
  (before, pointer, after, advice) = each(
    ("500 U.S.", `(See {ref flood}.)`, `dollars {fact sump_pump}`, "write a sum of money"),
    ("500 U.S.", `(See {ref flood}.)`, `{cite dollars}`, "write a sum of money"),
    ("See para.", `{ref flood}.`, "2 locks", "write a clause's number"),
    ("See clause no.", `{ref flood}.`, "2 locks", "write a clause's number"),
  )
  lines = ["| {before}", "? {pointer}", "| {after}"]
  contents = with_note(lines.map(line => line[..]))
  reasons = why_withheld(contents)
  expect reasons.size == 1
  expect reasons[0].starts_with(
    "leaving out a ? line would put a mistake in clause 'note': {advice}"
  )

  // No harm is done if the line stays, or if the wording isn't printed.
  expect issued(contents, ["sump_pump=no", "flood_cover=no"]) succeeds
  expect issued(with_note(lines.map(line => line[..]), "term note")) succeeds
}

// Returns up to three of the choices, which have a | between each and the next.
fn some_of(edit rng: random.Rng, choices: Str) -> Text {
  all = choices.split('|').list()
  List.filled_by(rng.below(4), _ => all[rng.below(all.size)]).join(" ")
}

// A ? line refers to clause c, which stays, or else to the one that's struck.
fn random_line(edit rng: random.Rng) -> Text {
  if rng.below(10) == 0 { return "|" }

  openings = `dollars|2|IV|Canadian|New Zealand|(U.S.)|no.|days|the|{cite dollars}|{fact n}|[cent]`
  middles = `the loss|We pay,|USD 30 business days|USD30 days|USD ten (10) days|{limit A: $1} each`
    + `|this part number 2.5 square feet`
  endings = `500|five|U.S|Canadian|para|clause no|§|here|{fact n}|{cite 5}|[cent]`
  (front, mark) =
    [("|", ""), ("|", ""), ("?", ` {ref c} and 5% `), ("?", ` {ref struck}; `)][rng.below(4)]
  if front == "?" and rng.below(2) == 0 { return "? See{mark}too." }

  words = "{some_of(edit rng, openings)} {some_of(edit rng, middles)}{mark}"
  "{front} {words} {some_of(edit rng, endings)}."
}

test "leaving out lines withholds a policy for just what a search of all that's left would find" {
  set_time_limit(120s)
  top = "fact n: whole number\nendorsement E: E\n  always\n  strike clause struck\nbase B: Base\n"
    + "  term cent\n    | x\n  clause struck: S\n    | x\n  clause c: C\n    | Some.\n"
  var rng = random.new(1), outcomes = Map<List<Text>, Int>()
  for _ in 0..20_000 {
    lines = List.filled_by(6, _ => "    {random_line(edit rng)}\n").join("")
    source = library_of(top + lines) catch _ { continue }
    left = markup.read(outline.read("f", lines), source.facts)
      .filter(passage => not passage.pieces.has(:fixed(:reference(:clause("struck")))))

    home = home_of(source)
    var expected = List<Text>(), reasons = List<Text>()
    if unmarked.find_fault(wording.join(left)) is some(fault) {
      expected.push("leaving out a ? line would put a mistake in clause 'c': {fault.message}")
    }

    if expected.is_empty()
        and unmarked.find_fact_to_blame(wording.join(left), home.details) is some(fact) {
      expected.push(sum_in(fact))
    }

    _ = policy.issue(source, home) catch e { reasons = e.reasons.map(reason => reason.explain()) }
    expect (lines, reasons) == (lines, expected)
    outcomes.increment(reasons)
  }

  // Some are issued, and the rest have a sum, a clause's number or a detail at fault.
  expect outcomes.size == 4 and outcomes.all((_, count) => count > 50)
}
