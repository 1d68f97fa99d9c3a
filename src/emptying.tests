// Reads back the documents of policies in which a heading has lost its subclauses.
import ./documents
import ./issuing { issued, why_withheld }
import ./outline
import ./policy { Policy }
import ./withholding { Withheld }

const base_text = """
  fact sump_pump: yes or no
  fact flood_cover: yes or no
  base B-1: Home Policy
    clause cover: What we cover
      | We cover your home. Clause \{ref roof} says how we pay for a roof.
    clause exclusions: What we do not cover
      clause water: Water
        clause backup: Water backup
          | Water that backs up through a drain.
        clause flood: Flood
          | The overflow of a river.
    clause roof: Roofs
      | We pay up to \{limit Roof: $9,000} for a roof.

  """

const strikes = """
  endorsement E-1: Water Backup
    when sump_pump = yes
    strike clause backup
  endorsement E-2: Flood
    when flood_cover = yes
    strike clause flood

  """

const garden = """
  endorsement E-1: Garden
    always
    add clause garden before roof: Your garden
      clause trees: Trees
        | We pay to remove a fallen tree.
  endorsement E-2: No Trees
    when flood_cover = yes
    overrides E-1
    strike clause trees

  """

fn referring_to_exclusions() -> Text {
  base_text.replace(
    `. Clause {ref roof} says how we pay for a roof.`,
    `, unless clause {ref exclusions} excludes the loss.`,
  )
}

// The policy's numbered lines.
fn outline_of(result: Policy) -> Text {
  lines = documents.policy_text(result).lines().filter(line => line.get(0)?.is_digit() == true)
  lines.map(line => line.words().list().join(" ")).join(", ")
}

fn listed_in(result: Policy) -> List<Text> {
  documents.policy_text(result)
    .lines()
    .filter_map(line => line.strip_prefix("  E-").map(rest => "E-{rest}"))
}

test "a heading goes with the last of its subclauses, and so may the one above it" {
  both = issued(base_text + strikes)
  expect outline_of(both) == "1 WHAT WE COVER, 2 ROOFS"
  expect documents.policy_text(both).contains("Clause 2 says how")
  expect documents.limits_text(both).ends_with("  Roof   $9,000  2\n")
  expect listed_in(both) == ["E-1  Water Backup", "E-2  Flood"]
  expect documents.trail_text(both).cut_text("Struck out\n").1 == """
      clause 'exclusions'  nothing is left in it
      clause 'water'       nothing is left in it
      clause 'backup'      E-1 (f:16)
                             overrides the wording in B-1 (f:8)
      clause 'flood'       E-2 (f:19)
                             overrides the wording in B-1 (f:10)

    """

  expect outline_of(issued(base_text + strikes, ["flood_cover=no"]))
    == "1 WHAT WE COVER, 2 WHAT WE DO NOT COVER, 2.1 Water, 2.1.1 Flood, 3 ROOFS"
}

test "a reference to an emptied heading withholds the policy, but an added subclause keeps it" {
  contents = referring_to_exclusions() + strikes + """
    endorsement E-3: Wells
      when flood_cover = yes and sump_pump = no
      overrides E-1
      strike clause backup
      add clause wells inside water: Wells
        | A well that runs dry.
    """
  expect why_withheld(contents)
    == ["clause 'cover' refers to clause 'exclusions', which isn't in this policy"]
  expect outline_of(issued(contents, ["sump_pump=no"]))
    == "1 WHAT WE COVER, 2 WHAT WE DO NOT COVER, 2.1 Water, 2.1.1 Wells, 3 ROOFS"
}

test "a clause with wording of its own outlasts its subclauses, whichever form words it" {
  leaks = "| We do not cover slow leaks."
  contents = each(
    referring_to_exclusions().replace(": Water\n", ": Water\n      {leaks}\n"),
    "{base_text}endorsement E-3: Leaks\n  always\n  replace clause water: Water\n    {leaks}\n",
  )
  expect outline_of(issued(contents + strikes))
    == "1 WHAT WE COVER, 2 WHAT WE DO NOT COVER, 2.1 Water, 3 ROOFS"
}

test "an emptied heading doesn't get its endorsement listed" {
  kept = "1 WHAT WE COVER, 2 WHAT WE DO NOT COVER, 2.1 Water, 2.1.1 Water backup, 2.1.2 Flood"
  both = issued(base_text + garden)
  expect outline_of(both) == "{kept}, 3 ROOFS" and listed_in(both) == ["E-2  No Trees"]

  one = issued(base_text + garden, ["flood_cover=no"])
  expect outline_of(one) == "{kept}, 3 YOUR GARDEN, 3.1 Trees, 4 ROOFS"
  expect listed_in(one) == ["E-1  Garden"]
}

test "a strike that lost to a heading is carried out once the heading is emptied" {
  contents = base_text
    + garden.replace("  always\n", "  always\n  overrides E-3\n")
    + "endorsement E-3: No Garden\n  always\n  strike clause garden"
  expect listed_in(issued(contents)) == ["E-2  No Trees", "E-3  No Garden"]
  expect listed_in(issued(contents, ["flood_cover=no"])) == ["E-1  Garden"]
}

test "a policy with no clause left is withheld" {
  contents = base_text + strikes + """
    endorsement E-3: Land Only
      always
      strike clause cover
      strike clause roof
    """
  expect why_withheld(contents) == ["no clause is left in this policy"]
  expect outline_of(issued(contents, ["flood_cover=no"]))
    == "1 WHAT WE DO NOT COVER, 1.1 Water, 1.1.1 Flood"
}

test "a zero-width space doesn't keep a heading that has nothing else under it" {
  contents = base_text.replace(": Water\n", ": Water\n      | \u{200b}\n") + strikes
  expect outline_of(issued(contents)) == "1 WHAT WE COVER, 2 ROOFS"
}

// A library with a clause or a term called note, which has these lines from line 28 on.
fn with_note(lines: [Str], opening: Str = "clause note after roof: Note") -> Text {
  "{base_text}{strikes}endorsement E-3: Notes\n  always\n  add term sump\n    | A pit.\n"
    + "  add clause last after roof: Last\n    | The end.\n\n  add {opening}\n"
    + lines.map(line => "    {line}\n").join("")
}

// The wording of the policy's last clause.
fn last_wording(result: Policy) -> Text {
  lines = documents.policy_text(result).lines().map(line => copy line)
  heading = lines.find_last_where(line => line.get(0)?.is_digit() == true) else panic("no clause")
  lines[heading + 1..].map(line => line.trim_start()).join("\n")
}

fn struck_out(result: Policy) -> List<Text> {
  trail = documents.trail_text(result)
  rows = trail.cut_text("Struck out\n").1 else panic("the trail has this section")
  rows.lines().map(line => line.words().list().join(" "))
}

const see_flood = `? See {ref flood}.`

test "a line that's left out leaves no space and no blank paragraph" {
  (lines, printed) = each(
    ("?,| a,| b", "a b"),
    ("| a.,?,?,| b", "a. b"),
    ("| a,| b.,?", "a b."),
    ("?,|,| a,|,?", "a"),
    ("| a,|,?,|,?,|,| b", "a\n\nb"),
    ("| a.,?,|,| b", "a.\n\nb"),
    ("| a,|,?,| b", "a\n\nb"),
  )
  contents = with_note(lines.replace("?", see_flood).split(',').list())
  expect last_wording(issued(contents)) == printed
}

test "a line that's left out takes its limits and terms with it" {
  contents = with_note(["| a.", `? {ref flood}: {limit Pump: $5} for a [sump].`])
  (kept, cut) = (issued(contents, ["sump_pump=no", "flood_cover=no"]), issued(contents))
  expect kept.contract.limits().size == 2 and kept.contract.clauses.has(:term("sump"))
  expect cut.contract.limits().size == 1 and not cut.contract.clauses.has(:definitions)
}

test "a line that's left out needs no detail" {
  contents = with_note(["| a.", `? {ref flood}: {fact flood_cover}`])
    .replace("when flood_cover = yes", "when sump_pump = yes")
  expect last_wording(issued(contents, ["flood_cover="])) == "a."
  expect issued(contents, ["sump_pump=no", "flood_cover="]) fails Withheld { .. }
}

test "the trail gives a definition's line only if the policy has that wording" {
  unused = with_note(["| a.", see_flood], "term note")
  used = unused.replace("The end.", "A [note].")
  replaced = "{used}endorsement E-4: Other\n  always\n  overrides E-3\n  replace term note\n    | b"
  row = "a line of term 'note' E-3 (f:29), which refers to no clause in this policy"
  expect struck_out(issued(used)).has(row)
  expect not struck_out(issued(each(unused, replaced))).any(line => line.contains("note"))
}

test "a clause whose lines all drop out isn't left as a bare heading" {
  result = issued(with_note(each([see_flood], ["| \u{200b}", "|", see_flood])))
  expect outline_of(result) == "1 WHAT WE COVER, 2 ROOFS, 3 LAST"
  expect listed_in(result) == ["E-1  Water Backup", "E-2  Flood", "E-3  Notes"]
  rows = struck_out(result)
  expect rows[rows.size - 2] == "clause 'note' nothing is left in it"
  expect rows[rows.size - 1].starts_with("a line of clause 'note' E-3 (f:")
}

test "a subclause keeps a clause whose lines all drop out" {
  result = issued(with_note([see_flood, "clause inner: Inner", "  | a"]))
  expect outline_of(result) == "1 WHAT WE COVER, 2 ROOFS, 3 LAST, 4 NOTE, 4.1 Inner"
}

test "an emptied clause takes the ? lines that point to it, in whatever order they come" {
  order = each("abc", "acb", "bac", "bca", "cab", "cba")
  lines = order.char_list().map(id => match id {
    'a' => "clause a: A\n      {see_flood}"
    'b' => "clause b: B\n      ? See \{ref a}."
    else => "clause c: C\n      ? See \{ref b}."
  })

  contents =
    with_note(lines.map(line => line[..])).replace("The end.", "The end.\n    ? See \{ref note}.")
  expect outline_of(issued(contents)) == "1 WHAT WE COVER, 2 ROOFS, 3 LAST"
  expect last_wording(issued(contents)) == "The end."
  expect why_withheld(contents.replace(`? See {ref note}`, `| See {ref note}`))
    == ["clause 'last' refers to clause 'note', which isn't in this policy"]
}

test "clauses that only point to each other stay" {
  contents = with_note([see_flood, `? See {ref last}.`]).replace("| The end.", `? See {ref note}.`)
  expect outline_of(issued(contents)) == "1 WHAT WE COVER, 2 ROOFS, 3 LAST, 4 NOTE"
  expect last_wording(issued(contents)) == "See 3."
}

test "a definition whose lines all drop out only withholds a policy that uses the term" {
  unused = with_note([see_flood], "term note")
  used = unused.replace("The end.", "A [note].")
  expect not struck_out(issued(unused)).any(line => line.contains("note"))
  expect last_wording(issued(used, ["sump_pump=no", "flood_cover=no"])) == "See 2.1.2."
  expect why_withheld(used)
    == ["clause 'last' uses the term 'note', which has no definition in this policy"]
}

test "the trail says what an emptied clause's ? lines overrode" {
  contents = with_note([see_flood])
    + "  overrides E-4\nendorsement E-4: Other\n  always\n  replace clause note: N\n    | a"
  result = issued(contents)
  expect outline_of(result) == "1 WHAT WE COVER, 2 ROOFS, 3 LAST"
  expect listed_in(result)[2..] == ["E-3  Notes"]
  expect struck_out(result).last_items(4) == [
    "clause 'note' nothing is left in it",
    "E-3 (f:27)",
    "overrides the wording in E-4 (f:32)",
    "a line of clause 'note' E-3 (f:28), which refers to no clause in this policy",
  ]
}

test "a ? line can't stand inside a sentence, between a number and what would change it" {
  (before, pointer, after) = each(
    (`{limit A: $1}`, `under {ref flood}, in a`, "million"),
    (`{limit A: $1}`, `under {ref flood}, in a`, `{cite million}`),
    (`{limit A: $1} 30`, `days after {ref flood}`, ""),
    ("500", `under {ref flood}, in`, `dollars {fact sump_pump}`),
    ("See clause", `{ref flood} for the`, "2 locks"),
    (`See {ref roof} and`, `{ref flood} for the`, "2 locks"),
  )
  lines = ["| {before}", "? {pointer}", "| {after}"]
  contents = with_note(lines.map(line => line[..]))
  expect issued(contents) fails outline.Mistake { place: outline.Place { line: 29, .. }, .. }
}

test "leaving out a line after an abbreviation can't leave a sum or a clause's number unmarked" {
  (before, pointer, after, advice) = each(
    ("500 U.S.", `(See {ref flood}.)`, `dollars {fact sump_pump}`, "write a sum of money"),
    ("500 U.S.", `(See {ref flood}.)`, `{cite dollars}`, "write a sum of money"),
    ("See para.", `{ref flood}.`, "2 locks", "write a clause's number"),
    ("See clause no.", `{ref flood}.`, "2 locks", "write a clause's number"),
  )
  lines = ["| {before}", "? {pointer}", "| {after}"]
  contents = with_note(lines.map(line => line[..]))
  reasons = why_withheld(contents)
  expect reasons.size == 1
  expect reasons[0].starts_with(
    "leaving out a ? line would put a mistake in clause 'note': {advice}"
  )

  // No harm is done if the line stays, or if the wording isn't printed.
  expect issued(contents, ["sump_pump=no", "flood_cover=no"]) succeeds
  expect issued(with_note(lines.map(line => line[..]), "term note")) succeeds
}
