// Reads back the documents of policies in which a heading has lost its subclauses.
import ./documents
import ./issuing { issued, why_withheld }
import ./policy { Policy }

pub const base_text = """
  fact sump_pump: yes or no
  fact flood_cover: yes or no
  base B-1: Home Policy
    clause cover: What we cover
      | We cover your home. Clause \{ref roof} says how we pay for a roof.
    clause exclusions: What we do not cover
      clause water: Water
        clause backup: Water backup
          | Water that backs up through a drain.
        clause flood: Flood
          | The overflow of a river.
    clause roof: Roofs
      | We pay up to \{limit Roof: $9,000} for a roof.

  """

pub const strikes = """
  endorsement E-1: Water Backup
    when sump_pump = yes
    strike clause backup
  endorsement E-2: Flood
    when flood_cover = yes
    strike clause flood

  """

const garden = """
  endorsement E-1: Garden
    always
    add clause garden before roof: Your garden
      clause trees: Trees
        | We pay to remove a fallen tree.
  endorsement E-2: No Trees
    when flood_cover = yes
    overrides E-1
    strike clause trees

  """

fn referring_to_exclusions() -> Text {
  base_text.replace(
    `. Clause {ref roof} says how we pay for a roof.`,
    `, unless clause {ref exclusions} excludes the loss.`,
  )
}

// The policy's numbered lines.
pub fn outline_of(result: Policy) -> Text {
  lines = documents.policy_text(result).lines().filter(line => line.get(0)?.is_digit() == true)
  lines.map(line => line.words().list().join(" ")).join(", ")
}

pub fn listed_in(result: Policy) -> List<Text> {
  documents.policy_text(result)
    .lines()
    .filter_map(line => line.strip_prefix("  E-").map(rest => "E-{rest}"))
}

test "a heading goes with the last of its subclauses, and so may the one above it" {
  both = issued(base_text + strikes)
  expect outline_of(both) == "1 WHAT WE COVER, 2 ROOFS"
  expect documents.policy_text(both).contains("Clause 2 says how")
  expect documents.limits_text(both).ends_with("  Roof   $9,000  2\n")
  expect listed_in(both) == ["E-1  Water Backup", "E-2  Flood"]
  expect documents.trail_text(both).cut_text("Struck out\n").1 == """
      clause 'exclusions'  nothing is left in it
      clause 'water'       nothing is left in it
      clause 'backup'      E-1 (f:16)
                             overrides the wording in B-1 (f:8)
      clause 'flood'       E-2 (f:19)
                             overrides the wording in B-1 (f:10)

    """

  expect outline_of(issued(base_text + strikes, ["flood_cover=no"]))
    == "1 WHAT WE COVER, 2 WHAT WE DO NOT COVER, 2.1 Water, 2.1.1 Flood, 3 ROOFS"
}

test "a reference to an emptied heading withholds the policy, but an added subclause keeps it" {
  contents = referring_to_exclusions() + strikes + """
    endorsement E-3: Wells
      when flood_cover = yes and sump_pump = no
      overrides E-1
      strike clause backup
      add clause wells inside water: Wells
        | A well that runs dry.
    """
  expect why_withheld(contents)
    == ["clause 'cover' refers to clause 'exclusions', which isn't in this policy"]
  expect outline_of(issued(contents, ["sump_pump=no"]))
    == "1 WHAT WE COVER, 2 WHAT WE DO NOT COVER, 2.1 Water, 2.1.1 Wells, 3 ROOFS"
}

test "a clause with wording of its own outlasts its subclauses, whichever form words it" {
  leaks = "| We do not cover slow leaks."
  contents = each(
    referring_to_exclusions().replace(": Water\n", ": Water\n      {leaks}\n"),
    "{base_text}endorsement E-3: Leaks\n  always\n  replace clause water: Water\n    {leaks}\n",
  )
  expect outline_of(issued(contents + strikes))
    == "1 WHAT WE COVER, 2 WHAT WE DO NOT COVER, 2.1 Water, 3 ROOFS"
}

test "an emptied heading doesn't get its endorsement listed" {
  kept = "1 WHAT WE COVER, 2 WHAT WE DO NOT COVER, 2.1 Water, 2.1.1 Water backup, 2.1.2 Flood"
  both = issued(base_text + garden)
  expect outline_of(both) == "{kept}, 3 ROOFS" and listed_in(both) == ["E-2  No Trees"]

  one = issued(base_text + garden, ["flood_cover=no"])
  expect outline_of(one) == "{kept}, 3 YOUR GARDEN, 3.1 Trees, 4 ROOFS"
  expect listed_in(one) == ["E-1  Garden"]
}

test "a strike that lost to a heading is carried out once the heading is emptied" {
  contents = base_text
    + garden.replace("  always\n", "  always\n  overrides E-3\n")
    + "endorsement E-3: No Garden\n  always\n  strike clause garden"
  expect listed_in(issued(contents)) == ["E-2  No Trees", "E-3  No Garden"]
  expect listed_in(issued(contents, ["flood_cover=no"])) == ["E-1  Garden"]
}

test "a policy with no clause left is withheld" {
  contents = base_text + strikes + """
    endorsement E-3: Land Only
      always
      strike clause cover
      strike clause roof
    """
  expect why_withheld(contents) == ["no clause is left in this policy"]
  expect outline_of(issued(contents, ["flood_cover=no"]))
    == "1 WHAT WE DO NOT COVER, 1.1 Water, 1.1.1 Flood"
}

test "a zero-width space doesn't keep a heading that has nothing else under it" {
  contents = base_text.replace(": Water\n", ": Water\n      | \u{200b}\n") + strikes
  expect outline_of(issued(contents)) == "1 WHAT WE COVER, 2 ROOFS"
}
