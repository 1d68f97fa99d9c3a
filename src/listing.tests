// Reads the list of endorsements back from the printed policy.
import ./documents
import ./issuing { issued, library_of }
import ./outline

const base_text = """
  fact old_roof: yes or no
  fact coastal: yes or no
  base B-1: Home Policy
    clause roof: Roofs
      | We pay to repair the roof of the [dwelling].
    clause contents: Belongings
      clause cash: Cash
        | We pay up to \{limit Cash: $200}.
      clause jewelry: Jewelry
        | We pay up to \{limit Jewelry: $1,500}.
    term dwelling
      | The house that you live in.
    term boat
      | A craft that floats.

  """

const roofs = """
  endorsement E-1: Older Roof
    when old_roof = yes
    overrides E-2
    replace clause roof: Older roofs
      | We pay only what the roof of the [dwelling] was worth.
  endorsement E-2: Coastal Wind
    when coastal = yes
    replace clause roof: Roofs near the coast
      | We pay for a new roof after a storm.

  """

// Returns none if the sentence above the list is left out.
fn printed_list(endorsements: Str, details: [Str] = []) -> List<Text>? {
  text = documents.policy_text(issued(base_text + endorsements, details))
  (_, below) = text.cut_text("These endorsements are already written into the wording below:\n")
  (rows, _) = (try below).cut_text("\n\n")
  rows.lines().map(row => copy row.trim_prefix("  "))
}

test "an endorsement whose only wording is overridden isn't listed" {
  expect printed_list(roofs) == ["E-1  Older Roof"]
  expect printed_list(roofs, ["old_roof=no"]) == ["E-2  Coastal Wind"]
  expect printed_list(roofs, ["old_roof=no", "coastal=no"]) is none
}

test "an endorsement that loses one clause and keeps another is listed in part" {
  shutters = """
      add clause shutters after roof: Shutters
        | We pay up to \{limit Shutters: $2,000} for shutters.
    """
  expect printed_list(roofs + shutters) == ["E-1  Older Roof", "E-2  Coastal Wind (in part)"]
}

test "adding a term that goes unused doesn't get an endorsement listed" {
  windstorm = """
      add term windstorm
        | A wind that is strong enough to damage a sound building.
    """
  expect printed_list(roofs.replace("storm", "[windstorm]") + windstorm) == ["E-1  Older Roof"]
}

test "a strike above a clause overrides its wording, and another strike of it still counts" {
  endorsements = """
    endorsement E-1: Rented Home
      always
      overrides E-2, E-3
      strike clause contents
    endorsement E-2: More Jewelry
      always
      replace clause jewelry: Jewelry
        | We pay up to \{limit Jewelry: $9,000}.
    endorsement E-3: No Cash
      always
      strike clause cash
    """
  expect printed_list(endorsements) == ["E-1  Rented Home", "E-3  No Cash"]
}

test "a strike is lost when another endorsement keeps the clause" {
  endorsements = """
    endorsement E-1: Keep Cash
      always
      overrides E-2, E-3
      replace clause cash: Cash
        | We pay up to \{limit Cash: $500}.
    endorsement E-2: No Cash
      always
      overrides E-3
      strike clause cash
    endorsement E-3: Bare Cover
      always
      strike clause cash
      strike clause jewelry
    """
  expect printed_list(endorsements) == ["E-1  Keep Cash", "E-3  Bare Cover (in part)"]
}

test "endorsements that change nothing in the policy are only in the trail" {
  endorsements = """
    endorsement E-1: Inland Trees
      when coastal = no
      add clause trees after roof: Trees
        | We pay to remove a fallen tree.
    endorsement E-2: No Trees
      always
      overrides E-1
      strike clause trees
    endorsement E-3: Small Boats
      always
      replace term boat
        | A craft that floats and has no motor.
    """
  expect printed_list(endorsements) is none
  expect documents.trail_text(issued(base_text + endorsements))
    .contains("attached\n  E-2  No Trees     always\n  E-3  Small Boats  always\n\n")
}

test "a definition that is overridden counts as lost wording" {
  endorsements = """
    endorsement E-1: Wider Dwelling
      always
      overrides E-2, E-3
      replace term dwelling
        | The house that you live in, and its garage.
    endorsement E-2: Narrower Dwelling
      always
      overrides E-3
      replace term dwelling
        | The house that you live in, but not its porch.
    endorsement E-3: Guest House
      always
      replace term dwelling
        | The house that you live in, and any guest house.
      add clause guests after contents: Guests
        | We cover the belongings of your guests.
    """
  expect printed_list(endorsements) == ["E-1  Wider Dwelling", "E-3  Guest House (in part)"]
}

test "losing a change to a term only counts if the policy uses the term" {
  endorsements = """
    endorsement E-1: Winner
      always
      overrides E-2
      replace term boat
        | Anything.
    endorsement E-2: Loser
      always
      strike clause cash
      {each("strike term boat", "replace term boat\n    | Nothing.")}
    """
  expect printed_list(endorsements) == ["E-2  Loser"]
  expect printed_list(endorsements.replace("boat", "dwelling"))
    == ["E-1  Winner", "E-2  Loser (in part)"]
}

test "striking a term doesn't get an endorsement listed" {
  expect printed_list("endorsement E-1: No Boats\n  always\n  strike term boat") is none
}

test "a clause that one endorsement adds and another replaces comes from the second" {
  endorsements = """
    endorsement E-100: Trees
      always
      add clause trees after roof: Trees
        | We pay to remove a fallen tree.
    endorsement E-2: Oaks
      always
      overrides E-100
      replace clause trees: Oaks
        | We pay to remove a fallen oak.
    """
  expect printed_list(endorsements) == ["E-2  Oaks"]
}

fn titled(title: Str) -> Text { "endorsement E-1: {title}\n  always\n  strike clause cash" }

test "no title can pass for the mark, whatever its case or spacing" {
  var mark = ""
  for char in "(in part)".chars {
    mark += if char == ' ' {
      each(" ", "  ", "\u{a0}")
    } else if char is '(' | ')' {
      "{char}"
    } else {
      each("{char}", "{char}".upper_ascii())
    }
  }

  expect library_of(base_text + titled("{each("Cash ", "Cash", "")}{mark}")) fails outline.Mistake {
    ..,
  }
}

test "no title can pass for the mark by a character that can't be seen" {
  title = "Cash (in part)"
  at = each(0..=title.size)
  hidden = each("\u{ad}", "\u{200b}", "\u{2060}")
  gap = if at == title.size or title[at] == ' ' { each("", " ") } else { "" }
  expect library_of(
    base_text + titled("{title[..at]}{gap}{hidden}{title[at..]}")
  ) fails outline.Mistake { .. }
}

test "any other title is listed as it's typed" {
  title = each("Cash (in part) and Coins", "Cash in Part", "Cash (in parts)", "Cash (Part A)")
  expect printed_list(titled(title)) == ["E-1  {title}"]
}

test "the base is never listed, so its title may end like the mark" {
  contents = base_text.replace("Home Policy", "Home Policy (in part)")
  expect library_of(contents) succeeds
}
