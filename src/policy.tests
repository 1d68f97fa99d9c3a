import ./issuing { issued, why_withheld }

const base_text = """
  fact pool: yes or no
  fact worth: money
  base B: Base
    clause a: A
      | Up to \{limit Cash: $200} at the [home]. See clause \{ref c}.
    clause b: B
      | Again, \{limit cash: $200}.
    clause c: C
      | x
    term home
      | x
  """

// `lines` belong to E1, which is for homes with a pool.
fn endorsed(lines: [Str]) -> Text {
  "{base_text}\nendorsement E1: One\n  when pool = yes\n{lines.join("\n")}"
}

test "only a home that meets the condition is amended and renumbered" {
  contents = endorsed(["  strike clause b"])
  expect issued(contents, ["worth="]).contract.number_of(:clause("c")) == "2"
  expect issued(contents, ["pool=no", "worth="]).contract.number_of(:clause("c")) == "3"
}

test "a detail that is wrong, or is needed and blank, withholds the policy" {
  expect why_withheld(endorsed(["  strike clause b"]), ["pool=maybe", "worth=lots"])
    == ["pool isn't one of yes, no", "worth isn't a sum of money"]
  expect why_withheld(endorsed(["  strike clause b"]), ["pool="])
    == ["pool is blank, and is needed to tell whether E1 applies"]
  expect why_withheld(endorsed(["  replace clause c: C", `    | {amount worth}`]), ["worth="])
    == ["worth is blank, and clause 'c' needs it"]
}

test "a reference to a struck clause withholds the policy, unless it's amended too" {
  expect why_withheld(endorsed(["  strike clause c"]))
    == ["clause 'a' refers to clause 'c', which isn't in this policy"]
  expect issued(endorsed(["  strike clause c", "  replace clause a: A", "    | x"])) succeeds
}

test "a struck definition withholds a policy that uses the term" {
  expect why_withheld(endorsed(["  strike term home"]))
    == ["clause 'a' uses the term 'home', which has no definition in this policy"]
}

test "a conflict only withholds the homes that have both endorsements" {
  contents = endorsed(["  strike clause b", "endorsement E2: Two", "  always", "  strike clause b"])
  expect why_withheld(contents)
    == ["E1 and E2 both change clause 'b', and neither overrides the other"]
  expect issued(contents, ["pool=no", "worth="]) succeeds
}

test "a limit can't have two amounts" {
  expect why_withheld(endorsed(["  replace clause b: B", `    | {limit CASH: $500}`]))
    == ["the limit 'Cash' is both $200 and $500"]
}

test "a circle of priorities names each endorsement once" {
  lines = [
    "  overrides E2\n  strike clause b\n  add clause n inside b: N\n    | x",
    "endorsement E2: Two\n  always\n  overrides E3\n  strike clause n",
    "endorsement E3: Three\n  always\n  overrides E1\n  strike clause n",
  ]
  expect why_withheld(endorsed(lines))
    == ["E1, E2, E3 all change clause 'n', and their priorities go round in a circle"]
}

test "wording that has nowhere to go withholds the policy" {
  added = "  add clause n after b: N\n    | x\nendorsement E2: Two\n  always\n  overrides E1"
  expect why_withheld(endorsed([added, "  replace clause n: N\n    | y"]), ["pool=no"])
    == ["E2 replaces clause 'n', which isn't in this policy"]
  expect why_withheld(endorsed([added, "  add clause m inside n: M\n    | y"]), ["pool=no"])
    == ["E2 words clause 'm', but the clause that it belongs inside isn't in this policy"]
}

test "a limit that is too large to hold withholds the policy" {
  contents = endorsed(["  replace clause c: C", `    | {limit All: 200% of worth}`])
  expect why_withheld(contents, ["worth=90000000000000000"])
    == ["worth is too large for clause 'c'"]
}
