import ./issuing { library_of }

const base_text = """
  base B: Base
    clause a: A
      clause a1: A1
        clause a2: A2
          | x
    clause b: B
      | x
  """

// Makes endorsements E1, E2 and so on from their lines, which are separated by semicolons, and
// attaches all but `unattached`. Returns each clause's outcome, in which "-E1" means struck by E1.
fn folded(bodies: [Str], unattached: Str = "") -> Text {
  var contents: Text = base_text
  var attached = Set<Text>.of(["B"])
  for at, body in bodies {
    code = "E{at + 1}"
    if code != unattached { attached.add(code) }
    contents += "\nendorsement {code}: Title\n  always"
    for line in body.split(';') {
      contents += "\n  {line.trim()}"
      if line.contains("add ") or line.contains("replace ") { contents += ": H\n    | x" }
    }
  }

  fold(library_of(contents), attached).map(describe).join(" ")
}

fn describe(outcome: Outcome) -> Text {
  match outcome {
    :absent => "absent"
    :decided(decision) if decision.is_struck() => "-{decision.winner.form}"
    :decided(decision) => decision.winner.form
    :disputed(:unranked(first, second)) => "{first}?{second}"
    :disputed(:circular(_)) => "circle"
    :disputed(:nothing_to_replace(_)) => "nothing"
    :disputed(:stranded(_)) => "stranded"
  }
}

test "endorsements that change different clauses all apply" {
  expect folded(["replace clause a", "strike clause a2", "add clause n inside a"])
    == "E1 B -E2 E3 B"
}

test "a strike takes the subclauses too" { expect folded(["strike clause a"]) == "-E1 -E1 -E1 B" }

test "two changes to a clause need a priority, even if they agree" {
  first = each("replace clause b", "strike clause b")
  second = each("replace clause b", "strike clause b")
  expect folded([first, second]) == "B B B E1?E2"
  expect folded([first, second], unattached: "E2").ends_with("E1")
}

test "the declared priority wins, and the loser's other changes stay" {
  expect folded(["overrides E2; replace clause b", "strike clause b; replace clause a"])
    == "E2 B B E1"
  expect folded(["replace clause b", "overrides E1; strike clause b"]) == "B B B -E2"
}

test "three changes need all three priorities, and no circle" {
  first = "overrides E2; strike clause b"
  second = "overrides E3; strike clause b"
  expect folded([first, second, "strike clause b"]) == "B B B E1?E3"
  expect folded([first, second, "overrides E1; strike clause b"]) == "B B B circle"
  expect folded(["overrides E2, E3; strike clause b", second, "strike clause b"]) == "B B B -E1"
}

test "a strike competes with changes to the clauses inside it" {
  expect folded(["strike clause a", "replace clause a2"]) == "-E1 -E1 E2?E1 B"
  expect folded(["strike clause a", "add clause n inside a"]) == "-E1 -E1 -E1 E2?E1 B"
  expect folded(["overrides E2; strike clause a", "replace clause a2"]) == "-E1 -E1 -E1 B"
  expect folded(["strike clause a", "overrides E1; replace clause a2"]) == "-E1 -E1 stranded B"
}

test "a strike that is overridden leaves the subclauses" {
  expect folded(["strike clause a", "overrides E1; replace clause a"]) == "E2 B B B"
}

test "adding a clause counts as changing it" {
  added = "add clause n after b"
  expect folded([added, "replace clause n"]) == "B B B B E1?E2"
  expect folded([added, "overrides E1; replace clause n"]) == "B B B B E2"
}

test "wording is never lost because another endorsement isn't attached" {
  added = "add clause n after b"
  expect folded([added, "replace clause n"], unattached: "E1") == "B B B B nothing"
  expect folded([added, "add clause m inside n"], unattached: "E1") == "B B B B absent stranded"
  expect folded([added, "add clause m after n"], unattached: "E1") == "B B B B absent E2"
  expect folded([added, "strike clause n"], unattached: "E1") == "B B B B absent"
}

test "each strike above a clause competes for it, and not just the nearest" {
  inner = "overrides E1, E3; strike clause {each("a", "a1")}"
  expect folded(["strike clause a", inner, "replace clause a2"]).ends_with("-E2 E3?E1 B")
  expect folded(["overrides E3; strike clause a", inner, "replace clause a2"])
    .ends_with("-E2 -E2 B")
}

test "a strike reaches past a subclause that its own form also rewords" {
  inner = "overrides E1, E3; strike clause a1"
  expect folded(["strike clause a; replace clause a1", inner, "replace clause a2"])
    == "-E1 -E2 E3?E1 B"
}

test "a strike reaches past a subclause that the policy never had" {
  added = ["add clause n inside b", "add clause m inside n"]
  expect folded(added + ["overrides E2; strike clause b"], unattached: "E1")
    == "B B B -E3 absent -E3"
  expect folded(added + ["strike clause b", "overrides E2; strike clause m"], unattached: "E1")
    == "B B B -E3 absent E2?E3"
}
