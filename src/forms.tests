fn form_line(body: Str) -> Line { outline.read("f", "form\n  {body.replace("\n", "\n  ")}")[0] }

fn endorsement(body: Str) -> Endorsement {
  var declared: Facts = Map()
  declared["age"] = :number
  read_endorsement("E1: Extra", form_line(body), declared)
}

fn mistake(body: Str) -> Text {
  _ = endorsement(body) catch e { return "{e.place.line}: {e.message}" }
  "none"
}

fn describe(change: Change) -> Text {
  match change.action {
    :add(text, position) => "add {text.heading} at {position.anchor()?.show() else "the top"}"
    :replace(text) => "replace {change.target.show()} by {text.heading}"
    :strike => "strike {change.target.show()}"
  }
}

test "the base adds its clauses and terms" {
  body = "clause a: One\n  clause b: Two: more\n    | x\nterm Home\n  | y"
  base = read_base("B: Base", form_line(body), Map())
  expect base.form.code == "B" and base.form.title == "Base"
  expect base.changes.map(describe).join("; ")
    == "add One at the top; add Two: more at clause 'a'; add Home at the definitions"
}

test "a base has clauses, and only adds" {
  expect read_base(
    "B: Base",
    form_line(each("term a\n  | x", "strike clause a")),
    Map(),
  ) fails outline.Mistake { .. }
}

test "an endorsement has a condition, priorities and changes" {
  found = endorsement("""
    when age > 5
    or when age < 2
    overrides E2, E3
    add clause n after a: New
      | x
    replace clause a: Other
      | x
    replace term Home
      | x
    strike clause b
    strike term Flood
    """)
  expect found.condition.size == 2 and found.overrides == ["E2", "E3"]
  expect found.changes.map(describe) == [
    "add New at clause 'a'",
    "replace clause 'a' by Other",
    "replace term 'home' by Home",
    "strike clause 'b'",
    "strike term 'flood'",
  ]
}

test "an endorsement has to say plainly when it applies" {
  expect mistake("strike clause a") == "1: E1 needs a 'when' or an 'always'"
  expect mistake("when age > 5\nwhen age < 9") == "3: expected 'or when' and a comparison"
  expect mistake("always") == "1: E1 changes nothing"
}

test "no line is dropped or moved without a word" {
  expect mistake("when age > 5\n  and age < 9") == "3: nothing can be indented under line 2"
  expect mistake("strike clause a\n  | x") == "3: nothing can be indented under line 2"
  expect mistake("add term a\n  | x\n    | y") == "4: nothing can be indented under line 3"
  expect mistake("replace clause a: A\n  | x\n  clause b: B").starts_with("4: only wording")
  expect mistake("add clause a after z: A\n  clause b: B\n    | x\n  | y")
    .starts_with("5: a clause has")
  expect mistake("delete clause a").starts_with("2: expected a condition")
}

test "a change has to be complete" {
  expect mistake(each("replace clause a: A", "add clause a after b: A\n  |"))
    == "2: the wording is missing"
  expect mistake("replace clause a\n  | x") == "2: expected a colon and a heading"
  expect mistake("add clause a: A\n  | x").starts_with("2: say where the clause goes")
}

test "wording is missing just when none of it can be seen" {
  mark = each("\u{ad}", "\u{200b}", "\u{200d}", "\u{2060}", "\u{feff}")
  unseen = each(mark, "{mark} {mark}", "{mark}\n  |\n  | {mark}", "\{cite {mark}}")
  line = each("add clause a after b: A", "replace clause a: A", "add term a", "replace term a")
  expect mistake("always\n{line}\n  | {unseen}") == "3: the wording is missing"
  expect mistake("always\n{line}\n  | {unseen} {each("x", "[t]", `{cite x}`, `{fact age}`)}")
    == "none"
}
