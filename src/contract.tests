import ./facts { Facts }
import ./limits { Limit }
import ./markup
import ./outline

fn draft(name: Name, depth: Size, text: Str) -> Draft {
  var declared: Facts = Map()
  declared["worth"] = :money
  passages = markup.read(outline.read("f", "| {text}"), declared)
  Draft { name, depth, heading: "H", pieces: wording.join(passages) }
}

// The clauses are called c0, c1 and so on, and the terms t0, t1 and so on.
fn assembled(clauses: [Str], terms: [Str]) -> Contract {
  var drafts = List<Draft>()
  for at, text in clauses { drafts.push(draft(:clause("c{at}"), 0, text)) }
  drafts.push(draft(:definitions, 0, ""))
  for at, text in terms { drafts.push(draft(:term("t{at}"), 1, text)) }
  assemble(drafts, Map())
}

fn Contract.contents(self) -> Text {
  @clauses.map((name, clause) => "{numbering.show(clause.number)} {name.show()}").join(", ")
}

test "terms are gathered through other terms, even in a circle" {
  expect assembled(["[t3]"], ["[t3]", "[t2]", "[t1]", "[t4]", "[t0]"]).contents()
    == "1 clause 'c0', 2 the definitions, 2.1 term 't0', 2.2 term 't3', 2.3 term 't4'"
}

test "a contract with no terms has no section for them" {
  expect assembled(["x"], ["x"]).contents() == "1 clause 'c0'"
}

test "each missing clause, term and detail is reported once" {
  _ = assembled([`{ref gone} {ref gone} [t0]`], [`[lost] {amount worth}`]) catch Defective(e) {
    expect e.defects == [
      :dangling(:clause("c0"), :clause("gone")),
      :dangling(:term("t0"), :term("lost")),
      :unfilled(:term("t0"), :blank("worth")),
    ]
    return
  }

  expect false
}

test "an unused definition can't hold up a contract, or add to its limits" {
  expect assembled(["x"], [`{ref gone} [lost] {amount worth} {limit A: $1}`]).limits().is_empty()
}

test "limits are listed from clauses and definitions" {
  expect assembled([`{limit A: $1} [t0]`], [`{limit B: $2.50}`]).limits() == [
    StatedLimit { limit: Limit { label: "A", amount: 1 }, clause: [1] },
    StatedLimit { limit: Limit { label: "B", amount: 2.5 }, clause: [2, 1] },
  ]
}
