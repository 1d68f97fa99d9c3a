// Writes out the notice of what changed at renewal.
part of documents

// One of the two policies. Its `age` goes before each of its numbers, to tell them apart.
data Edition { age: Str, whole: read Contract }

pub fn changes_text(earlier: Contract, issued: Policy, found: Differences) -> Text {
  top = title(issued, "Notice of changes")
  if found.is_empty() { return "{top}\nNothing has changed.\n" }

  was = Edition { age: "old", whole: earlier }
  now = Edition { age: "new", whole: issued.contract }
  top
    + notice_section("Limits", limits_table(found.limits))
    + notice_section("Removed", was.quote_all(found.removed))
    + notice_section("Changed", found.changed.map(each => revision_text(each, was, now)).join(""))
    + notice_section("Added", now.quote_all(found.added))
    + notice_section("Renumbered", renumbered_table(found.renumbered, was, now))
}

fn notice_section(caption: Str, entries: Str) -> Text {
  if entries.is_empty() { "" } else { "\n\n{caption}\n{entries}" }
}

fn limits_table(changes: [LimitChange]) -> Text {
  if changes.is_empty() { return "" }

  var rows: List<List<Text>> = [["Limit", "Old amount", "New amount"]]
  for each in changes {
    rows.push([each.label, amount_text(each.was), amount_text(each.now), each.direction().name])
  }

  table_text(rows, [:left, :right, :right])
}

fn amount_text(amount: money.Money?) -> Text { amount.map(sum => money.show(sum)) else "none" }

fn Edition.quote_all(self, names: [Name]) -> Text {
  if names.is_empty() { return "" }

  entries = names.map(name => "\n  {@number(name)}  {@quote(name, "    ")}")
  "  The numbers here are those of your {@age} policy.\n{entries.join("")}"
}

fn revision_text(revision: Revision, was: Edition, now: Edition) -> Text {
  name = revision.name
  var out = "\n  {was.number(name)}, {now.number(name)}\n"
  if revision.moved is some(move) {
    out += "    It was {was.position(move.from)}.\n    It is now {now.position(move.to)}.\n"
  }

  if not revision.used_by.is_empty() {
    numbers = revision.used_by.map(number => numbering.show(number))
    noun = if numbers.size == 1 { "clause" } else { "clauses" }
    out += wrapped("In your new policy, it is used by {noun} {numbers.join(", ")}.", "    ")
  }

  out += "    Was ({was.age} numbers): {was.quote(name, "      ")}"
  out + "    Now ({now.age} numbers): {now.quote(name, "      ")}"
}

fn renumbered_table(names: [Name], was: Edition, now: Edition) -> Text {
  table_text(names.map(name => [
    was.number(name),
    now.number(name),
    heading(name, now.clause(name)),
  ]))
}

fn Edition.clause(self, name: Name) -> read Clause {
  @whole.clauses.get(name) else panic("the differences are between these two contracts")
}

fn Edition.number(self, name: Name) -> Text { "{@age} {numbering.show(@clause(name).number)}" }

// The heading ends the line that has been begun, and the wording goes below it.
fn Edition.quote(self, name: Name, margin: Str) -> Text {
  clause = @clause(name)
  "{heading(name, clause)}\n{body(clause, @whole, margin, :number_and_heading)}"
}

fn Edition.position(self, parent: Name?) -> Text {
  outer = parent else return "at the top level"
  "inside {@number(outer)} ({@clause(outer).heading})"
}
