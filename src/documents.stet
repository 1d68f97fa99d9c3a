// Writes out a policy, its summary of limits and its trail, as plain text.
part notice

import unicode
import unicode/wrapping
import ./amending { Decision }
import ./contract { Clause, Contract }
import ./differences { Differences, LimitChange, Revision }
import ./forms { Change }
import ./listing { Listing }
import ./money
import ./numbering
import ./policy { Policy }
import ./withholding { Withheld }
import ./wording { Name, Span }

const wording_columns = 70.0

pub fn policy_text(issued: Policy) -> Text {
  var out = title(issued, "Policy wording")
  if not issued.listed.is_empty() {
    out += "\nThese endorsements are already written into the wording below:\n"
    out += table_text(issued.listed.map(listing_row))
  }

  if issued.contract.number_of(:definitions) is some(number) {
    out += "\nWords in double quotation marks are defined in clause {number}.\n"
  }

  widths = issued.contract.clauses.map((_, clause) => numbering.show(clause.number).size)
  margin = " ".repeat((widths.max() else 0) + 2)
  for name, clause in issued.contract.clauses {
    number = numbering.show(clause.number).pad_end(margin.size)
    out += if clause.number.size == 1 {
      "\n\n{number}{clause.printed_heading()}\n"
    } else {
      "\n{number}{heading(name, clause)}\n"
    }

    out += body(clause, issued.contract, margin, :number)
  }

  out
}

fn title(issued: Policy, document: Str) -> Text {
  "{issued.base.title} ({issued.base.code})\n{document} for home {issued.home}\n"
}

fn listing_row(listed: Listing) -> List<Text> {
  mark = if listed.is_partial { " {forms.partial_mark}" } else { "" }
  [listed.form.code, "{listed.form.title}{mark}"]
}

fn heading(name: Name, clause: Clause) -> Text {
  if name is :term(_) { "\"{clause.heading}\"" } else { clause.heading }
}

// What a reference prints.
type ReferenceStyle = number | number_and_heading

fn body(clause: Clause, whole: Contract, margin: Str, style: ReferenceStyle) -> Text {
  if clause.spans.is_empty() { return "" }

  var paragraphs = List<Text>()
  for spans in clause.spans.split_where(span => span is :paragraph_break) {
    paragraphs.push(wrapped(spans.map(span => span_text(span, whole, style)).join(""), margin))
  }

  paragraphs.join("\n")
}

fn wrapped(text: Str, margin: Str) -> Text {
  rows = wrapping.at_spaces(text, wording_columns, word => F64(unicode.display_width(word)))
  rows.map(row => "{margin}{row}\n").join("")
}

fn span_text(span: Span, whole: Contract, style: ReferenceStyle) -> Text {
  match span {
    :words(words) => words
    :paragraph_break => "\n"
    :reference(name) => reference_text(name, whole, style)
    :term(_, shown) => "\"{shown}\""
    :limit(limit) => money.show(limit.amount)
  }
}

fn reference_text(name: Name, whole: Contract, style: ReferenceStyle) -> Text {
  clause = whole.clauses.get(name) else panic("a contract has all that it refers to")
  match style {
    :number => numbering.show(clause.number)
    :number_and_heading => "{numbering.show(clause.number)} ({clause.heading})"
  }
}

pub fn limits_text(issued: Policy) -> Text {
  top = title(issued, "Summary of limits")
  limits = issued.contract.limits()
  if limits.is_empty() { return "{top}\nThe wording states no limits.\n" }

  var rows: List<List<Text>> = [["Limit", "Amount", "Clause"]]
  for stated in limits {
    rows.push([stated.limit.label, money.show(stated.limit.amount), numbering.show(stated.clause)])
  }

  "{top}\n{table_text(rows, [:left, :right])}"
}

pub fn trail_text(issued: Policy) -> Text {
  var attached = List<List<Text>>(), kept = List<List<Text>>(), struck = List<List<Text>>()
  for each in issued.attachments {
    attached.push([each.form.code, each.form.title, each.reason.show()])
  }

  for name, clause in issued.contract.clauses {
    if name is :definitions { continue }  // This is only a heading, which no form supplies.
    decision = issued.decisions.get(name) else panic("a contract is drafted from its decisions")
    label = "{numbering.show(clause.number)} {heading(name, clause)}"
    kept.append(history(label, decision))
  }

  for name, decision in issued.decisions {
    if decision.is_struck() { struck.append(history(name.show(), decision)) }
    if name is :clause(_) and issued.emptied.has(name) {
      struck.append(emptied_history(name, decision, issued))
    }

    if issued.contract.clauses.has(name) { struck.append(lines_left_out(name, decision, issued)) }
  }

  title(issued, "Trail of sources")
    + trail_section("Endorsements, and why each is attached", attached)
    + trail_section("Clauses", kept)
    + trail_section("Struck out", struck)
}

fn trail_section(caption: Str, rows: [List<Text>]) -> Text {
  "\n{caption}\n{if rows.is_empty() { "  none\n" } else { table_text(rows) }}"
}

fn history(label: Str, decision: Decision) -> List<List<Text>> {
  var rows: List<List<Text>> = [[label, source(decision.winner)]]
  for loser in decision.overridden {
    what = if loser.action is :strike { "strike" } else { "wording" }
    rows.push(["", "  overrides the {what} in {source(loser)}"])
  }

  rows
}

// Wording that dropped out may have overridden other wording, which has to be accounted for.
fn emptied_history(name: Name, decision: Decision, issued: Policy) -> List<List<Text>> {
  var rows: List<List<Text>> = [[name.show(), "nothing is left in it"]]
  lines = lines_left_out(name, decision, issued)
  if not lines.is_empty() and not decision.overridden.is_empty() {
    rows.append(history("", decision))
  }

  rows + lines
}

fn lines_left_out(name: Name, decision: Decision, issued: Policy) -> List<List<Text>> {
  places = issued.left_out.get(name) else return []
  places.map(place => [
    "a line of {name.show()}",
    "{decision.winner.form} ({place}), which refers to no clause in this policy",
  ])
}

fn source(change: Change) -> Text { "{change.form} ({change.place})" }

fn table_text(rows: [List<Text>], alignments: [unicode.Align] = []) -> Text {
  aligned = unicode.format_table(rows, alignments)
  aligned.lines().map(line => "  {line}\n").join("")
}

pub fn withheld_text(home: Str, withheld: Withheld) -> Text {
  reasons = withheld.reasons.map(reason => "- {reason.explain()}\n")
  "The policy for home {home} is withheld.\n\n{reasons.join("")}"
}
