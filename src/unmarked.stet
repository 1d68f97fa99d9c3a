// Finds numbers that were typed into the wording where they should have been marked. It looks at a
// whole paragraph at once, since a number and its meaning may be on either side of a mark.
part unmarked/tokens, unmarked/sums, unmarked/clause_numbers

import unicode
import ./facts { Details }
import ./wording { Piece }

pub table Fault      | message: Str {
  scaled_limit       | "what follows a limit could be read as part of its number"
  sum                | `write a sum of money as {limit LABEL: $500} or {amount $500}`
  prefixed_reference | "what comes before a reference could be read as part of its number"
  clause_number      | `write a clause's number as {ref NAME}, or one in a law as {cite section 12}`
}

// Searches the library's own wording, whatever a home's details may be.
pub fn find_fault(pieces: [Piece]) -> Fault? {
  // A citation may have a clause's number, so the full search can't look inside it. It may not have
  // a sum, or complete one, so a second search for sums does.
  any_fault(pieces.flat_map(piece => typed_tokens(piece)))
    else sum_fault(pieces.flat_map(piece => cited_tokens(piece)))
}

// Searches text that has no marks, such as a heading.
pub fn find_fault_in_phrase(text: Str) -> Fault? { any_fault(tokens(text)) }

fn any_fault(text: [Token]) -> Fault? {
  if sum_fault(text) is some(fault) { return fault }
  if has_prefixed_reference(text) { return :prefixed_reference }
  if has_clause_number(text) { :clause_number } else { none }
}

fn sum_fault(text: [Token]) -> Fault? {
  if has_scaled_limit(text) { return :scaled_limit }
  if has_sum_in_wording(text) { :sum } else { none }
}

// Returns the first fact whose detail, with the words around it, makes a sum or changes a limit.
pub fn find_fact_to_blame(pieces: [Piece], details: Details) -> Text? {
  if not pieces.any(piece => piece is :fact(_, _)) { return none }

  // The facts take turns in the order that they're first printed. Other words are there throughout.
  var turn_of = Map<Text, Size>(), text = List<Token>(), turns = List<Size>()
  for piece in pieces {
    var turn: Size = 0
    if piece is :fact(fact, _) and details.get(fact) is some(value) {
      turn = turn_of.get_or_insert(fact, turn_of.size)
      text.append(tokens(value.show()))
    } else {
      text.append(cited_tokens(piece))
    }

    turns.grow_to(text.size, turn)
  }

  turn_of.keys()[try first_turn_with_sum(text, turns)]
}

// A citation or a fact is one token, which stands for whatever it might print.
fn typed_tokens(piece: Piece) -> List<Token> {
  match piece {
    :fixed(:words(text) | :term(_, text)) => tokens(text)
    :fixed(:paragraph_break) => [:boundary]
    :fixed(:reference(_)) => [:reference]
    :fixed(:limit(_)) | :limit(_, _) => [:limit]
    :citation(_) => [:detail]
    :amount(_) => [:amount]
    :fact(_, is_number) => [if is_number { :figure } else { :detail }]
  }
}

// A citation is spelled out, and nothing is read across a fact.
fn cited_tokens(piece: Piece) -> List<Token> {
  match piece {
    :citation(text) => tokens(text)
    :fact(_, _) => [:boundary]
    else => typed_tokens(piece)
  }
}

const double_quotes = "\"“”„\u{201f}\u{ff02}\u{301d}\u{301e}\u{301f}"

// A word in double quotation marks would pass for a defined term.
pub fn has_double_quote(text: Str) -> Bool {
  double_quotes.chars.any(mark => text.contains("{mark}"))
}
