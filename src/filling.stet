// Fills in a piece of wording with one home's details.
import ./facts { Details }
import ./limits { Limit }
import ./money { Money }
import ./unmarked
import ./wording { Amount, Piece, Span }

// Why some wording can't be filled in for a home.
pub type Gap =
  | blank(fact: Text)
  | too_large(fact: Text)
  | unmarked_sum(fact: Text)
  | quoted(fact: Text)

// A share is to the nearest cent, and half a cent goes up.
spec fn comes_to(amount: Amount, sum: Money, details: Details) -> Bool {
  match amount {
    :exactly(stated) => sum == stated
    :share(percent, fact) => details.get(fact) is some(:money(whole))
      and -5_000 < sum.units * 10_000 - whole.units * percent.units <= 5_000
  }
}

// Whether the span says what the piece does, for a home with these details.
pub spec fn is_filled_as(piece: Piece, span: Span, details: Details) -> Bool {
  match piece {
    :fixed(fixed) => span == fixed
    :citation(text) => span == :words(text)
    :fact(fact, _) =>
      details.get(fact) is some(value) and value.show() returns _ and span == :words(value.show())
    :amount(amount) => any sum: Money {
      comes_to(amount, sum, details)
        and money.show(sum) returns _
        and span == :words(money.show(sum))
    }
    :limit(label, amount) =>
      span is :limit(limit) and limit.label == label and comes_to(amount, limit.amount, details)
  }
}

// Whether the piece needs the fact that the gap names, and the home's detail won't do.
pub spec fn has_gap(piece: Piece, gap: Gap, details: Details) -> Bool {
  match (piece, gap) {
    (:fact(fact, _), :blank(named)) => fact == named and not details.has(fact)
    (:fact(fact, _), :unmarked_sum(named) | :quoted(named)) => fact == named and details.has(fact)
    (:amount(amount) | :limit(_, amount), _) => amount_has_gap(amount, gap, details)
    else => false
  }
}

spec fn amount_has_gap(amount: Amount, gap: Gap, details: Details) -> Bool {
  match (amount, gap) {
    (:share(_, fact), :blank(named)) => fact == named and not details.has(fact)
    (:share(percent, fact), :too_large(named)) => fact == named and percent > 100
    else => false
  }
}

pub fn fill(piece: Piece, details: Details) -> Span {
  // Filling in a home's details neither adds nor loses a reference or a term.
  claim if succeeds { result.target() == piece.target() }

  // A limit stays marked as one, with its label and its exact amount, for the summary to find.
  claim if succeeds { is_filled_as(piece, result, details) }
  claim if fails gap { has_gap(piece, gap, details) }

  match piece {
    :fixed(span) => span
    :citation(text) => :words(text)
    :fact(fact, _) => {
      text = (details.get(fact) else fail Gap.blank(fact)).show()
      if unmarked.has_sum_in_detail_alone(text) { fail Gap.unmarked_sum(fact) }
      if unmarked.has_double_quote(text) { fail Gap.quoted(fact) }
      :words(text)
    }
    :amount(amount) => :words(money.show(work_out(amount, details)))
    :limit(label, amount) => :limit(Limit { label, amount: work_out(amount, details) })
  }
}

fn work_out(amount: Amount, details: Details) -> Money {
  claim if succeeds { comes_to(amount, result, details) }
  claim if fails gap { amount_has_gap(amount, gap, details) }

  match amount {
    :exactly(sum) => sum
    :share(percent, fact) => {
      value = details.get(fact) else fail Gap.blank(fact)
      :money(whole) = value else panic("an amount only names a fact that is money")
      money.share(whole, percent) else fail Gap.too_large(fact)
    }
  }
}
