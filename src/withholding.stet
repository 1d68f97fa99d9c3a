// The reasons that a policy can be withheld for, and how each is put into words.
import ./amending { Dispute }
import ./contract { Defect }
import ./homes { BadCell }
import ./limits { Limit }
import ./money
import ./wording { Name }

pub data Withheld { reasons: List<Reason> }

pub type Reason =
  | bad_cell(BadCell)
  | undecided(form: Text, fact: Text)
  | disputed(Name, Dispute)
  | defective(Defect)
  | two_amounts(Limit, Limit)

pub fn Reason.explain(self) -> Text {
  match self {
    :bad_cell(cell) => "{cell.fact} isn't {cell.expected}"
    :undecided(form, fact) => "{fact} is blank, and is needed to tell whether {form} applies"
    :disputed(name, :unranked(first, second)) =>
      "{first} and {second} both change {name.show()}, and neither overrides the other"
    :disputed(name, :circular(rivals)) =>
      "{rivals.join(", ")} all change {name.show()}, and their priorities go round in a circle"
    :disputed(name, :nothing_to_replace(form)) =>
      "{form} replaces {name.show()}, which isn't in this policy"
    :disputed(name, :stranded(form)) =>
      "{form} words {name.show()}, but the clause that it belongs inside isn't in this policy"
    :defective(:no_clause) => "no clause is left in this policy"
    :defective(:dangling(from, :term(term))) =>
      "{from.show()} uses the term '{term}', which has no definition in this policy"
    :defective(:dangling(from, to)) =>
      "{from.show()} refers to {to.show()}, which isn't in this policy"
    :defective(:unfilled(name, :blank(fact))) => "{fact} is blank, and {name.show()} needs it"
    :defective(:unfilled(name, :too_large(fact))) => "{fact} is too large for {name.show()}"
    :defective(:unfilled(name, :unmarked_sum(fact))) =>
      "{fact} has a sum of money, which {name.show()} would state without marking it"
    :defective(:unfilled(name, :quoted(fact))) =>
      "{fact} has double quotation marks, which would pass for a defined term in {name.show()}"
        + ": use ' marks"
    :defective(:badly_cut(name, fault)) =>
      "leaving out a ? line would put a mistake in {name.show()}: {fault.message}"
    :two_amounts(first, second) =>
      "the limit '{first.label}' is both {money.show(first.amount)} and {money.show(second.amount)}"
  }
}
