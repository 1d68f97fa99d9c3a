// Works out which endorsements a policy lists as written into its wording.
part proofs/listing

import ./amending { Decision }
import ./contract { Contract }
import ./forms { Change, Form }
import ./library { Library }
import ./wording { Name }

pub data Listing { form: Form, is_partial: Bool }

// The contract has a clause or a definition in this form's words, or is without a clause that the
// form strikes, and that it would otherwise have had.
spec fn has_part(code: Text, whole: Contract, source: Library, attached: Set<Text>) -> Bool {
  any at, provision in source.provisions {
    if whole.clauses.has(provision.name) {
      amending.prevailing(source, attached, at)?.form == code
    } else {
      provision.name is :clause(_)
        and attached.has(provision.origin)
        and any change in provision.changes { change.form == code and change.action is :strike }
    }
  }
}

// Another form prevails over this one's wording for a clause, or over any change of this one's to
// something that the contract has.
spec fn has_lost(code: Text, whole: Contract, source: Library, attached: Set<Text>) -> Bool {
  any at, provision in source.provisions {
    amending.prevailing(source, attached, at) is some(winner)
      and winner.form != code
      and any change in provision.changes {
        change.form == code
          and (whole.clauses.has(provision.name)
            or provision.name is :clause(_) and change.action is not :strike)
      }
  }
}

// The list has just those of the endorsements that have a part in the contract, in their order, and
// marks just those that lost something.
pub spec fn is_true_to(
  listed: [Listing],
  endorsements: [Form],
  whole: Contract,
  source: Library,
  attached: Set<Text>,
) -> Bool {
  listed.map(each => each.form)
      == endorsements.filter(form => has_part(form.code, whole, source, attached))
    and every each in listed {
      each.is_partial == has_lost(each.form.code, whole, source, attached)
    }
}

// The endorsements are those that are attached, and the contract was drafted from the decisions.
pub fn list(
  endorsements: [Form],
  decisions: Map<Name, Decision>,
  whole: Contract,
) -> List<Listing> {
  fates = gather_fates(decisions, whole)
  endorsements
    .filter(form => fates.applied.has(form.code))
    .map(form => Listing { form, is_partial: fates.lost.has(form.code) })
}

// The codes of the forms that had a change applied, and of those that lost one.
data Fates { applied: Set<Text> = Set(), lost: Set<Text> = Set() }

fn gather_fates(decisions: Map<Name, Decision>, whole: Contract) -> Fates {
  claim result.account_for(decisions.entry_list(), whole)

  var fates = Fates {}
  for name, decision in decisions {
    if not is_unused_term(name, whole) { fates.record(decision, whole.clauses.has(name)) }
  }

  fates
}

// `is_kept` says whether the contract has the provision. An emptied heading counts as struck out,
// and the form that added it has already lost any subclauses that it came with.
fn Fates.record(edit self, decision: Decision, is_kept: Bool) {
  claim every code: Text {
    @applied.has(code) == ((old @applied).has(code) or favors(decision, is_kept, code))
      and @lost.has(code) == ((old @lost).has(code) or defeats(decision, is_kept, code))
  }

  if is_kept or decision.is_struck() { @applied.add(decision.winner.form) }
  for change in decision.overridden {
    if is_carried_out(change, is_kept) { @applied.add(change.form) } else { @lost.add(change.form) }
  }
}

fn is_unused_term(name: Name, whole: Contract) -> Bool {
  name is :term(_) and not whole.clauses.has(name)
}

// A strike loses nothing by giving way, if the clause goes anyway.
fn is_carried_out(overridden: Change, is_kept: Bool) -> Bool {
  overridden.action is :strike and not is_kept
}
