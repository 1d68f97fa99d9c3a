// Works out which endorsements a policy lists as written into its wording.
import ./amending { Decision }
import ./contract { Contract }
import ./forms { Form }
import ./library { Library }
import ./wording { Name }

pub data Listing { form: Form, is_partial: Bool }

// The contract has a clause or a definition in this form's words, or is without a clause that the
// form strikes, and that it would otherwise have had.
spec fn has_part(code: Text, whole: Contract, source: Library, attached: Set<Text>) -> Bool {
  any at, provision in source.provisions {
    if whole.clauses.has(provision.name) {
      amending.prevailing(source, attached, at)?.form == code
    } else {
      provision.name is :clause(_)
        and attached.has(provision.origin)
        and any change in provision.changes { change.form == code and change.action is :strike }
    }
  }
}

// The contract has another form's words for something that this one words or strikes, or is without
// a clause that this one words.
spec fn has_lost(code: Text, whole: Contract, source: Library, attached: Set<Text>) -> Bool {
  any at, provision in source.provisions {
    any change in provision.changes {
      change.form == code
        and if whole.clauses.has(provision.name) {
          amending.prevailing(source, attached, at)?.form != code
        } else {
          provision.name is :clause(_) and change.action is not :strike
        }
    }
  }
}

// The list has just those of the endorsements that have a part in the contract, in their order, and
// marks just those that lost something.
pub spec fn is_true_to(
  listed: [Listing],
  endorsements: [Form],
  whole: Contract,
  source: Library,
  attached: Set<Text>,
) -> Bool {
  listed.map(each => each.form)
      == endorsements.filter(form => has_part(form.code, whole, source, attached))
    and every each in listed {
      each.is_partial == has_lost(each.form.code, whole, source, attached)
    }
}

// The endorsements are those that are attached, and the contract was drafted from the decisions.
pub fn list(
  endorsements: [Form],
  decisions: Map<Name, Decision>,
  whole: Contract,
) -> List<Listing> {
  var applied = Set<Text>(), lost = Set<Text>()
  for name, decision in decisions {
    if name is :term(_) and not whole.clauses.has(name) { continue }

    applied.add(decision.winner.form)
    for change in decision.overridden {
      // A strike loses nothing by giving way to another strike.
      if change.action is :strike and decision.is_struck() {
        applied.add(change.form)
      } else {
        lost.add(change.form)
      }
    }
  }

  endorsements
    .filter(form => applied.has(form.code))
    .map(form => Listing { form, is_partial: lost.has(form.code) })
}
