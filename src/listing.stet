// Works out which endorsements a policy lists as written into its wording.
import ./amending
import ./contract { Contract }
import ./forms { Form }
import ./library { Library }

pub data Listing { form: Form, is_partial: Bool }

// The contract has a clause or a definition in this form's words, or is without a clause that the
// form strikes, and that it would otherwise have had.
spec fn has_part(code: Text, whole: Contract, source: Library, attached: Set<Text>) -> Bool {
  any at, provision in source.provisions {
    if whole.clauses.has(provision.name) {
      amending.prevailing(source, attached, at)?.form == code
    } else {
      provision.name is :clause(_)
        and attached.has(provision.origin)
        and any change in provision.changes { change.form == code and change.action is :strike }
    }
  }
}

// The contract has another form's words for something that this one words or strikes, or is without
// a clause that this one words.
spec fn has_lost(code: Text, whole: Contract, source: Library, attached: Set<Text>) -> Bool {
  any at, provision in source.provisions {
    any change in provision.changes {
      change.form == code
        and if whole.clauses.has(provision.name) {
          amending.prevailing(source, attached, at)?.form != code
        } else {
          provision.name is :clause(_) and change.action is not :strike
        }
    }
  }
}

// The list has just those of the endorsements that have a part in the contract, in their order, and
// marks just those that lost something.
pub spec fn is_true_to(
  listed: [Listing],
  endorsements: [Form],
  whole: Contract,
  source: Library,
  attached: Set<Text>,
) -> Bool {
  listed.map(each => each.form)
      == endorsements.filter(form => has_part(form.code, whole, source, attached))
    and every each in listed {
      each.is_partial == has_lost(each.form.code, whole, source, attached)
    }
}

pub fn list(endorsements: [Form]) -> List<Listing> {
  endorsements.map(form => Listing { form, is_partial: false })
}
