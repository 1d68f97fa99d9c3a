// Shows that the list which is made from the decisions is true to the library and the contract.
part of listing

// These are the forms that the decisions favor and defeat, leaving out those about unused terms.
spec fn Fates.account_for(self, decided: [MapEntry<Name, Decision>], whole: Contract) -> Bool {
  every code: Text {
    @applied.has(code) == (any each in decided {
      not is_unused_term(each.key, whole) and favors(each.value, whole.clauses.has(each.key), code)
    })
      and @lost.has(code) == (any each in decided {
        not is_unused_term(each.key, whole)
          and defeats(each.value, whole.clauses.has(each.key), code)
      })
  }
}

spec fn favors(decision: Decision, is_kept: Bool, code: Text) -> Bool {
  decision.winner.form == code and (is_kept or decision.is_struck())
    or any change in decision.overridden { change.form == code and is_carried_out(change, is_kept) }
}

spec fn defeats(decision: Decision, is_kept: Bool, code: Text) -> Bool {
  any change in decision.overridden { change.form == code and not is_carried_out(change, is_kept) }
}

// The decisions are those of the library's provisions, and the contract only has ones that survive.
pub spec fn are_behind(
  decisions: Map<Name, Decision>,
  whole: Contract,
  source: Library,
  attached: Set<Text>,
) -> Bool {
  amending.are_on_record(decisions, source, attached) and every at, provision in source.provisions {
    if amending.survives(source, attached, at) {
      if provision.parent is some(up) { amending.survives(source, attached, up) }
    } else {
      not whole.clauses.has(provision.name)
    }
  }
}

pub proof fn list_is_true(
  endorsements: List<Form>,
  decisions: Map<Name, Decision>,
  whole: Contract,
  source: Library,
  attached: Set<Text>,
) {
  require are_behind(decisions, whole, source, attached)
  require every form in endorsements { attached.has(form.code) }
  claim is_true_to(list(endorsements, decisions, whole), endorsements, whole, source, attached)

  prove every form in endorsements {
    gather_fates(decisions, whole).applied.has(form.code)
      == has_part(form.code, whole, source, attached)
  } by {
    applied_is_exact(form.code, decisions, whole, source, attached)
  }

  prove every form in endorsements {
    gather_fates(decisions, whole).lost.has(form.code)
      == has_lost(form.code, whole, source, attached)
  } by {
    lost_is_exact(form.code, decisions, whole, source, attached)
  }
}

proof fn applied_is_exact(
  code: Text,
  decisions: Map<Name, Decision>,
  whole: Contract,
  source: Library,
  attached: Set<Text>,
) {
  require are_behind(decisions, whole, source, attached) and attached.has(code)
  claim if gather_fates(decisions, whole).applied.has(code) {
    has_part(code, whole, source, attached)
  }

  claim if has_part(code, whole, source, attached) {
    gather_fates(decisions, whole).applied.has(code)
  }

  prove every at, provision in source.provisions {
    every change in amending.rivals(source, attached, at) {
      if not provision.changes.has(change) { has_part(change.form, whole, source, attached) }
    }
  } by {
    amending.strike_has_a_target(source, attached, at, change)
  }

  prove every at, provision in source.provisions {
    if decisions.get(provision.name) is some(decision)
        and not is_unused_term(provision.name, whole)
        and favors(decision, whole.clauses.has(provision.name), code) {
      has_part(code, whole, source, attached)
    }
  } by {
    if decisions.get(provision.name) is some(decision) {
      prove amending.follows_priority(:decided(decision), source, attached, at)
      prove amending.rivals(source, attached, at).has(decision.winner)
    }
  }
}

proof fn lost_is_exact(
  code: Text,
  decisions: Map<Name, Decision>,
  whole: Contract,
  source: Library,
  attached: Set<Text>,
) {
  require are_behind(decisions, whole, source, attached) and attached.has(code)
  claim if gather_fates(decisions, whole).lost.has(code) { has_lost(code, whole, source, attached) }
  claim if has_lost(code, whole, source, attached) { gather_fates(decisions, whole).lost.has(code) }

  prove every at, provision in source.provisions {
    if amending.survives(source, attached, at) {
      every change in amending.rivals(source, attached, at) { provision.changes.has(change) }
    }
  }

  prove every provision in source.provisions {
    if decisions.get(provision.name) is some(decision)
        and not is_unused_term(provision.name, whole) {
      every change in decision.overridden {
        is_carried_out(change, whole.clauses.has(provision.name))
          or has_lost(change.form, whole, source, attached)
      }
    }
  }
}
