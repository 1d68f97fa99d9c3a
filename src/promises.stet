// Defines what the claims of `issue` say about every policy. None of this is run.
part of policy

// Each endorsement is attached unless the home is known not to meet its condition, and each
// attachment is an endorsement whose condition it meets.
spec fn are_selected(attachments: [Attachment], offered: [Endorsement], details: Details) -> Bool {
  (every endorsement in offered {
    match conditions.judge(endorsement.condition, details) {
      :met(reason) => attachments.has(Attachment { form: endorsement.form, reason })
      :not_met => true
      :depends_on(_) => false
    }
  })
    and every attachment in attachments {
      any endorsement in offered {
        endorsement.form == attachment.form
          and conditions.judge(endorsement.condition, details) == :met(attachment.reason)
      }
    }
}

// Any two attached forms that change a clause or a term of the policy have a declared priority.
spec fn has_no_open_conflict(source: Library, attached: Set<Text>) -> Bool {
  every provision in source.provisions {
    if attached.has(provision.origin) { is_ranked(provision, attached, source) }
  }
}

spec fn is_ranked(provision: Provision, attached: Set<Text>, source: Library) -> Bool {
  every a in provision.changes {
    every b in provision.changes {
      if attached.has(a.form) and attached.has(b.form) {
        a.form == b.form
          or source.priorities.has((a.form, b.form))
          or source.priorities.has((b.form, a.form))
      }
    }
  }
}

// Each provision is decided for the change that prevails, unless the policy never had it. None
// outlives the clause that it's inside.
spec fn is_settled(decisions: Map<Name, Decision>, source: Library, attached: Set<Text>) -> Bool {
  every at, provision in source.provisions {
    decisions.has(provision.name) == attached.has(provision.origin)
      and decisions.get(provision.name)?.winner == amending.prevailing(source, attached, at)
      and if amending.survives(source, attached, at) and provision.parent is some(up) {
        amending.survives(source, attached, up)
      }
  }
}

spec fn is_justified(withheld: Withheld, source: Library, details: Details) -> Bool {
  not withheld.reasons.is_empty() and every reason in withheld.reasons {
    if reason is :disputed(_, _) {
      any selected: List<Attachment> {
        are_selected(selected, source.endorsements, details)
          and is_real_dispute(reason, source, codes(source.base, selected))
      }
    }
  }
}

spec fn is_real_dispute(reason: Reason, source: Library, attached: Set<Text>) -> Bool {
  reason is :disputed(name, dispute) and any at, provision in source.provisions {
    provision.name == name and amending.is_real(dispute, source, attached, at)
  }
}

// The passages that the contract owes its reader: every | line, and just those ? lines that refer
// to one of its clauses.
spec fn due(text: Wording, whole: Contract) -> [Passage] {
  text.passages.filter(
    passage => passage.kind is :bar_lines or any piece in passage.pieces {
      piece.target() is some(name) and name is :clause(_) and whole.clauses.has(name)
    }
  )
}

// Only a definition can be left out although it has wording. What's struck is never there.
spec fn has_wording_of(whole: Contract, name: Name, winner: Change?, details: Details) -> Bool {
  match (winner?.action, whole.clauses.get(name)) {
    (some(:add(text, _) | :replace(text)), some(clause)) =>
      clause.says(text.heading, wording.run_together(due(text, whole)), details)
    (some(:add(text, _) | :replace(text)), none) => name is :term(_) or due(text, whole).is_empty()
    (some(:strike) | none, found) => found is none
  }
}

// The contract has the wording that prevails for each provision, the heading above each subclause,
// and nothing else.
spec fn is_folded(whole: Contract, source: Library, attached: Set<Text>, details: Details) -> Bool {
  (every at, provision in source.provisions {
    has_wording_of(whole, provision.name, amending.prevailing(source, attached, at), details)
      and if has_subclause(whole, source, at) { whole.clauses.has(provision.name) }
  })
    and every name, _ in whole.clauses {
      name is :definitions or any provision in source.provisions { provision.name == name }
    }
}

spec fn has_subclause(whole: Contract, source: Library, at: Int) -> Bool {
  any inner in source.provisions { inner.parent == at and whole.clauses.has(inner.name) }
}

// A clause is only there in the words of an attached form that overrides every other which changes
// or strikes it. It's only missing if it was never added, was struck, went with a parent that was,
// or has neither a line that's due nor a subclause left.
spec fn is_fair(
  whole: Contract,
  at: Int,
  source: Library,
  attached: Set<Text>,
  details: Details,
) -> Bool {
  provision = source.provisions.get(at) else return false
  changes = provision.changes.filter(change => attached.has(change.form))
  is_orphan = provision.parent is some(up)
    and source.provisions.get(up) is some(outer)
    and not whole.clauses.has(outer.name)
  clause = whole.clauses.get(provision.name)
    else return provision.name is :term(_)
      or not attached.has(provision.origin)
      or is_orphan and may_be_cut(source, attached, at)
      or changes.any(change => change.action is :strike)
      or not has_subclause(whole, source, at) and any chosen in changes {
        chosen.action is :add(text, _) | :replace(text)
          and due(text, whole).is_empty()
          and overrides_all(chosen, changes, source)
      }

  attached.has(provision.origin) and not is_orphan and any chosen in changes {
    chosen.action is :add(text, _) | :replace(text)
      and clause.says(text.heading, wording.run_together(due(text, whole)), details)
      and overrides_all(chosen, changes, source)
  }
}

spec fn overrides_all(chosen: Change, changes: [Change], source: Library) -> Bool {
  every other in changes {
    other.form == chosen.form or source.priorities.has((chosen.form, other.form))
  }
}

// The provision, or a clause above it, was never added or has a strike against it. So a heading
// that's left out is no excuse for losing what's inside it.
spec fn may_be_cut(source: Library, attached: Set<Text>, at: Int) -> Bool {
  decreases at

  provision = source.provisions.get(at) else return false
  not attached.has(provision.origin)
    or provision.changes.any(change => attached.has(change.form) and change.action is :strike)
    or provision.parent is some(up) and up < at and may_be_cut(source, attached, up)
}

// Each word and mark of the prevailing | lines is in its clause, unless that's an unused
// definition.
spec fn has_every_bar_line(
  whole: Contract,
  source: Library,
  attached: Set<Text>,
  details: Details,
) -> Bool {
  every at, provision in source.provisions {
    if amending.prevailing(source, attached, at)?.action is some(:add(text, _) | :replace(text)) {
      has_bar_lines(whole, provision.name, text, details)
    }
  }
}

spec fn has_bar_lines(whole: Contract, name: Name, text: Wording, details: Details) -> Bool {
  every passage in text.passages {
    passage.kind is :pointer(_) or match whole.clauses.get(name) {
      some(clause) => every piece in passage.pieces {
        any span in clause.spans { filling.is_filled_as(piece, span, details) }
      }
      none => name is :term(_)
    }
  }
}

spec fn has_every_replaced_clause(whole: Contract, source: Library, attached: Set<Text>) -> Bool {
  every at, provision in source.provisions {
    if amending.prevailing(source, attached, at)?.action is some(:replace(_)) {
      provision.name is :term(_) or whole.clauses.has(provision.name)
    }
  }
}

// Nobody finds a heading with nothing under it.
spec fn has_no_bare_heading(whole: Contract, source: Library) -> Bool {
  every at, provision in source.provisions {
    if whole.clauses.get(provision.name) is some(clause) {
      not clause.spans.is_empty() or has_subclause(whole, source, at)
    }
  }
}
