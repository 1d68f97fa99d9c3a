// Issues one home's policy, or says why it has to be withheld.
import ./amending { Decision }
import ./conditions { Alternative }
import ./contract { Contract }
import ./drafting
import ./facts { Details }
import ./forms { Change, Endorsement, Form, Wording }
import ./headings
import ./homes { Home }
import ./library { Library }
import ./limits
import ./listing { Listing }
import ./provisions { Provision }
import ./withholding { Reason, Withheld }
import ./wording { Name, Passage, Piece }

pub data Policy {
  home: Text,
  base: Form,
  attachments: List<Attachment>,
  listed: List<Listing>,           // The attached endorsements that have a part in the contract.
  decisions: Map<Name, Decision>,  // This has the struck clauses and the unused terms too.
  emptied: Set<Name>,              // The headings that went because nothing is left in them.
  contract: Contract,
}

pub data Attachment { form: Form, reason: Alternative }

// Each stage gives all of its reasons, and the first stage that has any ends the work.
pub fn issue(source: Library, home: Home) -> Policy {
  claim if succeeds {
    are_selected(result.attachments, source.endorsements, home.details)
  }

  claim if succeeds {
    has_no_open_conflict(source, codes(source.base, result.attachments))
  }

  // The contract has the winner's wording for each clause, and the trail is given that same change.
  claim if succeeds {
    is_settled(result.decisions, source, codes(source.base, result.attachments))
      and is_folded(result.contract, source, codes(source.base, result.attachments), home.details)
  }

  // Whatever the rule of priority may be, nobody gains or loses a clause that they shouldn't.
  claim if succeeds {
    every at in 0..source.provisions.size {
      is_fair(result.contract, at, source, codes(source.base, result.attachments), home.details)
    }
  }

  // Nobody loses a | line, whatever becomes of the ? lines around it.
  claim if succeeds {
    has_every_bar_line(
      result.contract,
      source,
      codes(source.base, result.attachments),
      home.details,
    )
  }

  // Nobody loses a clause because their endorsement replaced it.
  claim if succeeds {
    has_every_replaced_clause(result.contract, source, codes(source.base, result.attachments))
  }

  claim if succeeds { has_no_bare_heading(result.contract, source) }
  claim if succeeds { limits.has_one_amount_each(result.contract.limits()) }

  // Nobody is told of an endorsement that their contract lacks, or left unaware of one that it has.
  claim if succeeds {
    listing.is_true_to(
      result.listed,
      result.attachments.map(each => each.form),
      result.contract,
      source,
      codes(source.base, result.attachments),
    )
  }

  // A policy is never withheld without a reason, or over a dispute that its forms don't have.
  claim if fails withheld {
    not withheld.reasons.is_empty() and every reason in withheld.reasons {
      if reason is :disputed(_, _) {
        any selected: List<Attachment> {
          are_selected(selected, source.endorsements, home.details)
            and is_real_dispute(reason, source, codes(source.base, selected))
        }
      }
    }
  }

  withhold_for(home.bad_cells.map(cell => Reason.bad_cell(cell)))
  attachments = select(source.endorsements, home.details)
  attached = codes(source.base, attachments)
  decisions = settle(source, attached)
  emptied = headings.find_emptied(source.provisions, decisions)
  drafted = drafting.drafts(source.provisions, decisions, emptied, source.facts)
  assembled = contract.assemble(drafted, home.details) catch e {
    fail Withheld { reasons: e.defects.map(defect => Reason.defective(defect)) }
  }

  prove has_what_is_left(assembled, decisions, emptied)
  prove every text: Wording {
    due(text, assembled) == drafting.staying(text, decisions, emptied)
  } by {
    what_stays_is_due(text, assembled, decisions, emptied)
  }

  prove every at, provision in source.provisions {
    has_wording_of(
      assembled,
      provision.name,
      amending.prevailing(source, attached, at),
      home.details,
    )
  }

  prove every at, provision in source.provisions {
    if amending.prevailing(source, attached, at)?.action is some(:add(text, _) | :replace(text)) {
      has_bar_lines(assembled, provision.name, text, home.details)
    }
  } by {
    bar_lines_are_due(
      assembled,
      provision.name,
      amending.prevailing(source, attached, at),
      home.details,
    )
  }

  proof replacements_are_kept(assembled, source, attached, home.details)
  prove has_no_bare_heading(assembled, source)
  prove is_folded(assembled, source, attached, home.details)
  prove every at in 0..source.provisions.size {
    is_fair(assembled, at, source, attached, home.details)
  } by {
    folding_is_fair(assembled, decisions, source, attached, home.details, at)
  }

  contradictions = limits.gather(assembled.limits()).contradictions
  withhold_for(contradictions.map(each => Reason.two_amounts(each.first, each.later)))
  endorsements = attachments.map(each => each.form)
  listed = listing.list(endorsements, decisions, assembled)
  proof listing.list_is_true(endorsements, decisions, assembled, source, attached)
  Policy {
    home: home.id,
    base: source.base,
    attachments,
    listed,
    decisions,
    emptied,
    contract: assembled,
  }
}

fn withhold_for(take reasons: List<Reason>) {
  if not reasons.is_empty() { fail Withheld { reasons } }
}

// Each endorsement is attached unless the home is known not to meet its condition, and each
// attachment is an endorsement whose condition it meets.
spec fn are_selected(attachments: [Attachment], offered: [Endorsement], details: Details) -> Bool {
  (every endorsement in offered {
    match conditions.judge(endorsement.condition, details) {
      :met(reason) => attachments.has(Attachment { form: endorsement.form, reason })
      :not_met => true
      :depends_on(_) => false
    }
  })
    and every attachment in attachments {
      any endorsement in offered {
        endorsement.form == attachment.form
          and conditions.judge(endorsement.condition, details) == :met(attachment.reason)
      }
    }
}

fn select(offered: [Endorsement], details: Details) -> List<Attachment> {
  claim if succeeds { are_selected(result, offered, details) }

  var attachments = List<Attachment>(), reasons = List<Reason>()
  for endorsement in offered {
    match conditions.judge(endorsement.condition, details) {
      :met(reason) => attachments.push(Attachment { form: endorsement.form, reason })
      :not_met => {}
      :depends_on(fact) => reasons.push(:undecided(endorsement.form.code, fact))
    }
  }

  withhold_for(reasons)
  attachments
}

fn codes(base: Form, attachments: [Attachment]) -> Set<Text> {
  claim every code: Text {
    result.has(code) == (code == base.code or attachments.any(each => each.form.code == code))
  }

  Set.of([base.code] + attachments.map(attachment => attachment.form.code))
}

// Any two attached forms that change a clause or a term of the policy have a declared priority.
spec fn has_no_open_conflict(source: Library, attached: Set<Text>) -> Bool {
  every provision in source.provisions {
    if attached.has(provision.origin) { is_ranked(provision, attached, source) }
  }
}

spec fn is_ranked(provision: Provision, attached: Set<Text>, source: Library) -> Bool {
  every a in provision.changes {
    every b in provision.changes {
      if attached.has(a.form) and attached.has(b.form) {
        a.form == b.form
          or source.priorities.has((a.form, b.form))
          or source.priorities.has((b.form, a.form))
      }
    }
  }
}

// Each provision is decided for the change that prevails, unless the policy never had it. None
// outlives the clause that it's inside.
spec fn is_settled(decisions: Map<Name, Decision>, source: Library, attached: Set<Text>) -> Bool {
  every at, provision in source.provisions {
    decisions.has(provision.name) == attached.has(provision.origin)
      and decisions.get(provision.name)?.winner == amending.prevailing(source, attached, at)
      and if amending.survives(source, attached, at) and provision.parent is some(up) {
        amending.survives(source, attached, up)
      }
  }
}

// The passages that the contract owes its reader: every | line, and just those ? lines that refer
// to one of its clauses.
spec fn due(text: Wording, whole: Contract) -> [Passage] {
  text.passages.filter(
    passage => passage.pointer is none or any piece in passage.pieces {
      piece.target() is some(name) and name is :clause(_) and whole.clauses.has(name)
    }
  )
}

spec fn has_what_is_left(
  whole: Contract,
  decisions: Map<Name, Decision>,
  emptied: Set<Name>,
) -> Bool {
  every name: Name {
    if name is :clause(_) {
      whole.clauses.has(name) == headings.is_left(name, decisions, emptied)
    }
  }
}

// The lines are chosen before there's a contract, but they're the ones that it turns out to need.
proof fn what_stays_is_due(
  text: Wording,
  whole: Contract,
  decisions: Map<Name, Decision>,
  emptied: Set<Name>,
) {
  require has_what_is_left(whole, decisions, emptied)
  claim due(text, whole) == drafting.staying(text, decisions, emptied)
}

// Each word and mark of the prevailing | lines is in its clause, unless that's an unused
// definition.
spec fn has_every_bar_line(
  whole: Contract,
  source: Library,
  attached: Set<Text>,
  details: Details,
) -> Bool {
  every at, provision in source.provisions {
    if amending.prevailing(source, attached, at)?.action is some(:add(text, _) | :replace(text)) {
      has_bar_lines(whole, provision.name, text, details)
    }
  }
}

spec fn has_bar_lines(whole: Contract, name: Name, text: Wording, details: Details) -> Bool {
  every passage in text.passages {
    passage.pointer is not none or match whole.clauses.get(name) {
      some(clause) => every piece in passage.pieces {
        any span in clause.spans { piece.is_filled_as(span, details) }
      }
      none => name is :term(_)
    }
  }
}

proof fn bar_lines_are_due(whole: Contract, name: Name, winner: Change?, details: Details) {
  require has_wording_of(whole, name, winner, details)
  claim if winner?.action is some(:add(text, _) | :replace(text)) {
    has_bar_lines(whole, name, text, details)
  }
}

spec fn has_every_replaced_clause(whole: Contract, source: Library, attached: Set<Text>) -> Bool {
  every at, provision in source.provisions {
    if amending.prevailing(source, attached, at)?.action is some(:replace(_)) {
      provision.name is :term(_) or whole.clauses.has(provision.name)
    }
  }
}

proof fn replacements_are_kept(
  whole: Contract,
  source: Library,
  attached: Set<Text>,
  details: Details,
) {
  require has_every_bar_line(whole, source, attached, details)
  claim has_every_replaced_clause(whole, source, attached)
}

// Only a definition can be left out although it has wording. What's struck is never there.
spec fn has_wording_of(whole: Contract, name: Name, winner: Change?, details: Details) -> Bool {
  match (winner?.action, whole.clauses.get(name)) {
    (some(:add(text, _) | :replace(text)), some(clause)) =>
      clause.says(text.heading, wording.run_together(due(text, whole)), details)
    (some(:add(text, _) | :replace(text)), none) => name is :term(_) or due(text, whole).is_empty()
    (some(:strike) | none, found) => found is none
  }
}

// The contract has the wording that prevails for each provision, the heading above each subclause,
// and nothing else.
spec fn is_folded(whole: Contract, source: Library, attached: Set<Text>, details: Details) -> Bool {
  (every at, provision in source.provisions {
    has_wording_of(whole, provision.name, amending.prevailing(source, attached, at), details)
      and if has_subclause(whole, source, at) { whole.clauses.has(provision.name) }
  })
    and every name, _ in whole.clauses {
      name is :definitions or any provision in source.provisions { provision.name == name }
    }
}

spec fn has_subclause(whole: Contract, source: Library, at: Int) -> Bool {
  any inner in source.provisions { inner.parent == at and whole.clauses.has(inner.name) }
}

// Nobody finds a heading with nothing under it.
spec fn has_no_bare_heading(whole: Contract, source: Library) -> Bool {
  every at, provision in source.provisions {
    if whole.clauses.get(provision.name) is some(clause) {
      not clause.spans.is_empty() or has_subclause(whole, source, at)
    }
  }
}

// A clause is only there in the words of an attached form that overrides every other which changes
// or strikes it. It's only missing if it was never added, was struck, went with a parent that was,
// or has neither a line that's due nor a subclause left.
spec fn is_fair(
  whole: Contract,
  at: Int,
  source: Library,
  attached: Set<Text>,
  details: Details,
) -> Bool {
  provision = source.provisions.get(at) else return false
  changes = provision.changes.filter(change => attached.has(change.form))
  is_orphan = provision.parent is some(up)
    and source.provisions.get(up) is some(outer)
    and not whole.clauses.has(outer.name)
  clause = whole.clauses.get(provision.name)
    else return provision.name is :term(_)
      or not attached.has(provision.origin)
      or is_orphan and may_be_cut(source, attached, at)
      or changes.any(change => change.action is :strike)
      or not has_subclause(whole, source, at) and any chosen in changes {
        chosen.action is :add(text, _) | :replace(text)
          and due(text, whole).is_empty()
          and overrides_all(chosen, changes, source)
      }

  attached.has(provision.origin) and not is_orphan and any chosen in changes {
    chosen.action is :add(text, _) | :replace(text)
      and clause.says(text.heading, wording.run_together(due(text, whole)), details)
      and overrides_all(chosen, changes, source)
  }
}

spec fn overrides_all(chosen: Change, changes: [Change], source: Library) -> Bool {
  every other in changes {
    other.form == chosen.form or source.priorities.has((chosen.form, other.form))
  }
}

// The provision, or a clause above it, was never added or has a strike against it. So a heading
// that's left out is no excuse for losing what's inside it.
spec fn may_be_cut(source: Library, attached: Set<Text>, at: Int) -> Bool {
  decreases at

  provision = source.provisions.get(at) else return false
  not attached.has(provision.origin)
    or provision.changes.any(change => attached.has(change.form) and change.action is :strike)
    or provision.parent is some(up) and up < at and may_be_cut(source, attached, up)
}

proof fn only_a_cut_removes(
  decisions: Map<Name, Decision>,
  source: Library,
  attached: Set<Text>,
  at: Size,
) {
  require at < source.provisions.size and is_settled(decisions, source, attached)
  decreases at
  claim amending.survives(source, attached, at) or may_be_cut(source, attached, at)

  if source.provisions[at].parent is some(up) {
    only_a_cut_removes(decisions, source, attached, up)
  }
}

proof fn folding_is_fair(
  whole: Contract,
  decisions: Map<Name, Decision>,
  source: Library,
  attached: Set<Text>,
  details: Details,
  at: Size,
) {
  require at < source.provisions.size
  require is_settled(decisions, source, attached) and is_folded(whole, source, attached, details)
  claim is_fair(whole, at, source, attached, details)

  only_a_cut_removes(decisions, source, attached, at)
}

spec fn is_real_dispute(reason: Reason, source: Library, attached: Set<Text>) -> Bool {
  reason is :disputed(name, dispute) and any at, provision in source.provisions {
    provision.name == name and amending.is_real(dispute, source, attached, at)
  }
}

fn settle(source: Library, attached: Set<Text>) -> Map<Name, Decision> {
  claim if succeeds { has_no_open_conflict(source, attached) }
  claim if succeeds { is_settled(result, source, attached) }
  claim if succeeds { amending.are_on_record(result, source, attached) }
  claim if fails withheld {
    not withheld.reasons.is_empty()
      and every reason in withheld.reasons { is_real_dispute(reason, source, attached) }
  }

  outcomes = amending.fold(source, attached)
  var decisions = Map<Name, Decision>(), reasons = List<Reason>()
  for at, outcome in outcomes {
    invariant every done in 0..at {
      decisions.get(source.provisions[done].name)
        == if outcomes[done] is :decided(decision) { decision } else { none }
    }

    invariant every later in at..outcomes.size { not decisions.has(source.provisions[later].name) }

    name = source.provisions[at].name
    match outcome {
      :absent => {}
      :decided(decision) => decisions[name] = decision
      :disputed(dispute) => reasons.push(:disputed(name, dispute))
    }
  }

  withhold_for(reasons)
  prove every outcome in outcomes { outcome is not :disputed(_) }
  prove every at, provision in source.provisions {
    if attached.has(provision.origin) { is_ranked(provision, attached, source) }
  } by {
    if outcomes[at] is :decided(decision) {
      amending.priority_is_kept(source, attached, at, decision.winner)
    }
  }

  decisions
}
