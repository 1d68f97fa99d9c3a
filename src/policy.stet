// Issues one home's policy, or says why it has to be withheld.
part promises, proofs/policy

import ./amending { Decision }
import ./conditions { Alternative }
import ./contract { Contract, Draft }
import ./drafting
import ./emptying
import ./facts { Details }
import ./filling
import ./forms { Change, Endorsement, Form, Wording }
import ./homes { Home }
import ./library { Library }
import ./limits
import ./listing { Listing }
import ./outline { Place }
import ./pointers
import ./provisions { Provision }
import ./withholding { Reason, Withheld }
import ./wording { Name, Passage, Piece }

pub data Policy {
  home: Text,
  base: Form,
  attachments: List<Attachment>,
  codes: Set<Text>,                 // The base's and the attached endorsements', for the claims.
  listed: List<Listing>,            // The attached endorsements that have a part in the contract.
  decisions: Map<Name, Decision>,   // This has the struck clauses and the unused terms too.
  emptied: Set<Name>,               // The clauses and terms that have nothing left in them.
  left_out: Map<Name, Set<Place>>,  // The ? lines of each clause and term that loses any.
  contract: Contract,
}

pub data Attachment { form: Form, reason: Alternative }

// Each stage gives all of its reasons, and the first stage that has any ends the work.
pub fn issue(source: Library, home: Home) -> Policy {
  claim if succeeds {
    are_selected(result.attachments, source.endorsements, home.details)
  }

  claim if succeeds { result.codes == codes(source.base, result.attachments) }
  claim if succeeds { has_no_open_conflict(source, result.codes) }

  // The contract has the winner's wording for each clause, and the trail is given that same change.
  claim if succeeds { is_settled(result.decisions, source, result.codes) }
  claim if succeeds {
    is_folded(result.contract, source, result.codes, home.details)
  }

  // Whatever the rule of priority may be, nobody gains or loses a clause that they shouldn't.
  claim if succeeds {
    every at in 0..source.provisions.size {
      is_fair(result.contract, at, source, result.codes, home.details)
    }
  }

  // Nobody loses a | line, whatever becomes of the ? lines around it.
  claim if succeeds {
    has_every_bar_line(result.contract, source, result.codes, home.details)
  }

  // Nobody loses a clause because their endorsement replaced it.
  claim if succeeds {
    has_every_replaced_clause(result.contract, source, result.codes)
  }

  claim if succeeds { has_no_bare_heading(result.contract, source) }
  claim if succeeds { limits.has_one_amount_each(result.contract.limits()) }

  // Nobody is told of an endorsement that their contract lacks, or left unaware of one that it has.
  claim if succeeds {
    endorsements = result.attachments.map(each => each.form)
    listing.is_true_to(result.listed, endorsements, result.contract, source, result.codes)
  }

  // A policy is never withheld without a reason, or over a dispute that its forms don't have.
  claim if fails withheld { is_justified(withheld, source, home.details) }

  withhold_for(home.bad_cells.map(cell => Reason.bad_cell(cell)))
  attachments = select(source.endorsements, home.details)
  attached = codes(source.base, attachments)
  decisions = settle(source, attached)

  emptied = emptying.find_emptied(source.provisions, decisions)
  drafted = drafting.draft_all(source.provisions, decisions, emptied)
  assembled = contract.assemble(drafted.drafts, home.details) catch e {
    fail Withheld { reasons: e.defects.map(defect => Reason.defective(defect)) }
  }

  proof contract_is_sound(
    assembled, drafted.drafts, emptied, decisions, source, attached, home.details,
  )

  contradictions = limits.gather(assembled.limits()).contradictions
  withhold_for(contradictions.map(each => Reason.two_amounts(each.first, each.later)))

  endorsements = attachments.map(each => each.form)
  listed = listing.list(endorsements, decisions, assembled)
  proof listing.list_is_true(endorsements, decisions, assembled, source, attached)
  Policy {
    home: home.id,
    base: source.base,
    attachments,
    codes: attached,
    listed,
    decisions,
    emptied,
    left_out: take drafted.left_out,
    contract: assembled,
  }
}

fn withhold_for(take reasons: List<Reason>) {
  if not reasons.is_empty() { fail Withheld { reasons } }
}

fn select(offered: [Endorsement], details: Details) -> List<Attachment> {
  claim if succeeds { are_selected(result, offered, details) }

  var attachments = List<Attachment>(), reasons = List<Reason>()
  for endorsement in offered {
    match conditions.judge(endorsement.condition, details) {
      :met(reason) => attachments.push(Attachment { form: endorsement.form, reason })
      :not_met => {}
      :depends_on(fact) => reasons.push(:undecided(endorsement.form.code, fact))
    }
  }

  withhold_for(reasons)
  attachments
}

fn codes(base: Form, attachments: [Attachment]) -> Set<Text> {
  claim every code: Text {
    result.has(code) == (code == base.code or attachments.any(each => each.form.code == code))
  }

  Set.of([base.code] + attachments.map(attachment => attachment.form.code))
}

fn settle(source: Library, attached: Set<Text>) -> Map<Name, Decision> {
  claim if succeeds { has_no_open_conflict(source, attached) }
  claim if succeeds { is_settled(result, source, attached) }
  claim if succeeds { amending.are_on_record(result, source, attached) }
  claim if fails withheld {
    not withheld.reasons.is_empty()
      and every reason in withheld.reasons { is_real_dispute(reason, source, attached) }
  }

  outcomes = amending.fold(source, attached)
  var decisions = Map<Name, Decision>(), reasons = List<Reason>()
  for at, outcome in outcomes {
    invariant every done in 0..at {
      decisions.get(source.provisions[done].name)
        == if outcomes[done] is :decided(decision) { decision } else { none }
    }

    invariant every later in at..outcomes.size { not decisions.has(source.provisions[later].name) }

    name = source.provisions[at].name
    match outcome {
      :absent => {}
      :decided(decision) => decisions[name] = decision
      :disputed(dispute) => reasons.push(:disputed(name, dispute))
    }
  }

  withhold_for(reasons)
  prove every outcome in outcomes { outcome is not :disputed(_) }
  prove every at, provision in source.provisions {
    if attached.has(provision.origin) { is_ranked(provision, attached, source) }
  } by {
    if outcomes[at] is :decided(decision) {
      amending.priority_is_kept(source, attached, at, decision.winner)
    }
  }

  decisions
}
