// Turns the decisions into a draft of each clause and term that's left, in reading order.
import ./amending { Decision }
import ./contract { Draft }
import ./cuts
import ./forms { Wording }
import ./headings
import ./provisions { Provision }
import ./wording { Name, Passage }

spec fn is_drafted(draft: Draft, decisions: Map<Name, Decision>, emptied: Set<Name>) -> Bool {
  decisions.get(draft.name)?.winner.action is some(:add(text, _) | :replace(text))
    and draft.heading == text.heading
    and draft.pieces == wording.run_together(staying(text, decisions, emptied))
}

// There's a draft for each provision that's left, and no other but that of the definitions'
// heading.
pub spec fn are_drafted(
  drafted: [Draft],
  all: [Provision],
  decisions: Map<Name, Decision>,
  emptied: Set<Name>,
) -> Bool {
  (every draft in drafted {
    draft.name is :definitions
      or is_drafted(draft, decisions, emptied)
        and not emptied.has(draft.name)
        and any provision in all { provision.name == draft.name }
  })
    and every provision in all {
      if headings.is_left(provision.name, decisions, emptied) {
        any draft in drafted { draft.name == provision.name }
      }
    }
}

pub fn drafts(all: [Provision], decisions: Map<Name, Decision>, emptied: Set<Name>) -> List<Draft> {
  proved require provisions.are_arranged(all)
  claim result.all_distinct(draft => draft.name)
  claim are_drafted(result, all, decisions, emptied)

  var clauses = List<Draft>(), terms = List<Draft>(), depths = List<Size>()
  for at, provision in all {
    // These make the proof that the names are distinct quick and steady.
    invariant clauses.all_distinct(draft => draft.name) and terms.all_distinct(draft => draft.name)
    invariant every draft in clauses {
      draft.name is :clause(_) and all[..at].any(done => done.name == draft.name)
    }

    invariant every draft in terms {
      draft.name is :term(_) and all[..at].any(done => done.name == draft.name)
    }

    depth: Size = if provision.parent is some(up) { depths[up] + 1 } else { 0 }
    depths.push(depth)

    name = provision.name
    decision = decisions.get(name) else continue
    text = decision.winner.wording() else continue
    if emptied.has(name) { continue }
    kept = text.passages.filter(passage => headings.stays(passage, decisions, emptied))
    is_cut = kept.size < text.passages.size
    pieces = wording.join(kept)
    fault = if is_cut {
      cuts.find_fault(text.passages, passage => headings.stays(passage, decisions, emptied))
    } else {
      none
    }

    if name is :term(_) {
      terms.push(Draft { name, depth: 1, heading: text.heading, pieces, fault })
    } else {
      clauses.push(Draft { name, depth, heading: text.heading, pieces, fault })
    }
  }

  clauses + [Draft { name: :definitions, depth: 0, heading: "Definitions", pieces: [] }] + terms
}

pub spec fn staying(
  text: Wording,
  decisions: Map<Name, Decision>,
  emptied: Set<Name>,
) -> [Passage] {
  text.passages.filter(passage => headings.stays(passage, decisions, emptied))
}
