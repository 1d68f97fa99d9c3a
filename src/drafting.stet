// Turns the decisions into a draft of each clause and term that's left, in reading order.
import ./amending { Decision }
import ./contract { Draft }
import ./outline { Place }
import ./pointers
import ./provisions { Provision }
import ./wording { Name }

pub data Drafted {
  drafts: List<Draft>,
  left_out: Map<Name, Set<Place>>,  // The ? lines of each clause and term that loses any.
}

spec fn is_drafted(draft: Draft, decisions: Map<Name, Decision>, emptied: Set<Name>) -> Bool {
  decisions.get(draft.name)?.winner.action is some(:add(text, _) | :replace(text))
    and draft.heading == text.heading
    and draft.pieces == wording.run_together(pointers.staying(text.passages, decisions, emptied))
}

// There's a draft for each provision that's left, and no other but that of the definitions'
// heading.
pub spec fn are_drafted(
  drafted: [Draft],
  all: [Provision],
  decisions: Map<Name, Decision>,
  emptied: Set<Name>,
) -> Bool {
  (every draft in drafted {
    draft.name is :definitions
      or is_drafted(draft, decisions, emptied)
        and not emptied.has(draft.name)
        and any provision in all { provision.name == draft.name }
  })
    and every provision in all {
      if amending.is_left(provision.name, decisions, emptied) {
        any draft in drafted { draft.name == provision.name }
      }
    }
}

pub fn draft_all(all: [Provision], decisions: Map<Name, Decision>, emptied: Set<Name>) -> Drafted {
  proved require provisions.are_arranged(all)
  claim result.drafts.all_distinct(draft => draft.name)
  claim are_drafted(result.drafts, all, decisions, emptied)

  var clauses = List<Draft>(), terms = List<Draft>(), depths = List<Size>()
  var left_out = Map<Name, Set<Place>>()
  for at, provision in all {
    // These make the proof that the names are distinct quick and steady.
    invariant clauses.all_distinct(draft => draft.name) and terms.all_distinct(draft => draft.name)
    invariant every draft in clauses {
      draft.name is :clause(_) and all[..at].any(done => done.name == draft.name)
    }

    invariant every draft in terms {
      draft.name is :term(_) and all[..at].any(done => done.name == draft.name)
    }

    depth: Size = if provision.parent is some(up) { depths[up] + 1 } else { 0 }
    depths.push(depth)

    name = provision.name
    decision = decisions.get(name) else continue
    text = decision.winner.wording() else continue
    cut = pointers.cut(text.passages, decisions, emptied)
    if not cut.left_out.is_empty() { left_out[name] = cut.left_out }
    if emptied.has(name) { continue }

    made = Draft {
      name,
      depth: if name is :term(_) { 1 } else { depth },
      heading: text.heading,
      pieces: take cut.pieces,
      around_cuts: take cut.around,
    }

    if name is :term(_) { terms.push(made) } else { clauses.push(made) }
  }

  section = Draft { name: :definitions, depth: 0, heading: "Definitions", pieces: [] }
  Drafted { drafts: clauses + [section] + terms, left_out }
}
