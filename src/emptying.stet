// Finds the clauses and terms that the amendments leave with nothing in them.
import ./amending { Decision, is_left }
import ./pointers
import ./provisions { Provision }
import ./wording { Name }

// The provision has no wording of its own, once the clauses in `gone` are left out.
spec fn is_heading_only(name: Name, decisions: Map<Name, Decision>, gone: Set<Name>) -> Bool {
  decisions.get(name)?.winner.action is some(:add(text, _) | :replace(text))
    and not any passage in text.passages { pointers.stays(passage, decisions, gone) }
}

spec fn has_subclause_left(
  all: [Provision],
  at: Int,
  decisions: Map<Name, Decision>,
  emptied: Set<Name>,
) -> Bool {
  any inner in all {
    inner.parent == at and is_left(inner.name, decisions, emptied)
  }
}

// These are just the clauses and terms that have no wording of their own left, and no subclause.
pub spec fn are_emptied(
  names: Set<Name>,
  all: [Provision],
  decisions: Map<Name, Decision>,
) -> Bool {
  every at, provision in all {
    names.has(provision.name)
      == (is_heading_only(provision.name, decisions, names)
        and not has_subclause_left(all, at, decisions, names))
  }
}

pub fn find_emptied(all: [Provision], decisions: Map<Name, Decision>) -> Set<Name> {
  proved require provisions.are_arranged(all)
  claim are_emptied(result, all, decisions)

  // An emptied clause takes the ? lines that point to it, which may be all that another one has.
  // Each round finds all that the last one did, so this ends.
  var gone = Set<Name>()
  loop {
    emptied = emptied_without(gone, all, decisions)
    if emptied == gone { return emptied }
    gone = emptied
  }
}

// Returns what's empty, given that no ? line stays for the sake of a clause in `gone`.
fn emptied_without(gone: Set<Name>, all: [Provision], decisions: Map<Name, Decision>) -> Set<Name> {
  proved require provisions.are_arranged(all)
  claim every at, provision in all {
    result.has(provision.name)
      == (is_heading_only(provision.name, decisions, gone)
        and not has_subclause_left(all, at, decisions, result))
  }

  // Going backward settles each clause's subclauses before the clause itself.
  var emptied = Set<Name>(), has_subclause = List.filled(all.size, false)
  for at, provision in reverse all {
    invariant every later in 0..at { not emptied.has(all[later].name) }
    invariant every done in at..all.size {
      emptied.has(all[done].name)
        == (is_heading_only(all[done].name, decisions, gone) and not has_subclause[done])
    }

    invariant every up in 0..all.size {
      has_subclause[up] == any done in at..all.size {
        all[done].parent == up and is_left(all[done].name, decisions, emptied)
      }
    }

    decision = decisions.get(provision.name) else continue
    text = decision.winner.wording() else continue
    has_wording = text.passages.any(passage => pointers.stays(passage, decisions, gone))
    if not has_wording and not has_subclause[at] {
      emptied.add(provision.name)
    } else if provision.parent is some(up) {
      has_subclause[up] = true
    }
  }

  emptied
}
