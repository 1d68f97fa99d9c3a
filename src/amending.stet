// Decides what becomes of each clause and term, given the forms that a home's policy has.
import ./forms { Change }
import ./library { Library, Priorities }
import ./wording { Name }

pub type Outcome =
  | absent  // The form that adds it isn't attached.
  | decided(Decision)
  | disputed(Dispute)

pub data Decision { winner: Change, overridden: List<Change> }

pub type Dispute =
  | unranked(first: Text, second: Text)
  | circular(forms: List<Text>)
  | nothing_to_replace(form: Text)
  | stranded(form: Text)  // This form's wording wins, but the clause that it's inside is gone.

pub fn Decision.is_struck(self) -> Bool { @winner.action is :strike }

// Whether the policy has this clause or term.
pub fn Outcome.stands(self) -> Bool { self is :decided(decision) and not decision.is_struck() }

// Whether the provision is neither struck nor emptied, and the policy had it in the first place.
pub fn is_left(name: Name, decisions: Map<Name, Decision>, emptied: Set<Name>) -> Bool {
  decisions.get(name) is some(decision) and not decision.is_struck() and not emptied.has(name)
}

spec fn prevails(a: Change, b: Change, priorities: Priorities) -> Bool {
  a.form == b.form or priorities.has((a.form, b.form))
}

spec fn are_ranked(changes: [Change], priorities: Priorities) -> Bool {
  every a in changes {
    every b in changes { prevails(a, b, priorities) or prevails(b, a, priorities) }
  }
}

// There's only a winner if every two changes have a declared priority, and one overrides the rest.
spec fn winner_of(changes: [Change], priorities: Priorities) -> Change? {
  if not are_ranked(changes, priorities) { return none }
  changes.first_where(a => changes.all(b => prevails(a, b, priorities)))
}

// All that the attached forms do to the provision at this index, with the strikes above it last.
pub spec fn rivals(source: Library, attached: Set<Text>, at: Int) -> [Change] {
  provision = source.provisions.get(at) else return []
  provision.changes.filter(change => attached.has(change.form))
    + strikes_above(source, attached, at)
}

// A clause that is struck passes every strike down. One that the policy never had adds none.
spec fn strikes_above(source: Library, attached: Set<Text>, at: Int) -> [Change] {
  decreases at
  claim every change in result { change.action is :strike and attached.has(change.form) }

  provision = source.provisions.get(at) else return []
  up = provision.parent else return []
  if up >= at { return [] }

  outer = source.provisions[up]
  above = strikes_above(source, attached, up)
  if not attached.has(outer.origin) { return above }

  changes = outer.changes.filter(change => attached.has(change.form)) + above
  if winner_of(changes, source.priorities) is some(winner) and winner.action is :strike {
    changes.filter(change => change.action is :strike)
  } else {
    []
  }
}

// The change that settles the provision at this index, worked out from the library alone.
pub spec fn prevailing(source: Library, attached: Set<Text>, at: Int) -> Change? {
  provision = source.provisions.get(at) else return none
  if not attached.has(provision.origin) { return none }
  winner_of(rivals(source, attached, at), source.priorities)
}

pub spec fn survives(source: Library, attached: Set<Text>, at: Int) -> Bool {
  prevailing(source, attached, at) is some(winner) and winner.action is not :strike
}

spec fn is_unsettled(dispute: Dispute, changes: [Change], priorities: Priorities) -> Bool {
  match dispute {
    :unranked(first, second) => any a in changes {
      any b in changes {
        a.form == first
          and b.form == second
          and not prevails(a, b, priorities)
          and not prevails(b, a, priorities)
      }
    }
    :circular(_) => are_ranked(changes, priorities) and winner_of(changes, priorities) is none
    else => false
  }
}

// Whether the attached forms really do have this dispute over the provision at this index.
pub spec fn is_real(dispute: Dispute, source: Library, attached: Set<Text>, at: Int) -> Bool {
  provision = source.provisions.get(at) else return false
  changes = rivals(source, attached, at)
  match dispute {
    :unranked(_, _) | :circular(_) =>
      attached.has(provision.origin) and is_unsettled(dispute, changes, source.priorities)
    :nothing_to_replace(form) => not attached.has(provision.origin)
      and any change in changes { change.form == form and change.action is :replace(_) }
    :stranded(form) => survives(source, attached, at)
      and prevailing(source, attached, at)?.form == form
      and provision.parent is some(up)
      and not survives(source, attached, up)
  }
}

// What that rule comes to, for the forms that name the provision.
pub proof fn priority_is_kept(source: Library, attached: Set<Text>, at: Size, winner: Change) {
  require at < source.provisions.size and prevailing(source, attached, at) == winner

  // No wording comes from a form that isn't attached, or from a change to some other clause.
  claim attached.has(winner.form)
  claim winner.action is :strike or source.provisions[at].changes.has(winner)

  // A strike names the provision, or else the clause that it's inside is gone too.
  claim source.provisions[at].changes.has(winner)
    or source.provisions[at].parent is some(up) and not survives(source, attached, up)

  claim every a in source.provisions[at].changes {
    if attached.has(a.form) {
      prevails(winner, a, source.priorities) and every b in source.provisions[at].changes {
        if attached.has(b.form) {
          prevails(a, b, source.priorities) or prevails(b, a, source.priorities)
        }
      }
    }
  }
}

// A strike that is passed down names a clause that the policy had, and that is struck out.
pub proof fn strike_has_a_target(source: Library, attached: Set<Text>, at: Size, strike: Change) {
  require at < source.provisions.size and strikes_above(source, attached, at).has(strike)
  decreases at
  claim any up, outer in source.provisions {
    outer.name is :clause(_)
      and outer.changes.has(strike)
      and attached.has(outer.origin)
      and not survives(source, attached, up)
  }

  if source.provisions[at].parent is some(up) and strikes_above(source, attached, up).has(strike) {
    strike_has_a_target(source, attached, up, strike)
  }
}

// A clause is decided in favor of the change that prevails. It's only absent if no attached form
// adds it or rewords it, and only disputed for a reason that is true.
pub spec fn follows_priority(
  outcome: Outcome,
  source: Library,
  attached: Set<Text>,
  at: Int,
) -> Bool {
  provision = source.provisions.get(at) else return false
  changes = rivals(source, attached, at)
  match outcome {
    :absent => not attached.has(provision.origin)
      and every change in changes { change.action is not :replace(_) }
    :disputed(dispute) => is_real(dispute, source, attached, at)
    :decided(decision) => prevailing(source, attached, at) == decision.winner
      and decision.overridden == changes.filter(change => change.form != decision.winner.form)
  }
}

// There is a decision for each provision that an attached form adds, and no other.
pub spec fn are_on_record(
  decisions: Map<Name, Decision>,
  source: Library,
  attached: Set<Text>,
) -> Bool {
  (every name, _ in decisions {
    any provision in source.provisions { provision.name == name }
  })
    and every at, provision in source.provisions {
      if decisions.get(provision.name) is some(decision) {
        follows_priority(:decided(decision), source, attached, at)
      } else {
        not attached.has(provision.origin)
      }
    }
}

// Returns an outcome for each provision. `attached` has the codes of the base and the endorsements.
pub fn fold(source: Library, attached: Set<Text>) -> List<Outcome> {
  claim result.size == source.provisions.size
  claim every at, outcome in result { follows_priority(outcome, source, attached, at) }

  // A subclause doesn't outlive the clause that it's inside.
  claim every at, outcome in result {
    if outcome.stands() and source.provisions[at].parent is some(up) {
      result[up].stands() or result[up] is :disputed(_)
    }
  }

  // Striking a clause changes each clause inside it too, so each passes its strikes down.
  var outcomes = List<Outcome>(), passed_down = List<List<Change>>()
  for at, provision in source.provisions {
    invariant outcomes.size == at and passed_down.size == at
    invariant every done, outcome in outcomes { follows_priority(outcome, source, attached, done) }
    invariant every inner, each in source.provisions {
      if each.parent is some(up) and up < at {
        passed_down[up] == strikes_above(source, attached, inner)
      }
    }

    parent = provision.parent.map(up => outcomes[up])
    inherited = provision.parent.map(up => passed_down[up]) else []
    changes = provision.changes.filter(change => attached.has(change.form)) + inherited
    prove changes == rivals(source, attached, at)
    outcome = decide(changes, attached.has(provision.origin), parent, source.priorities)
    prove follows_priority(outcome, source, attached, at)
    passed_down.push(
      if not attached.has(provision.origin) {
        inherited
      } else if outcome is :decided(decision) and decision.is_struck() {
        changes.filter(change => change.action is :strike)
      } else {
        []
      }
    )
    outcomes.push(outcome)
  }

  outcomes
}

// `changes` has the attached forms' changes to the provision, and then the strikes above it.
fn decide(changes: [Change], is_added: Bool, parent: Outcome?, priorities: Priorities) -> Outcome {
  if not is_added {
    replacement = changes.first_where(change => change.action is :replace(_)) else return :absent
    return :disputed(:nothing_to_replace(replacement.form))
  }

  decision = choose(changes, priorities) catch dispute { return :disputed(dispute) }
  is_parent_gone = parent is some(outer) and not outer.stands() and outer is not :disputed(_)
  if is_parent_gone and not decision.is_struck() {
    return :disputed(:stranded(decision.winner.form))
  }

  :decided(decision)
}

fn choose(changes: [Change], priorities: Priorities) -> Decision {
  claim succeeds
    == (are_ranked(changes, priorities) and any a in changes {
      every b in changes { prevails(a, b, priorities) }
    })

  claim if succeeds {
    winner_of(changes, priorities) == result.winner
      and result.overridden == changes.filter(change => change.form != result.winner.form)
  }

  claim if fails dispute { is_unsettled(dispute, changes, priorities) }

  claim if succeeds {
    changes.has(result.winner) and every b in changes { prevails(result.winner, b, priorities) }
  }

  for first in changes {
    rival = changes.first_where(second => {
      not outranks(first, second, priorities) and not outranks(second, first, priorities)
    })

    if rival is some(second) { fail Dispute.unranked(first.form, second.form) }
  }

  winner = changes.first_where(change => changes.all(other => outranks(change, other, priorities)))
    else fail Dispute.circular(Set.of(changes.map(change => change.form)).keys())
  Decision { winner, overridden: changes.filter(change => change.form != winner.form) }
}

// A form has no quarrel with itself.
fn outranks(change: Change, other: Change, priorities: Priorities) -> Bool {
  change.form == other.form or priorities.has((change.form, other.form))
}
