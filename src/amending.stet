// Decides what becomes of each clause and term, given the forms that a home's policy has.
import ./forms { Change }
import ./library { Priorities }
import ./provisions { Provision }

pub type Outcome =
  | absent  // The form that adds it isn't attached.
  | decided(Decision)
  | disputed(Dispute)

pub data Decision { winner: Change, overridden: List<Change> }

pub type Dispute =
  | unranked(first: Text, second: Text)
  | circular(forms: List<Text>)
  | nothing_to_replace(form: Text)
  | stranded(form: Text)  // This form's wording wins, but the clause that it's inside is gone.

pub fn Decision.is_struck(self) -> Bool { @winner.action is :strike }

// Whether the policy has this clause or term.
pub fn Outcome.stands(self) -> Bool { self is :decided(decision) and not decision.is_struck() }

spec fn prevails(a: Change, b: Change, priorities: Priorities) -> Bool {
  a.form == b.form or priorities.has((a.form, b.form))
}

spec fn are_ranked(changes: [Change], priorities: Priorities) -> Bool {
  every a in changes {
    every b in changes { prevails(a, b, priorities) or prevails(b, a, priorities) }
  }
}

// A clause is only decided if every two attached forms that change it have a declared priority, and
// then in favor of the one that overrides the rest. It's only absent if no attached form adds it.
pub spec fn follows_priority(
  outcome: Outcome,
  provision: Provision,
  attached: Set<Text>,
  priorities: Priorities,
) -> Bool {
  match outcome {
    :absent => not attached.has(provision.origin)
    :disputed(_) => true
    :decided(decision) => every a in provision.changes {
      if attached.has(a.form) {
        prevails(decision.winner, a, priorities) and every b in provision.changes {
          if attached.has(b.form) { prevails(a, b, priorities) or prevails(b, a, priorities) }
        }
      }
    }
  }
}

// Returns an outcome for each provision. `attached` has the codes of the base and the endorsements.
pub fn fold(all: [Provision], attached: Set<Text>, priorities: Priorities) -> List<Outcome> {
  claim result.size == all.size
  claim every at in 0..all.size { follows_priority(result[at], all[at], attached, priorities) }

  // Striking a clause changes each clause inside it too, so each passes its strikes down.
  var outcomes = List<Outcome>(), passed_down = List<List<Change>>()
  for provision in all {
    invariant every strikes in passed_down {
      every strike in strikes { strike.action is :strike }
    }

    parent = provision.parent.map(at => outcomes[at])
    inherited = provision.parent.map(at => passed_down[at]) else []
    changes = provision.changes.filter(change => attached.has(change.form)) + inherited
    outcome = decide(provision, changes, parent, attached, priorities)
    passed_down.push(
      if not attached.has(provision.origin) {
        inherited
      } else if outcome is :decided(decision) and decision.is_struck() {
        changes.filter(change => change.action is :strike)
      } else {
        []
      }
    )
    outcomes.push(outcome)
  }

  outcomes
}

// `changes` has the attached forms' changes to the provision, and then the strikes above it.
fn decide(
  provision: Provision,
  changes: [Change],
  parent: Outcome?,
  attached: Set<Text>,
  priorities: Priorities,
) -> Outcome {
  proved require every change in provision.changes {
    if attached.has(change.form) { changes.has(change) }
  }

  proved require every change in changes {
    change.action is :strike or provision.changes.has(change) and attached.has(change.form)
  }

  claim follows_priority(result, provision, attached, priorities)

  // No wording comes from a form that isn't attached.
  claim if result is :decided(decision) and not decision.is_struck() {
    provision.changes.has(decision.winner) and attached.has(decision.winner.form)
  }

  // A subclause doesn't outlive the clause that it's inside.
  claim if result.stands() and parent is some(outer) { outer.stands() or outer is :disputed(_) }

  if not attached.has(provision.origin) {
    replacement = changes.first_where(change => change.action is :replace(_)) else return :absent
    return :disputed(:nothing_to_replace(replacement.form))
  }

  decision = choose(changes, priorities) catch dispute { return :disputed(dispute) }
  is_parent_gone = parent is some(outer) and not outer.stands() and outer is not :disputed(_)
  if is_parent_gone and not decision.is_struck() {
    return :disputed(:stranded(decision.winner.form))
  }

  :decided(decision)
}

fn choose(changes: [Change], priorities: Priorities) -> Decision {
  claim succeeds
    == (are_ranked(changes, priorities) and any a in changes {
      every b in changes { prevails(a, b, priorities) }
    })

  claim if succeeds {
    changes.has(result.winner) and every b in changes { prevails(result.winner, b, priorities) }
  }

  for first in changes {
    rival = changes.first_where(second => {
      not outranks(first, second, priorities) and not outranks(second, first, priorities)
    })

    if rival is some(second) { fail Dispute.unranked(first.form, second.form) }
  }

  winner = changes.first_where(change => changes.all(other => outranks(change, other, priorities)))
    else fail Dispute.circular(Set.of(changes.map(change => change.form)).keys())
  Decision { winner, overridden: changes.filter(change => change.form != winner.form) }
}

// A form has no quarrel with itself.
fn outranks(change: Change, other: Change, priorities: Priorities) -> Bool {
  change.form == other.form or priorities.has((change.form, other.form))
}
