// Shows that a contract which is made by the steps of `issue` keeps the promises that it claims.
part of policy

proof fn contract_is_sound(
  whole: Contract,
  drafted: [Draft],
  emptied: Set<Name>,
  decisions: Map<Name, Decision>,
  source: Library,
  attached: Set<Text>,
  details: Details,
) {
  require is_settled(decisions, source, attached)
  require amending.are_on_record(decisions, source, attached)
  require emptying.are_emptied(emptied, source.provisions, decisions)
  require drafting.are_drafted(drafted, source.provisions, decisions, emptied)
  require whole.is_assembled_from(drafted, details)
  claim is_folded(whole, source, attached, details)
  claim every at in 0..source.provisions.size { is_fair(whole, at, source, attached, details) }
  claim has_every_bar_line(whole, source, attached, details)
  claim has_every_replaced_clause(whole, source, attached)
  claim has_no_bare_heading(whole, source)

  prove has_what_is_left(whole, decisions, emptied)
  prove every text: Wording {
    due(text, whole) == pointers.staying(text.passages, decisions, emptied)
  } by {
    what_stays_is_due(text, whole, decisions, emptied)
  }

  prove every at, provision in source.provisions {
    has_wording_of(whole, provision.name, amending.prevailing(source, attached, at), details)
  }

  prove every at, provision in source.provisions {
    if amending.prevailing(source, attached, at)?.action is some(:add(text, _) | :replace(text)) {
      has_bar_lines(whole, provision.name, text, details)
    }
  } by {
    bar_lines_are_due(whole, provision.name, amending.prevailing(source, attached, at), details)
  }

  replacements_are_kept(whole, source, attached, details)
  prove has_no_bare_heading(whole, source)
  prove is_folded(whole, source, attached, details)
  prove every at in 0..source.provisions.size { is_fair(whole, at, source, attached, details) } by {
    folding_is_fair(whole, decisions, source, attached, details, at)
  }
}

spec fn has_what_is_left(
  whole: Contract,
  decisions: Map<Name, Decision>,
  emptied: Set<Name>,
) -> Bool {
  every name: Name {
    if name is :clause(_) {
      whole.clauses.has(name) == amending.is_left(name, decisions, emptied)
    }
  }
}

// The lines are chosen before there's a contract, but they're the ones that it turns out to need.
proof fn what_stays_is_due(
  text: Wording,
  whole: Contract,
  decisions: Map<Name, Decision>,
  emptied: Set<Name>,
) {
  require has_what_is_left(whole, decisions, emptied)
  claim due(text, whole) == pointers.staying(text.passages, decisions, emptied)
}

proof fn bar_lines_are_due(whole: Contract, name: Name, winner: Change?, details: Details) {
  require has_wording_of(whole, name, winner, details)
  claim if winner?.action is some(:add(text, _) | :replace(text)) {
    has_bar_lines(whole, name, text, details)
  }
}

proof fn replacements_are_kept(
  whole: Contract,
  source: Library,
  attached: Set<Text>,
  details: Details,
) {
  require has_every_bar_line(whole, source, attached, details)
  claim has_every_replaced_clause(whole, source, attached)
}

proof fn only_a_cut_removes(
  decisions: Map<Name, Decision>,
  source: Library,
  attached: Set<Text>,
  at: Size,
) {
  require at < source.provisions.size and is_settled(decisions, source, attached)
  decreases at
  claim amending.survives(source, attached, at) or may_be_cut(source, attached, at)

  if source.provisions[at].parent is some(up) {
    only_a_cut_removes(decisions, source, attached, up)
  }
}

proof fn folding_is_fair(
  whole: Contract,
  decisions: Map<Name, Decision>,
  source: Library,
  attached: Set<Text>,
  details: Details,
  at: Size,
) {
  require at < source.provisions.size
  require is_settled(decisions, source, attached) and is_folded(whole, source, attached, details)
  claim is_fair(whole, at, source, attached, details)

  only_a_cut_removes(decisions, source, attached, at)
}
