// Works out how a home's new contract differs from its old one.
import graph
import ./contract { Clause, Contract }
import ./limits { StatedLimit, gives, is_same_label }
import ./money { Money }
import ./numbering { Number }
import ./wording { Name, Span }

// What's removed or gone is in the old contract's order, and the rest in the new one's.
pub data Differences {
  limits: List<LimitChange>,
  removed: List<Name>,
  changed: List<Revision>,
  added: List<Name>,
  renumbered: List<Name>,
}

pub fn Differences.is_empty(self) -> Bool {
  @limits.is_empty()
    and @removed.is_empty()
    and @changed.is_empty()
    and @added.is_empty()
    and @renumbered.is_empty()
}

// A clause or a definition that's changed.
pub data Revision {
  name: Name,
  moved: Move?,
  used_by: List<Number>,  // For a definition, the new contract's clauses that depend on it.
}

// The old parent and the new one. A clause at the top level has none.
pub data Move { from: Name?, to: Name? }

// An amount is none if that contract doesn't have the limit.
pub data LimitChange { label: Text, was: Money?, now: Money? } where was != now

pub type Direction = raised | lowered | new | gone

pub fn LimitChange.direction(self) -> Direction {
  was = @was else return :new
  now = @now else return :gone
  if now > was { :raised } else { :lowered }
}

pub fn find(was: Contract, now: Contract) -> Differences {
  proved require limits.has_one_amount_each(was.limits())
    and limits.has_one_amount_each(now.limits())
  claim are_limit_changes(result.limits, was.limits(), now.limits())
  claim result.removed == was.clauses.keys().filter(name => is_only_in(name, was, now))
  claim result.added == now.clauses.keys().filter(name => is_only_in(name, now, was))
  claim result.changed.map(each => each.name)
    == now.clauses.keys().filter(name => is_changed(name, was, now))
  claim result.renumbered == now.clauses.keys().filter(name => is_renumbered(name, was, now))

  (old_parents, new_parents) = (was.parents(), now.parents())
  users = direct_users(now)
  var changed = List<Revision>(), renumbered = List<Name>()
  names = now.clauses.keys()
  for at, name in names {
    invariant changed.map(each => each.name)
      == names[..at].filter(done => is_changed(done, was, now))
    invariant renumbered == names[..at].filter(done => is_renumbered(done, was, now))

    if name is :definitions { continue }
    earlier = was.clauses.get(name) else continue
    clause = now.clauses[name]
    (from, to) = (old_parents.get(name), new_parents.get(name))
    prove if from is some(parent) { was.is_inside(name, parent) }
    prove if to is some(parent) { now.is_inside(name, parent) }
    prove has_moved(name, was, now) == (from != to)
    moved: Move? = if from != to { Move { from, to } } else { none }
    if moved is not none or not reads_the_same(earlier, clause) {
      changed.push(Revision { name, moved, used_by: clauses_using(name, users, now) })
    } else if earlier.number != clause.number {
      renumbered.push(name)
    }
  }

  Differences {
    limits: limit_changes(was.limits(), now.limits()),
    removed: only_in(was, now),
    changed,
    added: only_in(now, was),
    renumbered,
  }
}

spec fn is_only_in(name: Name, whole: Contract, other: Contract) -> Bool {
  name is not :definitions and whole.clauses.has(name) and not other.clauses.has(name)
}

spec fn has_moved(name: Name, was: Contract, now: Contract) -> Bool {
  any parent: Name { was.is_inside(name, parent) != now.is_inside(name, parent) }
}

spec fn is_changed(name: Name, was: Contract, now: Contract) -> Bool {
  name is not :definitions
    and was.clauses.get(name) is some(a)
    and now.clauses.get(name) is some(b)
    and (has_moved(name, was, now) or not reads_the_same(a, b))
}

spec fn is_renumbered(name: Name, was: Contract, now: Contract) -> Bool {
  name is not :definitions
    and was.clauses.get(name) is some(a)
    and now.clauses.get(name) is some(b)
    and a.number != b.number
    and not is_changed(name, was, now)
}

fn only_in(whole: Contract, other: Contract) -> List<Name> {
  claim result == whole.clauses.keys().filter(name => is_only_in(name, whole, other))

  whole.clauses.keys().filter(name => name is not :definitions and not other.clauses.has(name))
}

spec fn differ_only_in_amounts(a: [Span], b: [Span]) -> Bool {
  a.size == b.size and every at in 0..a.size {
    a[at] == b[at]
      or a[at] is :limit(first)
        and b[at] is :limit(second)
        and is_same_label(first.label, second.label)
  }
}

// Each clause that the first wording refers to, and each limit that it states, is in the second.
spec fn has_marks_within(a: [Span], b: [Span]) -> Bool {
  every span in a {
    match span {
      :reference(_) => b.has(span)
      :limit(limit) => any other in b {
        other is :limit(found) and is_same_label(found.label, limit.label)
      }
      else => true
    }
  }
}

fn reads_the_same(a: Clause, b: Clause) -> Bool {
  // Nobody is told of a change because of a clause's number, or a limit's amount.
  claim if a.heading == b.heading
      and (a.number.size == 1) == (b.number.size == 1)
      and differ_only_in_amounts(a.spans, b.spans) {
    result
  }

  // A reference or a limit can't come or go unnoticed, whatever it prints.
  claim if result {
    has_marks_within(a.spans, b.spans) and has_marks_within(b.spans, a.spans)
  }

  a.printed_heading() == b.printed_heading() and symbols(a.spans) == symbols(b.spans)
}

// Wording is compared by these and not by its spans, since the same words may be typed in one
// policy and filled in from a detail in the other.
type Symbol = printed(u8) | paragraph_break | reference(Name) | limit(key: Text)

fn symbols(spans: [Span]) -> List<Symbol> {
  spans.flat_map(span => match span {
    :words(words) => spelled(words)
    :term(_, shown) => spelled("\"{shown}\"")
    :paragraph_break => [:paragraph_break]
    :reference(name) => [:reference(name)]
    :limit(limit) => [:limit(limits.key(limit.label))]
  })
}

fn spelled(words: Str) -> List<Symbol> { words.bytes.map(byte => Symbol.printed(byte)) }

// The clauses and definitions that mark each term.
type Users = Map<Name, List<Name>>

fn direct_users(whole: Contract) -> Users {
  var users: Users = Map()
  for name, clause in whole.clauses {
    for span in clause.spans {
      if span is :term(term, _) { users.get_or_insert(term, []).push(name) }
    }
  }

  users
}

// Goes through other definitions, but doesn't list them.
fn clauses_using(term: Name, users: Users, whole: Contract) -> List<Number> {
  if term is not :term(_) { return [] }

  reached = graph.reachable([term], name => users.get(name) else [])
  whole.clauses.filter_map((name, clause) => {
    if name is :clause(_) and reached.has(name) { clause.number } else { none }
  })
}

// Each limit in one summary is either among the changes, or has the same amount in the other.
spec fn are_covered(summary: [StatedLimit], other: [StatedLimit], changes: [LimitChange]) -> Bool {
  every stated in summary {
    gives(other, stated.limit.label, stated.limit.amount)
      or any each in changes { is_same_label(each.label, stated.limit.label) }
  }
}

spec fn are_limit_changes(changes: [LimitChange], was: [StatedLimit], now: [StatedLimit]) -> Bool {
  (every at, each in changes {
    every earlier in changes[..at] { not is_same_label(earlier.label, each.label) }
  })
    and (every each in changes {
      gives(was, each.label, each.was) and gives(now, each.label, each.now)
    })
    and are_covered(was, now, changes)
    and are_covered(now, was, changes)
}

fn limit_changes(was: [StatedLimit], now: [StatedLimit]) -> List<LimitChange> {
  proved require limits.has_one_amount_each(was) and limits.has_one_amount_each(now)
  claim are_limit_changes(result, was, now)

  (old_limits, new_limits) = (limits.gather(was).by_key, limits.gather(now).by_key)
  keys = new_limits.keys() + old_limits.keys().filter(key => not new_limits.has(key))
  prove keys.all_distinct(key => key)
  var changes = List<LimitChange>()
  for at, key in keys {
    invariant changes.all_distinct(each => limits.key(each.label))
    invariant every each in changes {
      keys[..at].has(limits.key(each.label))
        and each.was == old_limits.get(limits.key(each.label))?.amount
        and each.now == new_limits.get(limits.key(each.label))?.amount
    }

    invariant every done in keys[..at] {
      old_limits.get(done)?.amount == new_limits.get(done)?.amount
        or any each in changes { limits.key(each.label) == done }
    }

    (earlier, later) = (old_limits.get(key), new_limits.get(key))
    if earlier?.amount == later?.amount { continue }
    label = (later else earlier else panic("each key is from one of the summaries")).label
    changes.push(LimitChange { label, was: earlier?.amount, now: later?.amount })
  }

  prove every stated in was { keys.has(limits.key(stated.limit.label)) }
  prove every stated in now { keys.has(limits.key(stated.limit.label)) }
  prove every stated in was {
    old_limits.get(limits.key(stated.limit.label))?.amount == stated.limit.amount
  }

  prove every stated in now {
    new_limits.get(limits.key(stated.limit.label))?.amount == stated.limit.amount
  }

  prove are_covered(was, now, changes)
  prove are_covered(now, was, changes)
  changes
}
