// Works out how a home's new contract differs from its old one.
import graph
import unicode
import ./contract { Clause, Contract, StatedLimit }
import ./money { Money }
import ./numbering { Number }
import ./wording { Limit, Name, Span }

// What's removed or gone is in the old contract's order, and the rest in the new one's.
pub data Differences {
  limits: List<LimitChange>,
  removed: List<Name>,
  changed: List<Revision>,
  added: List<Name>,
  renumbered: List<Name>,
}

pub fn Differences.is_empty(self) -> Bool {
  @limits.is_empty()
    and @removed.is_empty()
    and @changed.is_empty()
    and @added.is_empty()
    and @renumbered.is_empty()
}

// A clause or a definition that's changed.
pub data Revision {
  name: Name,
  moved: Move?,
  used_by: List<Number>,  // For a definition, the new contract's clauses that depend on it.
}

// The old parent and the new one. A clause at the top level has none.
pub data Move { from: Name?, to: Name? }

// An amount is none if that contract doesn't have the limit.
pub data LimitChange { label: Text, was: Money?, now: Money? } where was != now

pub type Direction = raised | lowered | new | gone

pub fn LimitChange.direction(self) -> Direction {
  was = @was else return :new
  now = @now else return :gone
  if now > was { :raised } else { :lowered }
}

pub fn find(was: Contract, now: Contract) -> Differences {
  (old_parents, new_parents) = (was.parents(), now.parents())
  users = direct_users(now)
  var changed = List<Revision>(), renumbered = List<Name>()
  for name, clause in now.clauses {
    if name is :definitions { continue }
    earlier = was.clauses.get(name) else continue
    (from, to) = (old_parents.get(name), new_parents.get(name))
    moved: Move? = if from != to { Move { from, to } } else { none }
    if moved is not none or not reads_the_same(earlier, clause) {
      changed.push(Revision { name, moved, used_by: clauses_using(name, users, now) })
    } else if earlier.number != clause.number {
      renumbered.push(name)
    }
  }

  Differences {
    limits: limit_changes(was.limits(), now.limits()),
    removed: only_in(was, now),
    changed,
    added: only_in(now, was),
    renumbered,
  }
}

fn only_in(whole: Contract, other: Contract) -> List<Name> {
  whole.clauses.keys().filter(name => name is not :definitions and not other.clauses.has(name))
}

fn reads_the_same(a: Clause, b: Clause) -> Bool {
  a.printed_heading() == b.printed_heading() and symbols(a.spans) == symbols(b.spans)
}

// Wording is compared by these and not by its spans, since the same words may be typed in one
// policy and filled in from a detail in the other.
type Symbol = printed(u8) | paragraph_break | reference(Name) | limit(key: Text)

fn symbols(spans: [Span]) -> List<Symbol> {
  spans.flat_map(span => match span {
    :words(words) => spelled(words)
    :term(_, shown) => spelled("\"{shown}\"")
    :paragraph_break => [:paragraph_break]
    :reference(name) => [:reference(name)]
    :limit(limit) => [:limit(unicode.name_key(limit.label))]
  })
}

fn spelled(words: Str) -> List<Symbol> { words.bytes.map(byte => Symbol.printed(byte)) }

// The clauses and definitions that mark each term.
type Users = Map<Name, List<Name>>

fn direct_users(whole: Contract) -> Users {
  var users: Users = Map()
  for name, clause in whole.clauses {
    for span in clause.spans {
      if span is :term(term, _) { users.get_or_insert(term, []).push(name) }
    }
  }

  users
}

// Goes through other definitions, but doesn't list them.
fn clauses_using(term: Name, users: Users, whole: Contract) -> List<Number> {
  if term is not :term(_) { return [] }

  reached = graph.reachable([term], name => users.get(name) else [])
  whole.clauses.filter_map((name, clause) => {
    if name is :clause(_) and reached.has(name) { clause.number } else { none }
  })
}

fn limit_changes(was: [StatedLimit], now: [StatedLimit]) -> List<LimitChange> {
  (old_limits, new_limits) = (by_label(was), by_label(now))
  var changes = List<LimitChange>()
  for key, limit in new_limits {
    earlier = old_limits.get(key)?.amount
    if earlier != limit.amount {
      changes.push(LimitChange { label: limit.label, was: earlier, now: limit.amount })
    }
  }

  for key, limit in old_limits {
    if not new_limits.has(key) {
      changes.push(LimitChange { label: limit.label, was: limit.amount, now: none })
    }
  }

  changes
}

// A policy gives each limit one amount, so its first statement stands for them all.
fn by_label(limits: [StatedLimit]) -> Map<Text, Limit> {
  var first_stated = Map<Text, Limit>()
  for stated in limits {
    key = unicode.name_key(stated.limit.label)
    if not first_stated.has(key) { first_stated[key] = stated.limit }
  }

  first_stated
}
