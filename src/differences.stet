// Works out how a home's new contract differs from its old one.
import unicode
import ./contract { Clause, Contract }
import ./wording { Name, Span }

// Those that are removed are in the old contract's order, and the others in the new one's.
pub data Differences {
  removed: List<Name>,
  changed: List<Name>,
  added: List<Name>,
  renumbered: List<Name>,
}

pub fn find(was: Contract, now: Contract) -> Differences {
  (old_parents, new_parents) = (was.parents(), now.parents())
  var changed = List<Name>(), renumbered = List<Name>()
  for name, clause in now.clauses {
    if name is :definitions { continue }
    earlier = was.clauses.get(name) else continue
    if old_parents.get(name) != new_parents.get(name) or not reads_the_same(earlier, clause) {
      changed.push(name)
    } else if earlier.number != clause.number {
      renumbered.push(name)
    }
  }

  Differences { removed: only_in(was, now), changed, added: only_in(now, was), renumbered }
}

fn only_in(whole: Contract, other: Contract) -> List<Name> {
  whole.clauses.keys().filter(name => name is not :definitions and not other.clauses.has(name))
}

fn reads_the_same(a: Clause, b: Clause) -> Bool {
  a.printed_heading() == b.printed_heading() and symbols(a.spans) == symbols(b.spans)
}

// Wording is compared by these and not by its spans, since the same words may be typed in one
// policy and filled in from a detail in the other.
type Symbol = printed(u8) | paragraph_break | reference(Name) | limit(key: Text)

fn symbols(spans: [Span]) -> List<Symbol> {
  spans.flat_map(span => match span {
    :words(words) => spelled(words)
    :term(_, shown) => spelled("\"{shown}\"")
    :paragraph_break => [:paragraph_break]
    :reference(name) => [:reference(name)]
    :limit(limit) => [:limit(unicode.name_key(limit.label))]
  })
}

fn spelled(words: Str) -> List<Symbol> { words.bytes.map(byte => Symbol.printed(byte)) }
