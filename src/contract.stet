// Makes one contract from the clauses and terms that are left after the amendments.
import graph
import ./facts { Details }
import ./numbering { Number }
import ./wording { Gap, Limit, Name, Piece, Span }

pub data Draft { name: Name, depth: Size, heading: Text, pieces: List<Piece> }

// Definitions are numbered clauses too.
pub data Clause { number: Number, heading: Text, spans: List<Span> }

// The clauses are in reading order.
pub type Contract { pub readonly clauses: Map<Name, Clause> }
  claim is_self_contained(@clauses)

// Every reference is to one of these clauses, and every marked term is defined among them.
spec fn is_self_contained(clauses: Map<Name, Clause>) -> Bool {
  every _, clause in clauses {
    every span in clause.spans {
      if span.target() is some(name) { clauses.has(name) }
    }
  }
}

pub type Defect = dangling(from: Name, to: Name) | unfilled(Name, Gap)
pub data Defective { defects: List<Defect> }

// The drafts are in reading order. Those of terms that nothing uses are left out.
pub fn assemble(drafts: [Draft], details: Details) -> Contract {
  used = used_names(Map.of(drafts, draft => (draft.name, draft.needs())))
  kept = drafts.filter(draft => used.has(draft.name))
  numbers = numbering.assign(kept.map(draft => draft.depth))

  var clauses = Map<Name, Clause>(), defects = Set<Defect>()
  for at, draft in kept {
    spans = draft.fill(details, edit defects)
    clauses[draft.name] = Clause { number: numbers[at], heading: draft.heading, spans }
  }

  dangling = find_dangling(clauses)
  if not (defects.is_empty() and dangling.is_empty()) {
    fail Defective { defects: dangling.keys() + defects.keys() }
  }

  Contract { clauses }
}

fn Draft.needs(self) -> List<Name> {
  var names = @pieces.filter_map(piece => piece.target())
  if @name is :term(_) { names.push(:definitions) }
  names
}

fn needs_of(needs: Map<Name, List<Name>>, name: Name) -> List<Name> { needs.get(name) else [] }

fn used_names(needs: Map<Name, List<Name>>) -> Set<Name> {
  // Every clause is kept, with all that it needs, however indirectly.
  claim every name, _ in needs {
    if name is :clause(_) { result.has(name) }
  }

  claim every name in result.keys() {
    every needed in needs_of(needs, name) { result.has(needed) }
  }

  // Anything else leads back to a clause, so terms that only use each other are left out.
  claim every at, name in result.keys() {
    name is :clause(_) or any earlier in 0..at { needs_of(needs, result.keys()[earlier]).has(name) }
  }

  graph.reachable(needs.keys().filter(name => name is :clause(_)), name => needs_of(needs, name))
}

// Goes on past a gap, so that all of a home's defects are reported together.
fn Draft.fill(self, details: Details, edit defects: Set<Defect>) -> List<Span> {
  var spans = List<Span>()
  for piece in @pieces {
    span = piece.fill(details) catch gap {
      defects.add(:unfilled(@name, gap))
      continue
    }

    spans.push(span)
  }

  spans
}

fn find_dangling(clauses: Map<Name, Clause>) -> Set<Defect> {
  claim result.is_empty() == is_self_contained(clauses)

  var found = Set<Defect>()
  for name, clause in clauses {
    for span in clause.spans {
      if span.target() is some(target) and not clauses.has(target) {
        found.add(:dangling(name, target))
      }
    }
  }

  found
}

pub fn Contract.number_of(self, name: Name) -> Text? {
  numbering.show((try @clauses.get(name)).number)
}

pub data StatedLimit { limit: Limit, clause: Number }

// Lists the limits in the order of the wording.
pub fn Contract.limits(self) -> List<StatedLimit> {
  // The summary has every limit in the wording, with its amount and its clause's number.
  claim every _, clause in @clauses {
    every span in clause.spans {
      if span is :limit(limit) { result.has(StatedLimit { limit, clause: clause.number }) }
    }
  }

  // It has no other.
  claim every stated in result {
    any _, clause in @clauses {
      clause.number == stated.clause and clause.spans.has(:limit(stated.limit))
    }
  }

  var found = List<StatedLimit>()
  for _, clause in @clauses {
    for span in clause.spans {
      if span is :limit(limit) { found.push(StatedLimit { limit, clause: clause.number }) }
    }
  }

  found
}
