// Makes one contract from the clauses and terms that are left after the amendments.
import graph
import unicode
import ./facts { Details }
import ./filling { Gap }
import ./limits { StatedLimit }
import ./numbering { Number }
import ./unmarked { Fault }
import ./wording { Name, Piece, Span }

pub data Draft {
  name: Name,
  depth: Size,
  heading: Text,
  pieces: List<Piece>,
  around_cuts: List<Piece> = [],  // The words that meet where ? lines are left out.
}

// Definitions are numbered clauses too.
pub data Clause { number: Number, heading: Text, spans: List<Span> }

pub fn Clause.printed_heading(self) -> Text {
  if @number.size == 1 { unicode.upper(@heading) } else { @heading }
}

// The clauses are in reading order.
pub type Contract { pub readonly clauses: Map<Name, Clause> }
  claim any name, _ in @clauses { name is :clause(_) }
  claim is_self_contained(@clauses)
  claim numbering.are_in_sequence(@clauses.values().map(clause => clause.number))
  claim any order: List<Name> { shows_all_are_used(order, @clauses) }

// Every reference is to one of these clauses, and every marked term is defined among them.
spec fn is_self_contained(clauses: Map<Name, Clause>) -> Bool {
  every _, clause in clauses {
    every span in clause.spans {
      if span.target() is some(name) { clauses.has(name) }
    }
  }
}

// A term needs the section that it's defined in.
spec fn is_used_by(name: Name, user: Name, clauses: Map<Name, Clause>) -> Bool {
  clauses.get(user) is some(clause)
    and ((any span in clause.spans { span.target() == name })
      or name is :definitions and user is :term(_))
}

// Each definition comes after something in the contract that uses it. So it leads back to a clause,
// and terms that only use each other don't count.
spec fn shows_all_are_used(order: [Name], clauses: Map<Name, Clause>) -> Bool {
  (every name, _ in clauses { order.has(name) }) and every at, name in order {
    name is :clause(_) or any earlier in 0..at { is_used_by(name, order[earlier], clauses) }
  }
}

// Whether the clause has this heading and these words, and no others.
pub spec fn Clause.says(self, heading: Text, pieces: [Piece], details: Details) -> Bool {
  @heading == heading and @spans.size == pieces.size and are_filled_as(pieces, @spans, details)
}

spec fn are_filled_as(pieces: [Piece], spans: [Span], details: Details) -> Bool {
  opaque
  spans.size == pieces.size
    and every at in 0..pieces.size { filling.is_filled_as(pieces[at], spans[at], details) }
}

pub type Defect =
  | no_clause
  | dangling(from: Name, to: Name)
  | unfilled(Name, Gap)
  | badly_cut(Name, Fault)

pub data Defective { defects: List<Defect> }

// Every clause is kept. Whatever is kept has its draft's wording and depth, and nothing is added.
pub spec fn Contract.is_assembled_from(self, drafts: [Draft], details: Details) -> Bool {
  (every draft in drafts {
    if @clauses.get(draft.name) is some(clause) {
      clause.says(draft.heading, draft.pieces, details) and clause.number.size == draft.depth + 1
    } else {
      draft.name is not :clause(_)
    }
  })
    and every name, _ in @clauses {
      any draft in drafts { draft.name == name }
    }
}

// The drafts are in reading order. Those of terms that nothing uses are left out.
pub fn assemble(drafts: [Draft], details: Details) -> Contract {
  proved require drafts.all_distinct(draft => draft.name)
  claim if succeeds { result.is_assembled_from(drafts, details) }
  claim if fails defective { not defective.defects.is_empty() }

  if not drafts.any(draft => draft.name is :clause(_)) { fail Defective { defects: [:no_clause] } }

  needs = Map.of(drafts, draft => (draft.name, draft.needs()))
  prove every name, needed in needs {
    any draft in drafts {
      draft.name == name and every other in needed { draft.uses(other) }
    }
  }

  used = used_names(needs)
  kept = drafts.filter(draft => used.has(draft.name))
  numbers = numbering.assign(kept.map(draft => draft.depth))

  var defects = Set<Defect>()
  clauses = write_out(kept, numbers, details, edit defects)
  dangling = find_dangling(clauses)
  if not (defects.is_empty() and dangling.is_empty()) {
    fail Defective { defects: dangling.keys() + defects.keys() }
  }

  prove clauses.values().map(clause => clause.number) == numbers
  prove every name, _ in clauses { used.has(name) }
  prove every draft in kept {
    clauses.get(draft.name) is some(clause) and clause.says(draft.heading, draft.pieces, details)
  }

  prove every draft in drafts {
    if used.has(draft.name) { kept.has(draft) }
  }

  prove every user in used.keys() {
    every name in needs_of(needs, user) { is_used_by(name, user, clauses) }
  } by {
    if drafts.first_where(draft => draft.name == user) is some(draft) {
      prove kept.has(draft)
      prove draft.uses(name)
      uses_carry_over(draft, clauses, details)
    }
  }

  proof keys_are_complete(used)
  prove shows_all_are_used(used.keys(), clauses)
  Contract { clauses }
}

// `assemble` only finds this for itself by a long search.
proof fn keys_are_complete(names: Set<Name>) {
  claim every name: Name {
    if names.has(name) { names.keys().has(name) }
  }
}

spec fn Draft.uses(self, name: Name) -> Bool {
  (any piece in @pieces { piece.target() == name }) or name is :definitions and @name is :term(_)
}

proof fn uses_carry_over(draft: Draft, clauses: Map<Name, Clause>, details: Details) {
  require clauses.get(draft.name) is some(clause)
    and clause.says(draft.heading, draft.pieces, details)
  claim every name: Name { draft.uses(name) == is_used_by(name, draft.name, clauses) }
}

fn Draft.needs(self) -> List<Name> {
  claim every name: Name { result.has(name) == @uses(name) }

  var names = @pieces.filter_map(piece => piece.target())
  if @name is :term(_) { names.push(:definitions) }
  names
}

fn needs_of(needs: Map<Name, List<Name>>, name: Name) -> List<Name> { needs.get(name) else [] }

fn used_names(needs: Map<Name, List<Name>>) -> Set<Name> {
  // Every clause is kept, with all that it needs, however indirectly.
  claim every name, _ in needs {
    if name is :clause(_) { result.has(name) }
  }

  claim every name in result.keys() {
    every needed in needs_of(needs, name) { result.has(needed) }
  }

  // Anything else leads back to a clause, so terms that only use each other are left out.
  claim every at, name in result.keys() {
    name is :clause(_) or any earlier in 0..at { needs_of(needs, result.keys()[earlier]).has(name) }
  }

  graph.reachable(needs.keys().filter(name => name is :clause(_)), name => needs_of(needs, name))
}

fn write_out(
  drafts: [Draft],
  numbers: [Number],
  details: Details,
  edit defects: Set<Defect>,
) -> Map<Name, Clause> {
  proved require drafts.all_distinct(draft => draft.name) and numbers.size == drafts.size
  claim result.size == drafts.size
  claim every at, entry in result.entry_list() {
    entry.key == drafts[at].name and entry.value.number == numbers[at]
  }

  claim if defects.is_empty() {
    every at, entry in result.entry_list() {
      entry.value.says(drafts[at].heading, drafts[at].pieces, details)
    }
  }

  var clauses = Map<Name, Clause>()
  for at, draft in drafts {
    spans = draft.fill(details, edit defects)
    clauses[draft.name] = Clause { number: numbers[at], heading: draft.heading, spans }
  }

  clauses
}

// Goes on past a gap, so that all of a home's defects are reported together.
fn Draft.fill(self, details: Details, edit defects: Set<Defect>) -> List<Span> {
  claim if defects.is_empty() {
    (old defects).is_empty() and are_filled_as(@pieces, result, details)
  }

  var spans = List<Span>()
  for piece in @pieces {
    span = filling.fill(piece, details) catch gap {
      defects.add(:unfilled(@name, gap))
      continue
    }

    spans.push(span)
  }

  // A detail isn't blamed for a sum that the library's own words make.
  if not @around_cuts.is_empty() and unmarked.find_fault(@around_cuts) is some(fault) {
    defects.add(:badly_cut(@name, fault))
  } else if unmarked.find_fact_to_blame(@pieces, details) is some(fact) {
    defects.add(:unfilled(@name, :unmarked_sum(fact)))
  }

  spans
}

fn find_dangling(clauses: Map<Name, Clause>) -> Set<Defect> {
  claim result.is_empty() == is_self_contained(clauses)

  var found = Set<Defect>()
  for name, clause in clauses {
    for span in clause.spans {
      if span.target() is some(target) and not clauses.has(target) {
        found.add(:dangling(name, target))
      }
    }
  }

  found
}

pub fn Contract.number_of(self, name: Name) -> Text? {
  numbering.show((try @clauses.get(name)).number)
}

// Clause 4.2.1 is inside 4.2, and not inside 4.
pub spec fn Contract.is_inside(self, name: Name, parent: Name) -> Bool {
  @clauses.get(name) is some(inner)
    and @clauses.get(parent) is some(outer)
    and inner.number.size == outer.number.size + 1
    and inner.number[..outer.number.size] == outer.number
}

// Gives the clause that each is directly inside. One at the top level has no entry.
pub fn Contract.parents(self) -> Map<Name, Name> {
  claim every name: Name {
    every parent: Name { (result.get(name) == parent) == @is_inside(name, parent) }
  }

  names = @names_by_number()
  var parents = Map<Name, Name>()
  for name, clause in @clauses {
    invariant every done: Name {
      every parent: Name {
        (parents.get(done) == parent) == (not _rest.has(done) and @is_inside(done, parent))
      }
    }

    if names.get(clause.number[..clause.number.size - 1]) is some(parent) { parents[name] = parent }
  }

  parents
}

fn Contract.names_by_number(self) -> Map<Number, Name> {
  claim every name, clause in @clauses { result.get(clause.number) == name }
  claim every number, name in result { @clauses.get(name)?.number == number }

  proof numbers_are_distinct(self)
  var names = Map<Number, Name>()
  for name, clause in @clauses { names[clause.number] = name }
  names
}

proof fn numbers_are_distinct(whole: Contract) {
  claim every a, first in whole.clauses {
    every b, second in whole.clauses { a == b or first.number != second.number }
  }
}

// Lists the limits in the order of the wording.
pub fn Contract.limits(self) -> List<StatedLimit> {
  // The summary has every limit in the wording, with its amount and its clause's number.
  claim every _, clause in @clauses {
    every span in clause.spans {
      if span is :limit(limit) { result.has(StatedLimit { limit, clause: clause.number }) }
    }
  }

  // It has no other.
  claim every stated in result {
    any _, clause in @clauses {
      clause.number == stated.clause and clause.spans.has(:limit(stated.limit))
    }
  }

  var found = List<StatedLimit>()
  for _, clause in @clauses {
    for span in clause.spans {
      if span is :limit(limit) { found.push(StatedLimit { limit, clause: clause.number }) }
    }
  }

  found
}
