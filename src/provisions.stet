// Arranges every clause and term that any form adds in one order, which all policies follow. So a
// clause that was added after another keeps its position even in a policy that lacks the other.
import unicode
import ./forms { Change, Position }
import ./wording { Name }

// A clause or a term, with all that the library's forms do to it.
pub data Provision {
  name: Name,
  origin: Text,           // The form that adds it.
  changes: List<Change>,  // At most one for each form, beginning with the origin's.
  parent: Size?,          // The index of the clause that it's inside, which comes earlier.
}

// Each provision is a clause or a term with a name of its own. Its changes are all to that name,
// and no form has two. Only a clause has a parent, which is an earlier clause.
pub spec fn are_arranged(all: [Provision]) -> Bool {
  all.all_distinct(provision => provision.name) and every at, provision in all {
    provision.name is not :definitions
      and provision.changes.all(change => change.target == provision.name)
      and provision.changes.all(a => provision.changes.all(b => a.form != b.form or a == b))
      and if provision.parent is some(up) {
        provision.name is :clause(_) and up < at and all[up].name is :clause(_)
      }
  }
}

// Returns the clauses in reading order, and then the terms in alphabetical order.
pub fn arrange(changes: [Change]) -> List<Provision> {
  claim if succeeds { are_arranged(result) }

  var index = Index {}
  for change in changes {
    if change.action is :add(_, position) { index.add(change, position) }
  }

  for change in changes { index.check_names(change) }
  for change in changes {
    if change.action is not :add(_, _) { index.amend(change) }
  }

  var arranged = List<Provision>()
  index.lay_out(:top, none, edit arranged)
  clause_count = arranged.size
  index.lay_out(:under(:definitions), none, edit arranged)
  arranged[clause_count..].sort_by(term => alphabetical_key(term.name))

  placed = checked_names(arranged)
  if changes.first_where(change => not placed.has(change.target)) is some(lost) {
    fail lost.place.mistake("{lost.target.show()} is placed by clauses that go round in a circle")
  }

  arranged
}

// The proofs about every policy rest on this, so it's checked once for each library.
fn checked_names(arranged: [Provision]) -> Set<Name> {
  claim are_arranged(arranged)

  var names = Set<Name>()
  for at, provision in arranged {
    if provision.name is :definitions or not names.add(provision.name) {
      panic("each clause and term is added once, at one position")
    }

    changes = provision.changes
    if changes.any(change => change.target != provision.name) {
      panic("each change is filed under its own clause or term")
    }

    if changes.any(a => changes.any(b => a.form == b.form and a != b)) {
      panic("a form changes each clause and term at most once")
    }

    if provision.parent is some(up)
        and not (provision.name is :clause(_) and up < at and arranged[up].name is :clause(_)) {
      panic("a subclause is inside an earlier clause")
    }
  }

  names
}

// An accented letter is filed with the plain one, and the accent only settles a tie.
fn alphabetical_key(name: Name) -> (Text, Text) {
  :term(term) = name else panic("only terms are put under the definitions")
  accented = unicode.nfd(term)
  plain = unicode.split_where(accented, char => unicode.category(char) is :nonspacing_mark).join("")
  (plain, accented)
}

type Index {
  changes_to: Map<Name, List<Change>> = Map(),
  names_at: Map<Position, List<Name>> = Map(),
}

fn Index.add(edit self, change: Change, position: Position) {
  if @changes_to.get(change.target) is some(earlier) {
    fail change.place.mistake("{change.target.show()} is already at {earlier[0].place}")
  }

  @changes_to[change.target] = [change]
  @names_at.get_or_insert(position, []).push(change.target)
}

fn Index.check_names(self, change: Change) {
  var names: List<Name> = [change.target]
  if change.action is :add(_, position) and position.anchor() is some(anchor) { names.push(anchor) }
  if change.wording() is some(text) {
    names.append(wording.join(text.passages).filter_map(piece => piece.target()))
  }

  if names.first_where(name => name != :definitions and not @changes_to.has(name))
      is some(unknown) {
    fail change.place.mistake("the library has no {unknown.show()}")
  }
}

fn Index.amend(edit self, change: Change) {
  edit changes = @changes_to.get(change.target) else panic("the names have been checked")
  if changes.first_where(other => other.form == change.form) is some(other) {
    fail change.place.mistake("{change.form} also changes {change.target.show()} at {other.place}")
  }

  changes.push(change)
}

fn Index.lay_out(self, position: Position, parent: Size?, edit arranged: List<Provision>) {
  names = @names_at.get(position) else return
  for name in names {
    @lay_out(:before(name), parent, edit arranged)

    own_index = arranged.size
    changes = @changes_to.get(name) else panic("a name gets its position as it's added")
    arranged.push(Provision { name, origin: changes[0].form, changes, parent })
    @lay_out(:under(name), own_index, edit arranged)
    @lay_out(:inside(name), own_index, edit arranged)

    @lay_out(:after(name), parent, edit arranged)
  }
}
