// The words of a clause or a definition, with their marks for references, terms, facts and limits.
import ./limits { Limit }
import ./money { Money, Percent }
import ./outline { Place }

// What a reference or a marked term points to. It stays the same however clauses are renumbered.
pub type Name =
  | clause(Text)
  | term(Text)
  | definitions  // The section that each policy's definitions are gathered in.

pub fn term_name(term: Str) -> Name { :term(outline.visible_key(term)) }

pub fn Name.show(self) -> Text {
  match self {
    :clause(id) => "clause '{id}'"
    :term(term) => "term '{term}'"
    :definitions => "the definitions"
  }
}

// A part of the wording as it stands in the library.
pub type Piece =
  | fixed(Span)
  | citation(Text)  // This may have the number of a clause in some other document, such as a law.
  | fact(name: Text, is_number: Bool)
  | amount(Amount)
  | limit(label: Text, Amount)

pub type Amount = exactly(Money) | share(percent: Percent, fact: Text)

// A part of the wording as it stands in one home's policy.
pub type Span =
  | words(Text)
  | paragraph_break
  | reference(Name)
  | term(Name, shown: Text)
  | limit(Limit)

pub fn Span.target(self) -> Name? {
  // The claims on a contract rely on this to find every reference and marked term.
  claim if self is :reference(name) | :term(name, _) { result == name } else { result is none }

  match self {
    :reference(name) | :term(name, _) => name
    :words(_) | :paragraph_break | :limit(_) => none
  }
}

pub fn Piece.target(self) -> Name? {
  if self is :fixed(span) { span.target() } else { none }
}

// Wording that stays or goes as a whole.
pub data Passage { paragraph: Int, kind: PassageKind, pieces: List<Piece> }
  where not pieces.is_empty()

pub type PassageKind =
  | bar_lines       // The | lines that adjoin in a paragraph.
  | pointer(Place)  // One ? line.

// The passages in order, with one space or one paragraph break between each and the next.
pub spec fn run_together(passages: [Passage]) -> [Piece] {
  claim result.is_empty() == passages.is_empty()
  claim every passage in passages {
    every piece in passage.pieces { result.has(piece) }
  }

  last = passages.last() else return []
  earlier = passages[..passages.size - 1]
  previous = earlier.last() else return last.pieces
  gap: Span = if previous.paragraph != last.paragraph { :paragraph_break } else { :words(" ") }
  run_together(earlier) + [:fixed(gap)] + last.pieces
}

pub fn join(take passages: List<Passage>) -> List<Piece> {
  claim result == run_together(old passages)

  var pieces = List<Piece>(), paragraph: Int? = none
  for at, passage in take passages {
    invariant paragraph == (old passages)[..at].last()?.paragraph

    if paragraph is some(previous) {
      pieces.push(
        :fixed(if previous == passage.paragraph { :words(" ") } else { :paragraph_break })
      )
    }

    paragraph = passage.paragraph
    pieces.append(passage.pieces)
  }

  pieces
}
