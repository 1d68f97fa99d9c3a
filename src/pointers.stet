// Decides which ? lines a policy keeps, and leaves out the others.
import ./amending { Decision, is_left }
import ./outline { Place }
import ./unmarked
import ./wording { Name, Passage, Piece }

// A ? line stays while any clause that it refers to is left.
pub fn stays(passage: Passage, decisions: Map<Name, Decision>, emptied: Set<Name>) -> Bool {
  passage.kind is :bar_lines or passage.pieces.any(piece => {
    piece.target() is some(name) and name is :clause(_) and is_left(name, decisions, emptied)
  })
}

pub spec fn staying(
  passages: [Passage],
  decisions: Map<Name, Decision>,
  emptied: Set<Name>,
) -> [Passage] {
  passages.filter(passage => stays(passage, decisions, emptied))
}

// Some wording, once its ? lines have been decided.
pub data Cut {
  pieces: List<Piece>,   // All that stays.
  left_out: Set<Place>,  // The ? lines that don't, in order.
  around: List<Piece>,   // The words on either side of those.
}

pub fn cut(passages: [Passage], decisions: Map<Name, Decision>, emptied: Set<Name>) -> Cut {
  claim result.pieces == wording.run_together(staying(passages, decisions, emptied))

  var kept = List<Passage>(), left_out = Set<Place>()
  for at, passage in passages {
    invariant kept == staying(passages[..at], decisions, emptied)

    if passage.kind is :pointer(place) and not stays(passage, decisions, emptied) {
      left_out.add(place)
    } else {
      kept.push(passage)
    }
  }

  around: List<Piece> = if left_out.is_empty() { [] } else { words_around(left_out, passages) }
  Cut { pieces: wording.join(kept), left_out, around }
}

fn is_among(passage: Passage, lines: Set<Place>) -> Bool {
  passage.kind is :pointer(place) and lines.has(place)
}

// The library was searched for unmarked numbers with all of its lines in place, but leaving one out
// brings other words together, such as "500 U.S." and "dollars". `unmarked.find_fault` says the
// same of this excerpt as of all that stays, which would be too slow to search for every home.
fn words_around(left_out: Set<Place>, passages: [Passage]) -> List<Piece> {
  var excerpts = List<Passage>()
  for paragraph in passages.chunks_by(passage => passage.paragraph) {
    if not paragraph.any(passage => is_among(passage, left_out)) { continue }
    for run in paragraph.split_where(passage => is_among(passage, left_out)) {
      first = run.first() else continue
      pieces = without_middle(wording.join(run))
      excerpts.push(Passage { paragraph: first.paragraph, kind: :bar_lines, pieces })
    }
  }

  wording.join(excerpts)
}

// What's between two barriers reads the same wherever it is, so it needs no second look.
fn without_middle(pieces: [Piece]) -> List<Piece> {
  (some(opening), some(ending)) =
    (to_first_barrier(pieces), from_last_barrier(pieces)) else return pieces

  // No search reads across a paragraph break, so the two ends can't be taken for neighbors.
  opening + [:fixed(:paragraph_break)] + ending
}

fn to_first_barrier(pieces: [Piece]) -> List<Piece>? {
  for at, piece in pieces {
    :fixed(:words(text)) = piece else continue
    words = text.split(' ').list()
    barrier = words.find_where(word => unmarked.is_barrier(word)) else continue
    return pieces[..at] + [:fixed(:words(words[..=barrier].join(" ")))]
  }

  none
}

fn from_last_barrier(pieces: [Piece]) -> List<Piece>? {
  for at, piece in reverse pieces {
    :fixed(:words(text)) = piece else continue
    words = text.split(' ').list()
    barrier = words.find_last_where(word => unmarked.is_barrier(word)) else continue
    return [Piece.fixed(:words(words[barrier..].join(" ")))] + pieces[at + 1..]
  }

  none
}
