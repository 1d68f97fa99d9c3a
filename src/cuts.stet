// Checks wording where ? lines are left out. The library was checked with all of its lines in
// place, but leaving one out brings other words together, such as "500 U.S." and "dollars".
import ./unmarked { Fault }
import ./wording { Passage, Piece }

// Returns what `unmarked.find_fault` would say of the passages that stay. This runs for every
// home, so it reads only the words around each cut.
pub fn find_fault(passages: [Passage], stays: fn(Passage) -> Bool) -> Fault? {
  var excerpts = List<Passage>()
  for paragraph in passages.chunks_by(passage => passage.paragraph) {
    if paragraph.all(passage => stays(passage)) { continue }
    for run in paragraph.split_where(passage => not stays(passage)) {
      first = run.first() else continue
      pieces = without_middle(wording.join(run))
      excerpts.push(Passage { paragraph: first.paragraph, kind: :bar_lines, pieces })
    }
  }

  unmarked.find_fault(wording.join(excerpts))
}

// What's between two barriers reads the same wherever it is, so it needs no second look.
fn without_middle(pieces: [Piece]) -> List<Piece> {
  (some(opening), some(ending)) =
    (to_first_barrier(pieces), from_last_barrier(pieces)) else return pieces
  opening + [:fixed(:paragraph_break)] + ending
}

fn to_first_barrier(pieces: [Piece]) -> List<Piece>? {
  for at, piece in pieces {
    :fixed(:words(text)) = piece else continue
    words = text.split(' ').list()
    barrier = words.find_where(word => unmarked.is_barrier(word)) else continue
    return pieces[..at] + [:fixed(:words(words[..=barrier].join(" ")))]
  }

  none
}

fn from_last_barrier(pieces: [Piece]) -> List<Piece>? {
  for at, piece in reverse pieces {
    :fixed(:words(text)) = piece else continue
    words = text.split(' ').list()
    barrier = words.find_last_where(word => unmarked.is_barrier(word)) else continue
    return [Piece.fixed(:words(words[barrier..].join(" ")))] + pieces[at + 1..]
  }

  none
}
