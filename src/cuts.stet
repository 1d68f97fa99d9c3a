// Checks wording where ? lines are left out. The library was checked with all of its lines in
// place, but leaving one out brings other words together, such as "500 U.S." and "dollars".
import ./facts { Facts }
import ./outline { Place }
import ./unmarked
import ./wording { Passage, Piece }

// Returns what `wording.check_numbers` would say of the passages that stay. This runs for every
// home, so it reads only the words around each cut.
pub fn find_mistake(
  passages: [Passage],
  stays: fn(Passage) -> Bool,
  declared: Facts,
  place: Place,
) -> Text? {
  var excerpts = List<Passage>()
  for paragraph in passages.chunks_by(passage => passage.paragraph) {
    if paragraph.all(passage => stays(passage)) { continue }
    for run in paragraph.split_where(passage => not stays(passage)) {
      first = run.first() else continue
      pieces = without_middle(wording.join(run))
      excerpts.push(Passage { paragraph: first.paragraph, pieces, pointer: none })
    }
  }

  wording.check_numbers(wording.join(excerpts), declared, place) catch e { return e.message }
  none
}

// What's between two barriers reads the same wherever it is, so it needs no second look.
fn without_middle(pieces: [Piece]) -> List<Piece> {
  (some(opening), some(ending)) =
    (to_first_barrier(pieces), from_last_barrier(pieces)) else return pieces
  opening + [:fixed(:paragraph_break)] + ending
}

fn to_first_barrier(pieces: [Piece]) -> List<Piece>? {
  for at, piece in pieces {
    :fixed(:words(text)) = piece else continue
    words = text.split(' ').list()
    barrier = words.find_where(word => unmarked.is_barrier(word)) else continue
    return pieces[..at] + [:fixed(:words(words[..=barrier].join(" ")))]
  }

  none
}

fn from_last_barrier(pieces: [Piece]) -> List<Piece>? {
  for at, piece in reverse pieces {
    :fixed(:words(text)) = piece else continue
    words = text.split(' ').list()
    barrier = words.find_last_where(word => unmarked.is_barrier(word)) else continue
    return [Piece.fixed(:words(words[barrier..].join(" ")))] + pieces[at + 1..]
  }

  none
}
