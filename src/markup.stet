// Reads lines of wording, and the marks in them.
import ./facts { Facts }
import ./money
import ./outline { Line, Place }
import ./sentences
import ./unmarked
import ./wording { Amount, Passage, PassageKind, Piece }

// Reads lines of wording. A bar by itself ends a paragraph, and wording that can't be seen is the
// same as none.
pub fn read(lines: [Line], declared: Facts) -> List<Passage> {
  // These come first, so that a mark which runs into a ? line is reported there.
  for line in lines {
    if line.is_pointer() { check_pointer(line, declared) }
  }

  var passages = List<Passage>()
  for number, paragraph in lines.split_where(line => line.text == "|") {
    passages.append(read_paragraph(paragraph, number, declared))
  }

  if passages.all(passage => passage.kind is :pointer(_) or passage.pieces.all(is_blank)) {
    passages.retain(passage => passage.kind is :pointer(_))
  }

  passages
}

fn check_pointer(line: Line, declared: Facts) {
  if not read_pieces([line], declared).any(piece => piece is :fixed(:reference(_))) {
    fail line.place.mistake(`a line that begins with ? needs a {ref NAME}`)
  }
}

fn is_blank(piece: Piece) -> Bool {
  match piece {
    :fixed(:words(text)) | :citation(text) => outline.visible(text).is_blank()
    else => false
  }
}

const openers = ascii_set("[\{")

fn read_paragraph(lines: [Line], paragraph: Int, declared: Facts) -> List<Passage> {
  first = lines.first() else return []
  runs = lines.chunks_by(line => passage_kind(line))
  passages = runs.map(run => Passage {
    paragraph,
    kind: passage_kind(run[0]),
    pieces: read_pieces(run, declared),
  })

  if unmarked.find_fault(wording.join(passages)) is some(fault) {
    fail first.place.mistake(fault.message)
  }

  sentences.check(lines)
  passages
}

fn passage_kind(line: Line) -> PassageKind {
  if line.is_pointer() { :pointer(line.place) } else { :bar_lines }
}

fn read_pieces(lines: [Line], declared: Facts) -> List<Piece> {
  place = lines[0].place
  text = lines.map(line => line.text[1..].trim()).join(" ")
  var pieces = List<Piece>()
  var rest: Str = text
  while not rest.is_empty() {
    start = rest.find_in(openers) else rest.size
    if start > 0 {
      pieces.push(:fixed(:words(read_words(rest[..start], place))))
      rest = rest[start..]
      continue
    }

    is_term = rest[0] == '['
    (mark, some(after)) = rest[1..].cut(if is_term { ']' } else { '}' })
      else fail place.mistake("a {rest[..1]} isn't closed")
    piece = if is_term { read_term(mark, place) } else { read_mark(mark, declared, place) }
    if piece is :limit(_, _) | :fixed(:reference(_)) and could_extend_number(after) {
      fail place.mistake("what follows \{{mark}} could be read as part of its number")
    }

    pieces.push(piece)
    rest = after
  }

  pieces
}

// Whether this text might change the number before it, as ",000" would a limit or ".2" a reference.
fn could_extend_number(text: Str) -> Bool {
  end = text.find_in(openers).map(opener => opener + 1) else text.size
  seen = outline.visible(text[..end])
  next = seen.trim_prefix(".").trim_prefix(",").get(0) else return false
  next.is_digit() or next.is_letter() or next == '{'
}

// Accepts text that has no marks, and nothing that should have been marked.
pub fn read_plain(text: Str, place: Place) -> Text {
  if unmarked.find_fault_in_phrase(text) is some(fault) { fail place.mistake(fault.message) }
  read_words(text, place)
}

fn read_words(text: Str, place: Place) -> Text {
  for char in text.chars {
    if char is '[' | ']' | '{' | '}' { fail place.mistake("a {char} is out of place") }
  }

  if unmarked.has_double_quote(text) {
    fail place.mistake("write a defined term as [term], and quote anything else with ' marks")
  }

  text
}

// Reads a heading, a title, a term or a label.
pub fn read_phrase(text: Str, what: Str, place: Place) -> Text {
  if outline.visible(text).is_blank() { fail place.mistake("the {what} is missing") }
  read_plain(text.trim(), place)
}

// The mark is a term, or else the words to show and then the term, as in "thieves|thief".
fn read_term(mark: Str, place: Place) -> Piece {
  (shown, term) = mark.cut('|')
  name = wording.term_name(read_phrase(term else shown, "term", place))
  :fixed(:term(name, read_phrase(shown, "term", place)))
}

fn read_mark(mark: Str, declared: Facts, place: Place) -> Piece {
  match mark.trim().cut(' ') {
    ("ref", some(id)) => :fixed(:reference(:clause(outline.read_name(id, place))))
    ("cite", some(citation)) => :citation(read_words(citation, place))
    ("amount", some(amount)) => :amount(read_amount(amount, declared, place))
    ("limit", some(limit)) => {
      (typed, some(amount)) =
        limit.cut_last(':') else fail place.mistake(`write a limit as {limit LABEL: AMOUNT}`)

      // Two labels that look the same have to name the same limit.
      label = outline.single_spaced(outline.visible(typed))
      :limit(read_phrase(label, "label", place), read_amount(amount.trim(), declared, place))
    }
    ("fact", some(fact)) => {
      kind = facts.kind_of(declared, fact, place)
      if kind is :money {
        fail place.mistake("'{fact}' is money, so mark it as a limit or an amount")
      }

      :fact(fact, kind is :number)
    }
    else => fail place.mistake("\{{mark}} isn't a mark: expected ref, cite, limit, amount or fact")
  }
}

fn read_amount(text: Str, declared: Facts, place: Place) -> Amount {
  amount = parse_amount(text)
    else fail place.mistake("'{text}' isn't an amount: expected $500, FACT or 10% of FACT")
  if amount is :share(_, fact) and facts.kind_of(declared, fact, place) is not :money {
    fail place.mistake("'{fact}' isn't money")
  }

  amount
}

fn parse_amount(text: Str) -> Amount? {
  if text.starts_with("$") { return :exactly(try money.read(text)) }
  match text.words().list() {
    [fact] => :share(100, fact)
    [percent, "of", fact] => :share(try money.read_percent(percent), fact)
    else => none
  }
}
