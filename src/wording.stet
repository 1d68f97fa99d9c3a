// The words of a clause or a definition, with their marks for references, terms, facts and limits.
import unicode
import ./facts { Details, Facts }
import ./limits { Limit }
import ./money { Money, Percent }
import ./outline { Line, Place }
import ./unmarked

// What a reference or a marked term points to. It stays the same however clauses are renumbered.
pub type Name =
  | clause(Text)
  | term(Text)
  | definitions  // The section that each policy's definitions are gathered in.

pub fn term_name(term: Str) -> Name { :term(outline.visible_key(term)) }

pub fn Name.show(self) -> Text {
  match self {
    :clause(id) => "clause '{id}'"
    :term(term) => "term '{term}'"
    :definitions => "the definitions"
  }
}

// A part of the wording as it stands in the library.
pub type Piece =
  | fixed(Span)
  | citation(Text)  // This may have the number of a clause in some other document, such as a law.
  | fact(name: Text, is_number: Bool)
  | amount(Amount)
  | limit(label: Text, Amount)

pub type Amount = exactly(Money) | share(percent: Percent, fact: Text)

// A part of the wording as it stands in one home's policy.
pub type Span =
  | words(Text)
  | paragraph_break
  | reference(Name)
  | term(Name, shown: Text)
  | limit(Limit)

pub fn Span.target(self) -> Name? {
  // The claims on a contract rely on this to find every reference and marked term.
  claim if self is :reference(name) | :term(name, _) { result == name } else { result is none }

  match self {
    :reference(name) | :term(name, _) => name
    :words(_) | :paragraph_break | :limit(_) => none
  }
}

pub fn Piece.target(self) -> Name? {
  if self is :fixed(span) { span.target() } else { none }
}

// Wording that stays or goes as a whole: one ? line, or the | lines that adjoin in a paragraph.
pub data Passage {
  paragraph: Int,
  pieces: List<Piece>,
  pointer: Place?,  // Where it is, if it's a ? line.
} where not pieces.is_empty()

// Reads lines of wording. A bar by itself ends a paragraph, and wording that can't be seen is the
// same as none.
pub fn read(lines: [Line], declared: Facts) -> List<Passage> {
  // These come first, so that a mark which runs into a ? line is reported there.
  for line in lines {
    if line.is_pointer() { check_pointer(line, declared) }
  }

  var passages = List<Passage>()
  for number, paragraph in lines.split_where(line => line.text == "|") {
    passages.append(read_paragraph(paragraph, number, declared))
  }

  if passages.all(passage => passage.pointer is not none or passage.is_blank()) {
    passages.retain(passage => passage.pointer is not none)
  }

  passages
}

fn check_pointer(line: Line, declared: Facts) {
  if not read_pieces([line], declared).any(piece => piece is :fixed(:reference(_))) {
    fail line.place.mistake(`a line that begins with ? needs a {ref NAME}`)
  }
}

// The passages in order, with one space or one paragraph break between each and the next.
pub spec fn run_together(passages: [Passage]) -> [Piece] {
  claim result.is_empty() == passages.is_empty()
  claim every passage in passages {
    every piece in passage.pieces { result.has(piece) }
  }

  last = passages.last() else return []
  earlier = passages[..passages.size - 1]
  previous = earlier.last() else return last.pieces
  gap: Span = if previous.paragraph != last.paragraph { :paragraph_break } else { :words(" ") }
  run_together(earlier) + [:fixed(gap)] + last.pieces
}

pub fn join(take passages: List<Passage>) -> List<Piece> {
  claim result == run_together(old passages)

  var pieces = List<Piece>(), paragraph: Int? = none
  for at, passage in take passages {
    invariant paragraph == (old passages)[..at].last()?.paragraph

    if paragraph is some(previous) {
      pieces.push(
        :fixed(if previous == passage.paragraph { :words(" ") } else { :paragraph_break })
      )
    }

    paragraph = passage.paragraph
    pieces.append(passage.pieces)
  }

  pieces
}

fn Passage.is_blank(self) -> Bool { @pieces.all(piece => piece.is_blank()) }

fn Piece.is_blank(self) -> Bool {
  match self {
    :fixed(:words(text)) | :citation(text) => outline.visible(text).is_blank()
    else => false
  }
}

const openers = ascii_set("[\{")

fn read_paragraph(lines: [Line], paragraph: Int, declared: Facts) -> List<Passage> {
  first = lines.first() else return []
  runs = lines.chunks_by(line => pointer_place(line))
  passages = runs.map(run => Passage {
    paragraph,
    pieces: read_pieces(run, declared),
    pointer: pointer_place(run[0]),
  })

  if unmarked.find_fault(join(passages)) is some(fault) { fail first.place.mistake(fault.message) }
  check_sentences(lines)
  passages
}

// Refuses a paragraph in which leaving out a ? line would leave part of a sentence behind.
fn check_sentences(paragraph: [Line]) {
  lines = paragraph.filter(line => not visible_words(line).is_empty())
  for at in 1..lines.size {
    (earlier, later) = (lines[at - 1], lines[at])
    if ends_sentence(visible_words(earlier)) { continue }
    if earlier.is_pointer() {
      fail earlier.place.mistake(
        "a ? line may be left out, so it has to end a sentence or its paragraph"
      )
    }

    if later.is_pointer() {
      fail later.place.mistake(
        "a ? line may be left out, so the line before it has to end a sentence"
      )
    }
  }
}

fn visible_words(line: Line) -> Text { outline.visible(line.text[1..]).trim() }

fn ends_sentence(words: Str) -> Bool {
  (inside, _) = unicode.split_suffix_where(words, char => char is ')' | '\'' | '’')
  inside.bytes.last() is some('.' | '!' | '?')
}

fn pointer_place(line: Line) -> Place? {
  if line.is_pointer() { line.place } else { none }
}

fn read_pieces(lines: [Line], declared: Facts) -> List<Piece> {
  place = lines[0].place
  text = lines.map(line => line.text[1..].trim()).join(" ")
  var pieces = List<Piece>()
  var rest: Str = text
  while not rest.is_empty() {
    start = rest.find_in(openers) else rest.size
    if start > 0 {
      pieces.push(:fixed(:words(read_words(rest[..start], place))))
      rest = rest[start..]
      continue
    }

    is_term = rest[0] == '['
    (mark, some(after)) = rest[1..].cut(if is_term { ']' } else { '}' })
      else fail place.mistake("a {rest[..1]} isn't closed")
    piece = if is_term { read_term(mark, place) } else { read_mark(mark, declared, place) }
    if piece is :limit(_, _) | :fixed(:reference(_)) and could_extend_number(after) {
      fail place.mistake("what follows \{{mark}} could be read as part of its number")
    }

    pieces.push(piece)
    rest = after
  }

  pieces
}

// Whether this text might change the number before it, as ",000" would a limit or ".2" a reference.
fn could_extend_number(text: Str) -> Bool {
  end = text.find_in(openers).map(opener => opener + 1) else text.size
  seen = outline.visible(text[..end])
  next = seen.trim_prefix(".").trim_prefix(",").get(0) else return false
  next.is_digit() or next.is_letter() or next == '{'
}

// Accepts text that has no marks, and nothing that should have been marked.
pub fn read_plain(text: Str, place: Place) -> Text {
  if unmarked.find_fault_in_phrase(text) is some(fault) { fail place.mistake(fault.message) }
  read_words(text, place)
}

fn read_words(text: Str, place: Place) -> Text {
  for char in text.chars {
    if char is '[' | ']' | '{' | '}' { fail place.mistake("a {char} is out of place") }
  }

  if unmarked.has_double_quote(text) {
    fail place.mistake("write a defined term as [term], and quote anything else with ' marks")
  }

  text
}

// Reads a heading, a title, a term or a label.
pub fn read_phrase(text: Str, what: Str, place: Place) -> Text {
  if outline.visible(text).is_blank() { fail place.mistake("the {what} is missing") }
  read_plain(text.trim(), place)
}

// The mark is a term, or else the words to show and then the term, as in "thieves|thief".
fn read_term(mark: Str, place: Place) -> Piece {
  (shown, term) = mark.cut('|')
  name = term_name(read_phrase(term else shown, "term", place))
  :fixed(:term(name, read_phrase(shown, "term", place)))
}

fn read_mark(mark: Str, declared: Facts, place: Place) -> Piece {
  match mark.trim().cut(' ') {
    ("ref", some(id)) => :fixed(:reference(:clause(outline.read_name(id, place))))
    ("cite", some(citation)) => :citation(read_words(citation, place))
    ("amount", some(amount)) => :amount(read_amount(amount, declared, place))
    ("limit", some(limit)) => {
      (typed, some(amount)) =
        limit.cut_last(':') else fail place.mistake(`write a limit as {limit LABEL: AMOUNT}`)

      // Two labels that look the same have to name the same limit.
      label = outline.single_spaced(outline.visible(typed))
      :limit(read_phrase(label, "label", place), read_amount(amount.trim(), declared, place))
    }
    ("fact", some(fact)) => {
      kind = facts.kind_of(declared, fact, place)
      if kind is :money {
        fail place.mistake("'{fact}' is money, so mark it as a limit or an amount")
      }

      :fact(fact, kind is :number)
    }
    else => fail place.mistake("\{{mark}} isn't a mark: expected ref, cite, limit, amount or fact")
  }
}

fn read_amount(text: Str, declared: Facts, place: Place) -> Amount {
  amount = parse_amount(text)
    else fail place.mistake("'{text}' isn't an amount: expected $500, FACT or 10% of FACT")
  if amount is :share(_, fact) and facts.kind_of(declared, fact, place) is not :money {
    fail place.mistake("'{fact}' isn't money")
  }

  amount
}

fn parse_amount(text: Str) -> Amount? {
  if text.starts_with("$") { return :exactly(try money.read(text)) }
  match text.words().list() {
    [fact] => :share(100, fact)
    [percent, "of", fact] => :share(try money.read_percent(percent), fact)
    else => none
  }
}

// Why some wording can't be filled in for a home.
pub type Gap =
  | blank(fact: Text)
  | too_large(fact: Text)
  | unmarked_sum(fact: Text)
  | quoted(fact: Text)

// A share is to the nearest cent, and half a cent goes up.
spec fn Amount.comes_to(self, sum: Money, details: Details) -> Bool {
  match self {
    :exactly(amount) => sum == amount
    :share(percent, fact) => details.get(fact) is some(:money(whole))
      and -5_000 < sum.units * 10_000 - whole.units * percent.units <= 5_000
  }
}

// Whether the span says what the piece does, for a home with these details.
pub spec fn Piece.is_filled_as(self, span: Span, details: Details) -> Bool {
  match self {
    :fixed(fixed) => span == fixed
    :citation(text) => span == :words(text)
    :fact(fact, _) =>
      details.get(fact) is some(value) and value.show() returns _ and span == :words(value.show())
    :amount(amount) => any sum: Money {
      amount.comes_to(sum, details)
        and money.show(sum) returns _
        and span == :words(money.show(sum))
    }
    :limit(label, amount) =>
      span is :limit(limit) and limit.label == label and amount.comes_to(limit.amount, details)
  }
}

// Whether the piece needs the fact that the gap names, and the home's detail won't do.
pub spec fn Piece.has_gap(self, gap: Gap, details: Details) -> Bool {
  match (self, gap) {
    (:fact(fact, _), :blank(named)) => fact == named and not details.has(fact)
    (:fact(fact, _), :unmarked_sum(named) | :quoted(named)) => fact == named and details.has(fact)
    (:amount(amount) | :limit(_, amount), _) => amount.has_gap(gap, details)
    else => false
  }
}

spec fn Amount.has_gap(self, gap: Gap, details: Details) -> Bool {
  match (self, gap) {
    (:share(_, fact), :blank(named)) => fact == named and not details.has(fact)
    (:share(percent, fact), :too_large(named)) => fact == named and percent > 100
    else => false
  }
}

pub fn Piece.fill(self, details: Details) -> Span {
  // Filling in a home's details neither adds nor loses a reference or a term.
  claim if succeeds { result.target() == @target() }

  // A limit stays marked as one, with its label and its exact amount, for the summary to find.
  claim if succeeds { @is_filled_as(result, details) }
  claim if fails gap { @has_gap(gap, details) }

  match self {
    :fixed(span) => span
    :citation(text) => :words(text)
    :fact(fact, _) => {
      text = (details.get(fact) else fail Gap.blank(fact)).show()
      if unmarked.has_sum_in_detail_alone(text) { fail Gap.unmarked_sum(fact) }
      if unmarked.has_double_quote(text) { fail Gap.quoted(fact) }
      :words(text)
    }
    :amount(amount) => :words(money.show(amount.work_out(details)))
    :limit(label, amount) => :limit(Limit { label, amount: amount.work_out(details) })
  }
}

fn Amount.work_out(self, details: Details) -> Money {
  claim if succeeds { @comes_to(result, details) }
  claim if fails gap { @has_gap(gap, details) }

  match self {
    :exactly(amount) => amount
    :share(percent, fact) => {
      value = details.get(fact) else fail Gap.blank(fact)
      :money(whole) = value else panic("an amount only names a fact that is money")
      money.share(whole, percent) else fail Gap.too_large(fact)
    }
  }
}
